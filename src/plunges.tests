// Whole crossings of herd 7, key by key, in which the old cow may swim back and plunge again.
import ./advice
import ./animal { Kind }
import ./crossing { Crossing }
import ./heading { Arrow }
import ./herd { Tally }
import ./outcome
import ./river { River }

// A key, and how many ticks pass after it. With no arrow, the key is space.
pub fn press(edit crossing: Crossing, arrow: Arrow?, ticks: Int) {
  if arrow is some(pressed) { crossing.steer(pressed) } else { crossing.hold() }
  for _ in 0..ticks { crossing.tick() }
}

// She walks upstream, lets the herd bunch, plunges, and waits in the shallows.
fn opening(stream: River) -> Crossing {
  var crossing = Crossing.new(stream, 7)
  press(edit crossing, :left, if stream == river.grumeti { 74 } else { 57 })
  press(edit crossing, none, 100)
  press(edit crossing, :up, 15)
  press(edit crossing, none, 30)
  crossing
}

// She leads them most of the way over, and has just got back to the near bank.
pub fn back_from_leading(stream: River) -> Crossing {
  var crossing = opening(stream)
  press(edit crossing, :up, 90)
  press(edit crossing, :down, 104)
  crossing
}

// She leads them only a little way, and has just got back to the near bank.
pub fn back_from_false_start() -> Crossing {
  var crossing = opening(river.mara)
  press(edit crossing, :up, 25)
  press(edit crossing, :down, 39)
  crossing
}

// Presses one last key, and waits until the river is empty.
fn finish(edit crossing: Crossing, arrow: Arrow?) {
  press(edit crossing, arrow, 10)
  while crossing.tally().swimming > 0 { crossing.tick() }
}

fn fates(crossing: Crossing, kind: Kind) -> Tally { outcome.tally_of(crossing.animals, kind) }

test "a column whose line goes over crosses without her, while she stays on the bank" {
  var crossing = back_from_leading(river.mara)
  expect crossing.cow().state == :waiting and crossing.tally().swimming == 73
  expect advice.advise(crossing) == :watch
  finish(edit crossing, none)
  expect fates(crossing, :calf).landed == 13 and fates(crossing, :adult).landed == 82
}

test "after a false start, plunging again saves calves that are lost if she holds" {
  var held = back_from_false_start()
  expect held.cow().state == :waiting and advice.advise(held) == :rejoin
  var rescued = copy held
  finish(edit held, none)
  finish(edit rescued, :up)
  expect fates(held, :calf).landed == 0 and fates(rescued, :calf).landed >= 8
}

// A letter for each animal, in the herd's order: ^ at the ramp, _ washed up, or m on the bank.
fn fate_of_each(crossing: Crossing) -> Text {
  crossing.animals
    .map(beast => match beast.state {
      :landed => "^"
      :swept => "_"
      :waiting => "m"
      :swimming => "~"
    })
    .join("")
}

// She swims out for a while, then back, and then gets one last key.
fn fates_after(stream: River, out_ticks: Int, back_ticks: Int, last_key: Arrow?) -> Text {
  var crossing = opening(stream)
  press(edit crossing, :up, out_ticks)
  press(edit crossing, :down, back_ticks)
  finish(edit crossing, last_key)
  fate_of_each(crossing)
}

// These were recorded from the game, and should only change if its speeds or costs do.
test "with one plunge each animal has its recorded fate, whether she swims on or stays behind" {
  expect fates_after(river.mara, 90, 104, none)
    == "m^^^^^^^^^^^^^^^^^^^^^^^^^^^^^^^^^^^^^^^^^^^^^^^^^^^^^^^^^^^^^^^^^^^^^_^^^^^^^^^^^^^^^^^^^^^^^_^^^__"
  expect fates_after(river.mara, 25, 39, none)
    == "m^__^^__^^_^^__^^^^__^__^^__^_^_^______^___^^^_____^_^^_____________________________________________"
  expect fates_after(river.grumeti, 50, 15, :up)
    == "^^^^^^^^^^^^^^^^^^^^^^^^^^^^^^^^^^^^^^^^^^^^^^^^^^^^^^^^^^^^^^^^^^^m^^^^^^^m^^_^^^^^^^^^^^"
}

test "a second plunge, far downstream, doesn't scatter the column on the Mara" {
  var crossing = back_from_leading(river.mara)
  finish(edit crossing, :up)
  expect fates(crossing, :calf) == Tally { waiting: 0, swimming: 0, landed: 13, swept: 3 }
  expect fates(crossing, :adult) == Tally { waiting: 0, swimming: 0, landed: 82, swept: 1 }
  expect crossing.cow().state == :swept
}

test "a second plunge, far downstream, doesn't scatter the column on the Grumeti" {
  var crossing = back_from_leading(river.grumeti)
  finish(edit crossing, :up)
  expect fates(crossing, :calf) == Tally { waiting: 0, swimming: 0, landed: 13, swept: 1 }
  expect fates(crossing, :adult) == Tally { waiting: 2, swimming: 0, landed: 73, swept: 0 }
  expect crossing.cow().state == :swept
}
