// Whole crossings of herd 7, key by key, in which the old cow may swim back and plunge again.
import ./advice
import ./animal { Animal, Kind }
import ./crossing { Crossing }
import ./heading { Arrow }
import ./helpers { back_from_false_start, back_from_leading, opening, press }
import ./herd { Tally }
import ./river { River }

// Presses one last key, and waits until the river is empty.
fn finish(edit crossing: Crossing, arrow: Arrow?) {
  press(edit crossing, arrow, 10)
  while crossing.tally().swimming > 0 { crossing.tick() }
}

fn fates(crossing: Crossing, kind: Kind) -> Tally { herd.tally_of(crossing.animals, kind) }

test "a column whose line goes over crosses without her, while she stays on the bank" {
  var crossing = back_from_leading(river.mara)
  expect crossing.cow().state == :waiting and crossing.tally().swimming == 73
  expect advice.advise(crossing) == :watch
  finish(edit crossing, none)
  expect fates(crossing, :calf).landed == 13 and fates(crossing, :adult).landed == 82
}

test "after a false start, plunging again saves calves that are lost if she holds" {
  var held = back_from_false_start()
  expect held.cow().state == :waiting and advice.advise(held) == :rejoin
  var rescued = copy held
  finish(edit held, none)
  finish(edit rescued, :up)
  expect fates(held, :calf).landed == 0 and fates(rescued, :calf).landed >= 8
}

// A letter for each animal, in the herd's order: ^ at the ramp, _ washed up, or m on the bank.
fn fate_of_each(crossing: Crossing) -> Text {
  crossing.animals
    .map(beast => match beast.state {
      :landed => "^"
      :swept => "_"
      :waiting => "m"
      :swimming => "~"
    })
    .join("")
}

// She swims out for a while, then back, and then gets one last key.
fn fates_after(stream: River, out_ticks: Int, back_ticks: Int, last_key: Arrow?) -> Text {
  var crossing = opening(stream)
  press(edit crossing, :up, out_ticks)
  press(edit crossing, :down, back_ticks)
  finish(edit crossing, last_key)
  fate_of_each(crossing)
}

// These were recorded from the game, and should only change if its speeds or costs do.
test "with one plunge each animal has its recorded fate, whether she swims on or stays behind" {
  expect fates_after(river.mara, 90, 104, none)
    == "m^^^^^^^^^^^^^^^^^^^^^^^^^^^^^^^^^^^^^^^^^^^^^^^^^^^^^^^^^^^^^^^^^^^^^_^^^^^^^^^^^^^^^^^^^^^^^_^^^__"
  expect fates_after(river.mara, 25, 39, none)
    == "m^__^^__^^_^^__^^^^__^__^^__^_^_^______^___^^^_____^_^^_____________________________________________"
  expect fates_after(river.grumeti, 50, 15, :up)
    == "^^^^^^^^^^^^^^^^^^^^^^^^^^^^^^^^^^^^^^^^^^^^^^^^^^^^^^^^^^^^^^^^^^^m^^^^^^^m^^_^^^^^^^^^^^"
}

test "a second plunge, far downstream, doesn't scatter the column on the Mara" {
  var crossing = back_from_leading(river.mara)
  finish(edit crossing, :up)
  expect fates(crossing, :calf) == Tally { waiting: 0, swimming: 0, landed: 13, swept: 3 }
  expect fates(crossing, :adult) == Tally { waiting: 0, swimming: 0, landed: 82, swept: 1 }
  expect crossing.cow().state == :swept
}

test "a second plunge, far downstream, doesn't scatter the column on the Grumeti" {
  var crossing = back_from_leading(river.grumeti)
  finish(edit crossing, :up)
  expect fates(crossing, :calf) == Tally { waiting: 0, swimming: 0, landed: 13, swept: 1 }
  expect fates(crossing, :adult) == Tally { waiting: 2, swimming: 0, landed: 73, swept: 0 }
  expect crossing.cow().state == :swept
}

// She leads them most of the way over, and swims back to midstream, drifting as she goes.
fn turned_back(stream: River) -> Crossing {
  var crossing = opening(stream)
  press(edit crossing, :up, 90)
  press(edit crossing, :down, 50)
  crossing
}

test "if she turns back and then swims on, her line stays, and grows only past its end" {
  var crossing = turned_back(river.mara)
  laid = crossing.lines[0].places()
  finish(edit crossing, :up)
  grown = crossing.lines[0].places()
  expect laid.size == 10 and grown.size == 12 and grown[..10] == laid
  expect grown[10].x > laid[9].x + 15_000
}

test "turning back and then swimming on doesn't scatter the column" {
  (stream, adults, calves, left) = each((river.mara, 82, 13, 0), (river.grumeti, 73, 12, 2))
  var crossing = turned_back(stream)
  finish(edit crossing, :up)
  expect fates(crossing, :adult).landed == adults and fates(crossing, :calf).landed == calves
  expect fates(crossing, :adult).waiting == left and crossing.cow().state == :swept
}

// The rules for lines in README.md and NOTES.md, worked out only from where the animals go.
type Model {
  // For each plunge, where she first swam into each 2m of the river.
  lines: List<List<Int>> = [],
  // For each animal that has gone in, which of those it keeps.
  kept: Map<Int, Int> = Map(),
}

fn Model.follow(edit self, before: [Animal], after: [Animal], sight: Int) {
  cow = after[0]
  if cow.state == :swimming {
    if before[0].state == :waiting { @lines.push([]) }
    edit line = @lines[@lines.size - 1]
    line.grow_to(max(line.size, cow.place.y / 2000 + 1), cow.place.x)
  }

  for index, beast in after {
    if beast.state != :swimming { continue }
    (x, y) = (cow.place.x - beast.place.x, cow.place.y - beast.place.y)
    is_taken_over = cow.state == :swimming and y >= 0 and x * x + y * y <= sight * sight
    if before[index].state == :waiting or is_taken_over { @kept[index] = @lines.size - 1 }
  }
}

fn Model.line_of(self, index: Int) -> List<Int> {
  @lines[@kept.get(index) else panic("it never went in")]
}

fn Model.expect_agrees(self, crossing: Crossing) {
  var shown = Set.of(@lines.last_items(1)), has_column = false, all_get_over = true
  for index, beast in crossing.animals {
    if index == 0 or beast.state != :swimming { continue }
    line = @line_of(index)
    expect crossing.line_of(beast).places().map(place => Int(place.x)) == line
    is_nearly_over = beast.place.y >= 20_000
    is_adrift = beast.place.y >= 2000 * line.size or beast.resolve == 0
    expect crossing.is_hesitating(beast) == (is_adrift and not is_nearly_over)
    _ = shown.add(line)
    has_column = true
    if not is_nearly_over and line.size < 10 { all_get_over = false }
  }

  expect Set.of(crossing.lines_in_use().map(line => line.places().map(place => Int(place.x))))
    == shown

  if has_column and crossing.cow().state == :waiting {
    expect advice.advise(crossing) == if all_get_over { :watch } else { :rejoin }
  }
}

fn Model.press(edit self, edit crossing: Crossing, arrow: Arrow?, ticks: Int) {
  press(edit crossing, none)
  press(edit crossing, arrow)
  for _ in 0..ticks {
    before = copy crossing.animals
    crossing.tick()
    @follow(before, crossing.animals, crossing.stream.sight)
    @expect_agrees(crossing)
  }
}

// She walks up or down the bank, swims out, waits there, turns back, goes on again, and then swims
// all the way back. Each is a number of ticks.
data Sortie { walk: Walk, out: Swim, wait: Wait, back: Wait, on: Wait }
type Walk = Int where -30 <= it <= 30
type Swim = Int where 5 <= it <= 110
type Wait = Int where 0 <= it <= 40

test "however often she plunges, the lines, who hesitates and the advice agree with a model" (
  seed: u32,
  sorties: [Sortie; 4],
) {
  set_time_limit(120s)

  // The water is slow, so that she isn't carried off before she has made them all.
  stream = River { ..river.grumeti, midstream_current: 60, crest: 60, adults: 24, calves: 4 }
  var crossing = Crossing.new(stream, seed), model = Model {}
  model.press(edit crossing, :left, 50)
  for sortie in sorties {
    model.press(edit crossing, if sortie.walk < 0 { :left } else { :right }, sortie.walk.abs())
    model.press(edit crossing, :up, sortie.out)
    model.press(edit crossing, none, sortie.wait)
    model.press(edit crossing, :down, sortie.back)
    model.press(edit crossing, :up, sortie.on)
    while crossing.cow().state == :swimming { model.press(edit crossing, :down, 1) }
  }
}
