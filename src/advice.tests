import ./heading { Arrow }
import ./helpers { Move, back_from_false_start, back_from_leading, press }
import ./river
import ./skip

// Ticks until the advice changes, and returns the new advice.
fn next_advice(edit crossing: Crossing) -> Advice? {
  before = advise(crossing)
  for _ in 0..1000 {
    crossing.tick()
    if advise(crossing) != before { break }
  }

  advise(crossing)
}

fn words_for(crossing: Crossing) -> Text { advise(crossing)?.words else panic("there's no advice") }

fn coached_into_water() -> Crossing {
  var crossing = Crossing.new(river.sand, 1)
  expect advise(crossing) == :go_upstream
  press(edit crossing, :left)
  expect next_advice(edit crossing) == :gather
  press(edit crossing, none)
  expect next_advice(edit crossing) == :plunge
  press(edit crossing, :up)
  expect next_advice(edit crossing) == :draw_them_in
  crossing
}

test "a player who does as advised gets most of the calves over" {
  var crossing = coached_into_water()
  while not crossing.is_over() {
    press(edit crossing, none)
    if advise(crossing) is some(:lead | :swim_on) { press(edit crossing, :up) }
    crossing.tick()
  }

  expect advise(crossing) is none
  expect crossing.animals.count(beast => beast.kind == :calf and beast.state == :landed) >= 9
}

test "a leader who stays put is told to swim on" {
  var crossing = coached_into_water()
  press(edit crossing, none)
  expect next_advice(edit crossing) == :lead
  expect next_advice(edit crossing) == :swim_on
}

test "a leader who dashes off is told of the gap" {
  var crossing = coached_into_water()
  expect next_advice(edit crossing) == :lead
  press(edit crossing, :right)
  expect next_advice(edit crossing) == :close_gap
}

test "all advice fits on a line" { expect each(Advice.all).words.char_count() <= 80 }

test "a leader who swims out alone is told to go back, and then that she's spent" {
  var crossing = Crossing.new(river.River { ..river.sand, adults: 1, calves: 0, sight: 0 }, 1)
  press(edit crossing, :up)
  expect next_advice(edit crossing) == :go_back
  while crossing.cow().place.y < shallows {
    expect advise(crossing) == :go_back
    crossing.tick()
  }

  press(edit crossing, none)
  expect next_advice(edit crossing) == :spent
}

test "once she's out, the player is told to watch or skip until the last swimmer is out too" {
  var crossing = coached_into_water()
  while not crossing.cow().is_out() { crossing.tick() }

  expect advise(crossing) == :watch_or_skip and crossing.tally().swimming > 0
  expect next_advice(edit crossing) is none and crossing.tally().swimming == 0
}

// She leads the boldest out, and then swims back to the bank.
fn back_on_bank() -> Crossing {
  var crossing = coached_into_water()
  press(edit crossing, none)
  while crossing.tally().swimming < 5 { crossing.tick() }

  press(edit crossing, :down)
  while crossing.cow().state == :swimming { crossing.tick() }

  press(edit crossing, none)
  crossing
}

test "a leader who leaves her followers in the river is told to rejoin them" {
  expect advise(back_on_bank()) == :rejoin
}

test "she isn't told to plunge again while her line can take them all the way" {
  var crossing = nearly_over()
  press(edit crossing, :down)
  while crossing.cow().state == :swimming { crossing.tick() }

  expect crossing.cow().state == :waiting and advise(crossing) == :watch
}

// She goes in for a moment, which starts a line that leads nowhere, and is then back on the bank.
fn dip(edit crossing: Crossing) {
  press(edit crossing, :up, 3)
  expect crossing.cow().state == :swimming
  press(edit crossing, :down, 4)
  press(edit crossing, none)
  expect crossing.cow().state == :waiting
}

test "she isn't told to rejoin a column whose own line goes over, though her latest doesn't" {
  var crossing = back_from_leading(river.mara)
  dip(edit crossing)
  expect crossing.tally().swimming > 50 and advise(crossing) == :watch
}

test "she isn't told to rejoin those that outran their line, once all are in the last 4m" {
  var crossing = back_from_false_start()
  press(edit crossing, none)
  while crossing.animals.any(beast => beast.is_following() and beast.place.y < 20_000) {
    expect advise(crossing) == :rejoin
    crossing.tick()
  }

  expect crossing.tally().swimming > 0 and advise(crossing) == :watch
}

test "a leader who has swum back past the head of the column is told to swim on" {
  var crossing = coached_into_water()
  while crossing.cow().place.y < 12_000 { crossing.tick() }

  press(edit crossing, :down)
  while crossing.cow().place.y > 2500 { crossing.tick() }

  cut_off = crossing.animals.filter(beast => crossing.is_hesitating(beast))
  expect not cut_off.is_empty() and cut_off.all(beast => beast.place.y > 2500)
  expect advise(crossing) == :swim_on
}

// She keeps the column whole, and then holds just short of the far bank.
fn nearly_over() -> Crossing {
  var crossing = coached_into_water()
  while crossing.cow().place.y < 21_000 {
    press(edit crossing, none)
    if advise(crossing) is some(:lead | :swim_on) { press(edit crossing, :up) }
    crossing.tick()
  }

  press(edit crossing, none)
  crossing
}

test "a leader who's last in the river is told to finish" {
  var crossing = nearly_over()
  while crossing.tally().swimming > 1 { crossing.tick() }

  expect crossing.cow().state == :swimming and not crossing.cow().is_spent()
  expect advise(crossing) == :cross_alone
}

test "those that pass her in sight of the ramp aren't said to have no line" {
  var crossing = nearly_over()
  while crossing.animals.all(beast => beast.place.y < 22_000) { crossing.tick() }

  expect not crossing.animals.any(beast => crossing.is_hesitating(beast))
  expect advise(crossing) == :lead
}

test "a leader who goes in unseen, and then does as advised, isn't left to hold until she's spent" {
  var crossing = Crossing.new(river.grumeti, 1)
  press(edit crossing, :left)
  while crossing.cow().place.x > 2000 { crossing.tick() }

  press(edit crossing, none)
  press(edit crossing, :up)
  while crossing.cow().place.y < 8000 { crossing.tick() }

  expect advise(crossing) == :go_back
  while crossing.tally().swimming < 2 and advise(crossing) != :spent {
    press(edit crossing, none)
    match advise(crossing) {
      some(:go_upstream) => press(edit crossing, :left)
      some(:plunge) => press(edit crossing, :up)
      some(:go_back) => press(edit crossing, :down)
      else => {}
    }

    crossing.tick()
  }

  expect advise(crossing) == :lead
}

// She plunges at the Mara and swims on without a pause, until she's told of a gap.
fn at_gap(seed: Int) -> Crossing {
  var crossing = Crossing.new(river.mara, seed)
  press(edit crossing, :left, 57)
  press(edit crossing, none, 100)
  press(edit crossing, :up)
  while next_advice(edit crossing) != :close_gap { expect not crossing.is_over() }

  crossing
}

// How many calves land if she's given this key for three seconds, and then swims on.
fn calves_saved(start: Crossing, key: Arrow?) -> Int {
  var crossing = copy start
  press(edit crossing, key, 30)
  press(edit crossing, :up)
  ended = skip.to_result(crossing) else panic("it has no result")
  herd.tally_of(ended.animals, :calf).landed
}

// The keys that a player might press on reading these words. With no arrow, the key is space.
fn keys_offered(words: Str) -> List<Arrow?> {
  meanings: [(Str, Arrow?); 4] = [("hold", none), ("wait", none), ("back", :down), ("swim on", :up)]
  meanings.filter(((word, _)) => words.lower_ascii().contains(word)).map(((_, key)) => key)
}

test "each thing that she's told to do at a gap saves more calves than ignoring it does" {
  crossing = at_gap(each(1..=8))
  keys = keys_offered(words_for(crossing))
  expect not keys.is_empty()
  for key in keys {
    expect calves_saved(crossing, key) > calves_saved(crossing, :up)
  }
}

// Holds her place for 10 seconds, and says whether anyone went in, or came back from behind her.
fn holding_helps(start: Crossing) -> Bool {
  var crossing = copy start
  has_column = start.tally().swimming > 1
  for _ in 0..100 {
    press(edit crossing, none, 1)
    for index, beast in crossing.animals {
      was = start.animals[index]
      if index == 0 or beast.state != :swimming { continue }
      if not has_column { return true }
      was_adrift = start.is_hesitating(was) and was.place.y < start.cow().place.y
      is_back = not crossing.is_hesitating(beast) and beast.stamina > 0 and beast.place.y < 20_000
      if was_adrift and is_back { return true }
    }
  }

  false
}

type Seconds = Int where 1 <= it <= 6

test "however she's steered in the water, the words say to hold only where holding helps" (
  stage: river.Stage,
  seed: u32,
  gathering_ticks: u8,
  moves: [Move<Seconds>; 5],
) {
  // A small herd keeps the looks ahead cheap.
  var crossing = Crossing.new(river.River { ..river.route[stage], adults: 18, calves: 2 }, seed)
  press(edit crossing, :left, 57)
  press(edit crossing, none, gathering_ticks)
  press(edit crossing, :up, 10)
  for move in moves {
    press(edit crossing, none)
    for _ in 0..move.pause {
      press(edit crossing, move.arrow, 10)
      if crossing.cow().state != :swimming { continue }
      words = words_for(crossing)
      if words.contains("Hold") { expect holding_helps(crossing) }
      if words.contains("Don't wait") { expect not holding_helps(crossing) }
    }
  }
}
