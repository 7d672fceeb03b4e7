import ./river

// Ticks until the advice changes, and returns the new advice.
fn next_advice(edit crossing: Crossing) -> Advice {
  before = advise(crossing)
  for _ in 0..1000 {
    crossing.tick()
    if advise(crossing) != before { break }
  }

  advise(crossing)
}

fn coached_into_water() -> Crossing {
  var crossing = Crossing.new(river.sand, 1)
  expect advise(crossing) == :go_upstream
  crossing.steer(:left)
  expect next_advice(edit crossing) == :gather
  crossing.hold()
  expect next_advice(edit crossing) == :plunge
  crossing.steer(:up)
  expect next_advice(edit crossing) == :draw_them_in
  crossing
}

test "a player who does as advised gets most of the calves over" {
  var crossing = coached_into_water()
  while not crossing.is_over() {
    crossing.hold()
    if advise(crossing) is :lead | :swim_on { crossing.steer(:up) }
    crossing.tick()
  }

  expect advise(crossing) == :over
  expect crossing.animals.count(beast => beast.kind == :calf and beast.state == :landed) >= 9
}

test "a leader who stays put is told to swim on" {
  var crossing = coached_into_water()
  crossing.hold()
  expect next_advice(edit crossing) == :lead
  expect next_advice(edit crossing) == :swim_on
}

test "a leader who dashes off is told of the gap" {
  var crossing = coached_into_water()
  expect next_advice(edit crossing) == :lead
  crossing.steer(:right)
  expect next_advice(edit crossing) == :close_gap
}

test "all advice fits on a line" { expect each(Advice.all).words.char_count() <= 80 }

test "a leader who swims out alone is told to go back, and then that she's spent" {
  var crossing = Crossing.new(river.River { ..river.sand, adults: 0, calves: 1 }, 1)
  crossing.steer(:up)
  expect next_advice(edit crossing) == :draw_them_in
  expect next_advice(edit crossing) == :go_back
  crossing.hold()
  expect next_advice(edit crossing) == :spent
}

test "once she's out, the player is told to watch until the last swimmer is out too" {
  var crossing = coached_into_water()
  while not crossing.cow().is_out() { crossing.tick() }

  expect advise(crossing) == :watch and crossing.tally().swimming > 0
  expect next_advice(edit crossing) == :over and crossing.tally().swimming == 0
}
