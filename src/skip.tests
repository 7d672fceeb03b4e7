import ./animal
import ./heading { Arrow }
import ./helpers { Move, TicksUpTo60, back_from_leading, press }
import ./river

// Watches for five minutes, or until the result comes up.
fn watch(start: Crossing) -> Crossing? {
  var crossing = start
  for _ in 0..3000 {
    is_anyone_swimming = crossing.animals.any(beast => beast.state == :swimming)
    if crossing.cow().state is :landed | :swept and not is_anyone_swimming { return crossing }
    crossing.tick()
  }

  none
}

test "however she's steered, skipping ends just where watching does" (
  stage: river.Stage,
  seed: u32,
  moves: [Move<TicksUpTo60>; 6],
) {
  // A small herd keeps the long watches cheap.
  var crossing = Crossing.new(river.River { ..river.route[stage], adults: 12, calves: 3 }, seed)
  press(edit crossing, :up)
  for move in moves { press(edit crossing, move.arrow, move.pause) }

  expect to_result(crossing) == watch(crossing)
}

test "from the bank, there's a result to skip to only if she's headed for the water" {
  var crossing = Crossing.new(river.sand, 7)
  (across, along) = (each(none, Arrow.up, Arrow.down), each(none, Arrow.left, Arrow.right))
  press(edit crossing, across)
  if along is some(arrow) { press(edit crossing, arrow) }
  expect (to_result(crossing) is not none) == (across == Arrow.up)
}

test "there's no result while she stays on the bank, though her column would get over" {
  crossing = back_from_leading(river.mara)
  expect crossing.tally().swimming == 73 and to_result(crossing) is none
}

test "as she swims back, there's a result only if she'd wash up before she got there" {
  (ticks_out, fate) = each((30, none), (110, some(animal.State.swept)))
  var crossing = Crossing.new(river.mara, 7)
  press(edit crossing, :up, ticks_out)
  press(edit crossing, :down, 1)
  expect crossing.cow().state == :swimming
  expect to_result(crossing).map(ended => ended.cow().state) == fate
}

test "skipping from a result goes no further" {
  var crossing = Crossing.new(river.sand, 7)
  press(edit crossing, :up)
  ended = to_result(crossing) else panic("it has no result")
  expect to_result(ended) == ended
}
