fn Crossing.run(edit self, ticks: Int) {
  for _ in 0..ticks { @tick() }
}

test "the old cow stays on the bank until she's steered in" {
  var crossing = Crossing.new(river.mara)
  crossing.run(50)
  expect crossing.cow.state == :waiting
  crossing.steer(:up)
  crossing.run(10)
  expect crossing.cow.state == :swimming
}

test "she's swept past the ramp unless she starts upstream of it" {
  (walk, outcome) = each((0, animal.State.swept), (45, animal.State.landed))
  var crossing = Crossing.new(river.mara)
  crossing.steer(:left)
  crossing.run(walk)
  crossing.hold()
  crossing.steer(:up)
  crossing.run(200)
  expect crossing.cow.state == outcome
}

test "she can hold her place in the water until she's spent" {
  var crossing = Crossing.new(river.mara)
  crossing.steer(:up)
  crossing.run(30)
  crossing.hold()
  place = crossing.cow.place
  crossing.run(200)
  expect crossing.cow.place == place
  crossing.run(700)
  expect crossing.cow.state == :swept
}
