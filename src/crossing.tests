fn Crossing.run(edit self, ticks: Int) {
  for _ in 0..ticks { @tick() }
}

test "the old cow stays on the bank until she's steered in" {
  var crossing = Crossing.new(river.mara, 1)
  crossing.run(50)
  expect crossing.cow().state == :waiting
  crossing.steer(:up)
  crossing.run(10)
  expect crossing.cow().state == :swimming
}

test "she's swept past the ramp unless she starts upstream of it" {
  (walk, outcome) = each((0, animal.State.swept), (55, animal.State.landed))
  var crossing = Crossing.new(river.mara, 1)
  crossing.steer(:left)
  crossing.run(walk)
  crossing.hold()
  crossing.steer(:up)
  crossing.run(200)
  expect crossing.cow().state == outcome
}

test "she can hold her place in the water until she's spent" {
  var crossing = Crossing.new(river.mara, 1)
  crossing.steer(:up)
  crossing.run(20)  // Midstream would be too fast for her.
  crossing.hold()
  place = crossing.cow().place
  crossing.run(200)
  expect crossing.cow().place == place
  crossing.run(700)
  expect crossing.cow().state == :swept
}

test "the herd bunches around her, and nobody goes first" {
  var crossing = Crossing.new(river.mara, 1)
  crossing.run(300)
  expect crossing.animals.all(beast => beast.state == :waiting)
  expect crossing.animals.all(beast => (beast.place.x - crossing.cow().place.x).abs() < 14_000)
}

test "her plunge draws in the boldest, and they embolden the rest" {
  var crossing = Crossing.new(river.mara, each(1..4))
  crossing.run(150)
  crossing.steer(:up)
  while crossing.tally().swimming < 2 { crossing.tick() }

  expect crossing.animals.all(beast => beast.state == :waiting or beast.threshold <= 1)
  crossing.run(400)

  // The very last may find too few left in sight.
  expect crossing.animals.all(beast => beast.state != :waiting or beast.threshold > 12)
}

test "a plunge that nobody sees draws nobody in" {
  var crossing = Crossing.new(river.mara, 1)
  crossing.animals[0].place.x = 1000
  crossing.steer(:up)
  crossing.run(400)
  expect crossing.tally().waiting == crossing.animals.size - 1
}

test "a column that meets the cliff follows it down to the ramp, and then the crossing is over" {
  var crossing = Crossing.new(river.mara, 1)
  crossing.steer(:left)
  crossing.run(70)
  crossing.hold()
  crossing.run(100)
  expect not crossing.is_over()
  crossing.steer(:up)
  crossing.run(600)
  expect crossing.is_over()
  expect crossing.tally().landed > river.mara.adults * 9 / 10
}

test "the river rises until it crests, and nothing else about it changes" {
  var crossing = Crossing.new(River { ..river.mara, adults: 0, calves: 0 }, 1)
  crossing.run(100)
  expect crossing.stream.midstream_current == river.mara.midstream_current + 5
  crossing.run(3000)
  expect crossing.stream
    == River { ..river.mara, adults: 0, calves: 0, midstream_current: river.mara.crest }
}

test "a calf in the lee of adults tires less than one in open water, and only while they're there" {
  var crossing = Crossing.new(River { ..river.mara, adults: 3, calves: 1 }, 1)
  for index in 1..=4 {
    crossing.animals[index].state = :swimming
    crossing.animals[index].place = Place { x: 20_000 + index * 1000, y: 12_000 }
  }

  var exposed = copy crossing
  for index in 1..=3 { exposed.animals[index].place.y = 6000 }

  crossing.tick()
  exposed.tick()
  expect crossing.animals[4].stamina > exposed.animals[4].stamina
  expect crossing.animals[4].place.x < exposed.animals[4].place.x
}

test "the water runs freely again where the old cow has been" {
  var crossing = Crossing.new(River { ..river.mara, adults: 0, calves: 0 }, 1)
  crossing.steer(:up)
  while not crossing.is_over() { crossing.tick() }

  expect crossing.trail.places().size > 5
  for place in crossing.trail.places() {
    expect crossing.current_at(place) == crossing.stream.open_current(place)
  }
}

// Returns how far downstream the swimmer at `index` goes in a tick, and the strength that it loses.
fn Crossing.toll_on(self, index: Size) -> (Int, Int) {
  var next = copy self
  next.tick()
  (before, after) = (@animals[index], next.animals[index])
  (after.place.x - before.place.x, before.stamina - after.stamina)
}

test "the old cow is sheltered like anyone else, and can hold her place in midstream only then" {
  var crossing = Crossing.new(River { ..river.mara, adults: 2, calves: 0 }, 1)
  crossing.animals[0].state = :swimming
  crossing.animals[0].place = Place { x: 20_000, y: 12_000 }
  expect crossing.toll_on(0) == (225 - 185, 20 + 225 / 2 + 185)

  for index in 1..=2 {
    crossing.animals[index].state = :swimming
    crossing.animals[index].place = Place { x: 20_000 - index * 1500, y: 12_000 }
  }

  // Their wakes give 23 and 16 parts of cover, where 100 would halve the current.
  slack = 225 * 100 / 139
  expect crossing.toll_on(0) == (0, 20 + slack / 2 + slack)
  crossing.steer(:up)
  expect crossing.toll_on(0) == (slack, 20 + slack / 2)
}

test "it isn't over while the old cow could still lead, or while even one is swimming" {
  var crossing = Crossing.new(River { ..river.mara, adults: 1, calves: 1 }, 1)
  expect not crossing.is_over()
  ashore = Animal { ..crossing.cow(), place: Place { x: 50_000, y: river.width }, state: :landed }
  crossing.animals[0] = each(ashore, Animal { ..ashore, state: :swept, washed_up_at: 50_000 })
  expect crossing.is_over()

  last = each(1, 2)
  crossing.animals[last].state = :swimming
  crossing.animals[last].place.y = 0
  expect not crossing.is_over()
}

test "the herd walks to the old cow, and once she has left, ambles to where she went in" {
  var crossing = Crossing.new(River { ..river.mara, adults: 1, calves: 0 }, 1)
  crossing.animals[1].place = Place { x: 20_000, y: -1500 }
  expect crossing.toll_on(1) == (400, 0)

  // She goes in upstream of the adult, and is then carried past it, out of its sight.
  crossing.animals[0].place = Place { x: 5000, y: -1 }
  crossing.steer(:up)
  crossing.tick()
  crossing.animals[0].place = Place { x: 60_000, y: 12_000 }
  expect crossing.toll_on(1) == (-100, 0)
}

test "an animal that has seen enough goes in, and she can swim back to the bank for the rest" {
  var crossing = Crossing.new(River { ..river.mara, adults: 1, calves: 0 }, 1)
  crossing.animals[1].place = Place { x: 52_000, y: -3000 }
  crossing.steer(:up)
  crossing.run(5)
  crossing.hold()
  crossing.run(60)
  expect crossing.animals[1].state == :swimming

  crossing.steer(:down)
  crossing.run(10)
  expect crossing.cow().state == :waiting and not crossing.is_over()
}
