import extra/tui { Frame }
import ./helpers { press, wait }
import ./scene

test "the old cow stays on the bank until she's steered in" {
  var crossing = Crossing.new(river.mara, 1)
  wait(edit crossing, 50)
  expect crossing.cow().state == :waiting
  press(edit crossing, :up, 10)
  expect crossing.cow().state == :swimming
}

test "she's swept past the ramp unless she starts upstream of it" {
  (walk, outcome) = each((0, animal.State.swept), (55, animal.State.landed))
  var crossing = Crossing.new(river.mara, 1)
  press(edit crossing, :left, walk)
  press(edit crossing, none)
  press(edit crossing, :up, 200)
  expect crossing.cow().state == outcome
}

test "she can hold her place in the water until she's spent" {
  var crossing = Crossing.new(river.mara, 1)
  press(edit crossing, :up, 20)  // Midstream would be too fast for her.
  press(edit crossing, none)
  place = crossing.cow().place
  wait(edit crossing, 200)
  expect crossing.cow().place == place
  wait(edit crossing, 700)
  expect crossing.cow().state == :swept
}

test "the herd bunches around her, and nobody goes first" {
  var crossing = Crossing.new(river.mara, 1)
  wait(edit crossing, 300)
  expect crossing.animals.all(beast => beast.state == :waiting)
  expect crossing.animals.all(beast => (beast.place.x - crossing.cow().place.x).abs() < 14_000)
}

test "her plunge draws in the boldest, and they embolden the rest" {
  var crossing = Crossing.new(river.mara, each(1..4))
  wait(edit crossing, 150)
  press(edit crossing, :up)
  while crossing.tally().swimming < 2 { crossing.tick() }

  expect crossing.animals.all(beast => beast.state == :waiting or beast.threshold <= 1)
  wait(edit crossing, 400)

  // The very last may find too few left in sight.
  expect crossing.animals.all(beast => beast.state != :waiting or beast.threshold > 12)
}

test "a plunge that nobody sees draws nobody in" {
  var crossing = Crossing.new(river.mara, 1)
  crossing.animals[0].place.x = 1000
  press(edit crossing, :up, 400)
  expect crossing.tally().waiting == crossing.animals.size - 1
}

test "a column that meets the cliff follows it down to the ramp, and then the crossing is over" {
  var crossing = Crossing.new(river.mara, 1)
  press(edit crossing, :left, 70)
  press(edit crossing, none, 100)
  expect not crossing.is_over()
  press(edit crossing, :up, 600)
  expect crossing.is_over()
  expect crossing.tally().landed > river.mara.adults * 9 / 10
}

test "the river rises until it crests, and nothing else about it changes" {
  var crossing = Crossing.new(River { ..river.mara, adults: 0, calves: 0 }, 1)
  wait(edit crossing, 100)
  expect crossing.stream.midstream_current == river.mara.midstream_current + 5
  wait(edit crossing, 3000)
  expect crossing.stream
    == River { ..river.mara, adults: 0, calves: 0, midstream_current: river.mara.crest }
}

test "a calf in the lee of adults tires less than one in open water, and only while they're there" {
  var crossing = Crossing.new(River { ..river.mara, adults: 3, calves: 1 }, 1)
  crossing.lines = [Line.new()]
  for index in 1..=4 {
    crossing.animals[index].state = :swimming
    crossing.animals[index].place = Place { x: 20_000 + index * 1000, y: 12_000 }
  }

  var exposed = copy crossing
  for index in 1..=3 { exposed.animals[index].place.y = 6000 }

  crossing.tick()
  exposed.tick()
  expect crossing.animals[4].stamina > exposed.animals[4].stamina
  expect crossing.animals[4].place.x < exposed.animals[4].place.x
}

test "the water runs freely again where the old cow has been" {
  var crossing = Crossing.new(River { ..river.mara, adults: 0, calves: 0 }, 1)
  press(edit crossing, :up)
  while not crossing.is_over() { crossing.tick() }

  expect crossing.lines[0].places().size > 5
  for place in crossing.lines[0].places() {
    expect crossing.current_at(place) == crossing.stream.open_current(place)
  }
}

// Returns how far downstream the swimmer at `index` goes in a tick, and the strength that it loses.
fn Crossing.toll_on(self, index: Size) -> (Int, Int) {
  var next = copy self
  next.tick()
  (before, after) = (@animals[index], next.animals[index])
  (after.place.x - before.place.x, before.stamina - after.stamina)
}

test "the old cow is sheltered like anyone else, and can hold her place in midstream only then" {
  var crossing = Crossing.new(River { ..river.mara, adults: 2, calves: 0 }, 1)
  crossing.lines = [Line.new()]
  crossing.animals[0].state = :swimming
  crossing.animals[0].place = Place { x: 20_000, y: 12_000 }
  expect crossing.toll_on(0) == (225 - 185, 20 + 225 / 2 + 185)

  for index in 1..=2 {
    crossing.animals[index].state = :swimming
    crossing.animals[index].place = Place { x: 20_000 - index * 1500, y: 12_000 }
  }

  // Their wakes give 23 and 16 parts of cover, where 100 would halve the current.
  slack = 225 * 100 / 139
  expect crossing.toll_on(0) == (0, 20 + slack / 2 + slack)
  press(edit crossing, :up)
  expect crossing.toll_on(0) == (slack, 20 + slack / 2)
}

test "it isn't over while the old cow could still lead, or while even one is swimming" {
  var crossing = Crossing.new(River { ..river.mara, adults: 1, calves: 1 }, 1)
  expect not crossing.is_over()
  ashore = Animal { ..crossing.cow(), place: Place { x: 50_000, y: river.width }, state: :landed }
  crossing.animals[0] = each(ashore, Animal { ..ashore, state: :swept, washed_up_at: 50_000 })
  expect crossing.is_over()

  last = each(1, 2)
  crossing.animals[last].state = :swimming
  crossing.animals[last].place.y = 0
  expect not crossing.is_over()
}

test "the herd walks to the old cow, and once she has left, ambles to where she went in" {
  var crossing = Crossing.new(River { ..river.mara, adults: 1, calves: 0 }, 1)
  crossing.animals[1].place = Place { x: 20_000, y: -1500 }
  expect crossing.toll_on(1) == (400, 0)

  // She goes in upstream of the adult, and is then carried past it, out of its sight.
  crossing.animals[0].place = Place { x: 5000, y: -1 }
  press(edit crossing, :up, 1)
  crossing.animals[0].place = Place { x: 60_000, y: 12_000 }
  expect crossing.toll_on(1) == (-100, 0)
}

test "an animal that has seen enough goes in, and she can swim back to the bank for the rest" {
  var crossing = Crossing.new(River { ..river.mara, adults: 1, calves: 0 }, 1)
  crossing.animals[1].place = Place { x: 52_000, y: -3000 }
  press(edit crossing, :up, 5)
  press(edit crossing, none, 60)
  expect crossing.animals[1].state == :swimming

  press(edit crossing, :down, 10)
  expect crossing.cow().state == :waiting and not crossing.is_over()
}

// In still water, so that nobody drifts out of place.
fn on_still_mara(adults: Int) -> Crossing {
  Crossing.new(River { ..river.mara, midstream_current: 0, crest: 0, adults, calves: 0 }, 1)
}

// Puts the old cow on the brink, and has her plunge there and hold her place.
fn Crossing.plunge_at(edit self, x: Along) {
  @animals[0].state = :waiting
  @animals[0].place = Place { x, y: -1 }
  press(edit self, :up, 1)
  press(edit self, none)
}

// Puts an animal on the brink with its mind made up. It goes in once it sees her swimming.
fn Crossing.ready_at(edit self, index: Size, x: Along) {
  @animals[index] = Animal { ..@animals[index], place: Place { x, y: -1 }, qualms: 0 }
}

// Where the line that this swimmer keeps leaves the near bank.
fn Crossing.entry_of(self, index: Size) -> Along? { @line_of(@animals[index]).entry() }

test "she takes a swimmer over from exactly as far as it sees, but not from behind, and for good" {
  (x, y, entry) = each((29_000, 6000, 60_000), (29_100, 6000, 20_000), (23_000, 5000, 20_000))
  var crossing = on_still_mara(1)
  crossing.plunge_at(20_000)
  crossing.ready_at(1, 20_000)
  press(edit crossing, :up, 50)
  crossing.plunge_at(60_000)
  expect crossing.entry_of(1) == 20_000

  crossing.animals[0].place = Place { x, y }
  crossing.animals[1].place = Place { x: 20_000, y: 6000 - animal.Kind.adult.swim }
  crossing.tick()
  expect crossing.animals[1].place == Place { x: 20_000, y: 6000 }
  expect crossing.cow().place == Place { x, y } and crossing.entry_of(1) == entry

  crossing.animals[0].place.x = 70_000
  wait(edit crossing, 5)
  expect crossing.entry_of(1) == entry
}

// One adult goes in after her first plunge and one after her second. Each plunge is 20m below the
// last, and she swims 4m out from it.
fn after_three_plunges() -> Crossing {
  var crossing = on_still_mara(2)
  crossing.animals[2].place.x = 70_000
  for plunge in 1..=3 {
    crossing.plunge_at(20_000 * plunge)
    if plunge < 3 { crossing.ready_at(plunge, 20_000 * plunge) }
    press(edit crossing, :up, 22)
  }

  crossing
}

test "through three plunges, each swimmer keeps the line that it went in on, and all three show" {
  crossing = after_three_plunges()
  expect crossing.tally().swimming == 3
  for (index, x) in [(1, 20_000), (2, 40_000), (0, 60_000)] {
    expect crossing.line_of(crossing.animals[index]).places()
      == [0, 2000, 4000].map(y => Place { x, y })
  }

  var frame = Frame.new((80, 21))
  scene.paint(edit frame, crossing)
  shallows = frame.text().lines()[15]
  expect shallows.count(":") == 3 and [20, 40, 60].all(column => shallows[column] == ':')
}

test "one that goes in at the same moment as she does takes her new line" {
  var crossing = on_still_mara(2)
  crossing.plunge_at(20_000)
  crossing.ready_at(1, 20_000)
  wait(edit crossing, 10)

  crossing.ready_at(2, 28_000)
  crossing.animals[0].state = :waiting
  crossing.animals[0].place = Place { x: 28_000, y: -1 }
  press(edit crossing, :up, 1)
  expect crossing.tally().swimming == 3
  expect crossing.entry_of(1) == 20_000 and crossing.entry_of(2) == 28_000
}

test "those on the bank amble to where she last went in" {
  var crossing = on_still_mara(1)
  crossing.animals[1].place = Place { x: 40_000, y: -1500 }
  crossing.plunge_at(20_000)
  expect crossing.toll_on(1) == (-100, 0)
  crossing.plunge_at(60_000)
  expect crossing.toll_on(1) == (100, 0)
}
