// The helpers that tests share for playing a crossing or a migration, with no screen.
import ./animal { Animal, State }
import ./crossing { Crossing }
import ./heading { Arrow }
import ./migration { Migration }
import ./river { River }

pub fn wait(edit crossing: Crossing, ticks: Int) {
  for _ in 0..ticks { crossing.tick() }
}

// Presses a key, and then waits. With no arrow, the key is space.
pub fn press(edit crossing: Crossing, arrow: Arrow?, ticks: Int = 0) {
  if arrow is some(pressed) { crossing.steer(pressed) } else { crossing.hold() }
  wait(edit crossing, ticks)
}

// A key to press and how long to wait after it, for a test to draw. Each test gives its own range.
pub data Move<Pause> { arrow: Arrow?, pause: Pause }

pub type TicksUpTo60 = Int where 0 <= it <= 60

// She walks upstream, lets herd 7 bunch, plunges, and waits in the shallows.
pub fn opening(stream: River) -> Crossing {
  var crossing = Crossing.new(stream, 7)
  press(edit crossing, :left, if stream == river.grumeti { 74 } else { 57 })
  press(edit crossing, none, 100)
  press(edit crossing, :up, 15)
  press(edit crossing, none, 30)
  crossing
}

// She leads them most of the way over, and has just got back to the near bank.
pub fn back_from_leading(stream: River) -> Crossing {
  var crossing = opening(stream)
  press(edit crossing, :up, 90)
  press(edit crossing, :down, 104)
  crossing
}

// She leads them only a little way, and has just got back to the near bank.
pub fn back_from_false_start() -> Crossing {
  var crossing = opening(river.mara)
  press(edit crossing, :up, 25)
  press(edit crossing, :down, 39)
  crossing
}

// Presses each key and waits for that many ticks. Then presses Up, and waits for the result.
pub fn played(journey: Migration, moves: [(Arrow?, Int)]) -> List<Animal> {
  var crossing = journey.arrival
  for (arrow, ticks) in moves { press(edit crossing, arrow, ticks) }

  press(edit crossing, :up)
  while not crossing.is_over() { crossing.tick() }

  crossing.animals
}

// Herd 7, after she has walked upstream, let it bunch, plunged and held for this many ticks each.
pub fn past_sand_river(walk: Int = 55, bunch: Int = 100, hold: Int = 70) -> Migration {
  var journey = Migration.new(7)
  journey.accept(played(journey, [(:left, walk), (none, bunch), (:up, 15), (none, hold)]))
  journey
}

// Accepts a try with these fates, as if it had been played.
pub fn suppose(edit journey: Migration, fate: fn(Animal) -> State) {
  journey.accept(journey.arrival.animals.map(beast => Animal { ..beast, state: fate(beast) }))
}
