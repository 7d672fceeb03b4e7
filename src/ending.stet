// Why a crossing comes to an end. All of this is for claims, and none of it runs.
//
// Once the old cow is out, nobody turns back and nobody gets strength back. That isn't enough, as
// spent swimmers could shove each other to and fro forever. But nobody can shove the one that's
// farthest downstream back up, so the river takes that one to the bend.
import ./animal { Animal }
import ./heading { Heading }
import ./river

// How much the old cow has left to do, if no key is pressed. She walks to the water, swims until
// she's spent, and then drifts. It's 0 once she's out, or on the bank and not headed for the water.
pub spec fn cows_way_to_go(cow: Animal, heading: Heading) -> Int {
  most_stamina = 1_000_000
  match cow.state {
    :waiting if heading.across > 0 => river.length + most_stamina - cow.place.y
    :swimming if cow.stamina > 0 => river.length + cow.stamina
    :swimming => river.length - cow.place.x
    :waiting | :landed | :swept => 0
  }
}

// How much the herd has left to do. It's never negative, so it can't shrink forever.
pub spec fn way_to_go(animals: [Animal]) -> Int {
  claim result >= 0

  foremost = foremost_swimmer(animals)
  reach = if foremost < 0 { 0 } else { animals[foremost].place.x }
  animals.sum(reserves) * river.length + (river.length - reach)
}

// What an animal can only use up: its strength, its going in and its coming out.
pub spec fn reserves(beast: Animal) -> Int {
  beast.stamina + match beast.state {
    :waiting => 2
    :swimming => 1
    :landed | :swept => 0
  }
}

// Whether this is the swimmer that's farthest downstream. A tie goes to the last in the herd.
pub spec fn is_foremost(animals: [Animal], index: Int) -> Bool {
  0 <= index < animals.size and animals[index].state == :swimming and every at, other in animals {
    if other.state == :swimming {
      other.place.x < animals[index].place.x
        or (other.place.x == animals[index].place.x and at <= index)
    }
  }
}

// Returns -1 if nobody is swimming.
spec fn foremost_swimmer(animals: [Animal]) -> Int {
  claim if result == -1 {
    every beast in animals { beast.state != :swimming }
  } else {
    is_foremost(animals, result)
  }

  last = animals.last() else return -1
  best = foremost_swimmer(animals[..animals.size - 1])
  if last.state == :swimming and (best == -1 or last.place.x >= animals[best].place.x) {
    animals.size - 1
  } else {
    best
  }
}

pub spec fn makes_headway(before: Animal, after: Animal) -> Bool {
  reserves(after) < reserves(before)
    or (after.state == :swimming and after.place.x > before.place.x)
}

pub proof fn draws_nearer(before: [Animal], after: [Animal]) {
  require after.size == before.size and any beast in before { beast.state == :swimming }
  require every index in 0..before.size { reserves(after[index]) <= reserves(before[index]) }
  require every index in 0..before.size {
    if is_foremost(before, index) { makes_headway(before[index], after[index]) }
  }

  claim way_to_go(after) < way_to_go(before)

  foremost = foremost_swimmer(before)
  reserves_fall(before, after, foremost)
}

proof fn reserves_fall(before: [Animal], after: [Animal], one: Int) {
  require after.size == before.size
  require every index in 0..before.size { reserves(after[index]) <= reserves(before[index]) }
  claim after.sum(reserves) <= before.sum(reserves)
  claim if 0 <= one < before.size and reserves(after[one]) < reserves(before[one]) {
    after.sum(reserves) < before.sum(reserves)
  }

  if before.size > 0 {
    reserves_fall(before[..before.size - 1], after[..after.size - 1], one)
  }
}
