// The herd as a whole: who's in it, who dares to go, and where they all are.
import random
import ./animal { Animal, Kind, State }
import ./river { Place, River }

pub data Tally { waiting: Size, swimming: Size, landed: Size, swept: Size }

// How many of the adults go as soon as they see anyone go.
const boldest_count = 4

fn scatter(kind: Kind, threshold: Size, edit rng: random.Rng) -> Animal {
  place = Place { x: rng.between(22_000, 70_000), y: rng.between(-9500, -2000) }
  Animal { kind, threshold, place, stamina: kind.stamina * rng.between(85, 115) / 100 }
}

// Returns a herd that's grazing along the near bank. The old cow comes first.
pub fn gather(stream: River, seed: Int) -> List<Animal> {
  var rng = random.new(seed)
  start = Place { x: 44_000, y: -1000 }
  var animals: List<Animal> = [
    Animal { kind: :old_cow, threshold: 0, place: start, stamina: Kind.old_cow.stamina },
  ]

  for number in 0..stream.adults {
    threshold = if number < boldest_count { 1 } else { rng.between(2, 11) }
    animals.push(scatter(:adult, threshold, edit rng))
  }

  for _ in 0..stream.calves { animals.push(scatter(:calf, rng.between(6, 9), edit rng)) }

  animals
}

pub fn gone_in_sight(animals: [Animal], place: Place, stream: River) -> Size {
  animals.count(other => other.state != :waiting and stream.is_in_sight(place, other.place))
}

pub fn dares(beast: Animal, animals: [Animal], stream: River) -> Bool {
  gone_in_sight(animals, beast.place, stream) >= beast.threshold
}

pub fn tally(animals: [Animal]) -> Tally {
  Tally {
    waiting: animals.count(beast => beast.state == :waiting),
    swimming: animals.count(beast => beast.state == :swimming),
    landed: animals.count(beast => beast.state == :landed),
    swept: animals.count(beast => beast.state == :swept),
  }
}
