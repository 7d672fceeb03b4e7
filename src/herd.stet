// The herd as a whole: who's in it, who dares to go, and where they all are.
import random
import ./animal { Animal, Kind, Stamina, State }
import ./river { Place, River }

pub data Tally { waiting: Size, swimming: Size, landed: Size, swept: Size }

type Threshold = Int where 1 <= it <= river.max_herd

const adults_per_threshold = 6

pub const calf_names: [Str; river.max_calves] = [
  "Amani", "Bahati", "Chui", "Dogo", "Enzi", "Furaha", "Gumba", "Hodari", "Imara", "Jua", "Kito",
  "Lulu", "Mvua", "Nuru", "Pendo", "Radi",
]

pub spec fn has_names_for(animals: [Animal]) -> Bool {
  every beast in animals { beast.kind != :calf or beast.number < calf_names.size }
}

// The old cow comes first, only she would go alone, and every calf has a name.
pub spec fn is_herd(animals: [Animal]) -> Bool {
  1 <= animals.size <= river.max_herd and has_names_for(animals) and every index, beast in animals {
    (beast.kind == :old_cow) == (index == 0)
      and if index == 0 { beast.number == 0 } else { 1 <= beast.threshold <= river.max_herd }
  }
}

// It's all on the near bank, and nobody has been in.
pub spec fn is_gathered(animals: [Animal]) -> Bool {
  is_herd(animals) and animals[0].is_fearless() and every beast in animals {
    beast.state == :waiting
      and beast.place.y < 0
      and beast.washed_up_at is none
      and beast.plunge == 0
  }
}

pub spec fn is_same_herd(animals: [Animal], others: [Animal]) -> Bool {
  animals.size == others.size
    and every index, beast in animals { beast.is_same_animal(others[index]) }
}

pub spec fn times_in(animals: [Animal], kind: Kind, number: Int) -> Int {
  animals.count(beast => beast.kind == kind and beast.number == number)
}

fn scatter(kind: Kind, number: Size, threshold: Threshold, edit rng: random.Rng) -> Animal {
  place = Place { x: rng.between(40_000, 78_000), y: rng.between(-9500, -2000) }
  qualms = 2 * threshold + rng.between(1, 10 + 5 * threshold)
  stamina = kind.stamina * rng.between(85, 115) / 100
  Animal { kind, number, threshold, qualms, place, stamina, full_stamina: stamina }
}

fn old_cow(stamina: Stamina) -> Animal {
  place = Place { x: 52_000, y: -1000 }
  Animal { kind: :old_cow, threshold: 0, place, stamina, full_stamina: Kind.old_cow.stamina }
}

// Every threshold has its share of adults, so that a herd that's bunched can always be started.
fn threshold_for(rank: Size) -> Threshold {
  proved require rank < river.max_herd

  1 + rank / adults_per_threshold
}

// Calves go early, since they're slow and the adults will pass them.
fn new_calf(number: Size, edit rng: random.Rng) -> Animal {
  scatter(:calf, number, rng.between(2, 5), edit rng)
}

// Returns a herd that's grazing along the near bank. The old cow comes first.
pub fn gather(stream: River, seed: Int) -> List<Animal> {
  claim result.size == 1 + stream.adults + stream.calves
  claim result.count(beast => beast.kind == :calf) == stream.calves
  claim is_gathered(result)
  claim every beast in result { beast.stamina == beast.full_stamina }
  claim every number: Int {
    times_in(result, :old_cow, number) == Int(number == 0)
      and times_in(result, :adult, number) == Int(0 <= number < stream.adults)
      and times_in(result, :calf, number) == Int(0 <= number < stream.calves)
  }

  var rng = random.new(seed)
  var animals: List<Animal> = [old_cow(Kind.old_cow.stamina)]
  for number in 0..stream.adults {
    // This and the next loop's save the prover a long search.
    invariant animals.count(beast => beast.kind == :calf) == 0

    animals.push(scatter(:adult, number, threshold_for(number), edit rng))
  }

  for number in 0..stream.calves {
    // As above.
    invariant animals.count(beast => beast.kind == :calf) == number

    animals.push(new_calf(number, edit rng))
  }

  animals
}

// How many adults come before the one at `index`, by threshold and then in herd order.
fn rank_of(animals: [Animal], index: Size) -> Size {
  proved require index < animals.size
  claim result < animals.size

  threshold = animals[index].threshold
  animals[..index].count(other => other.kind == :adult and other.threshold <= threshold)
    + animals[index + 1..].count(other => other.kind == :adult and other.threshold < threshold)
}

// What the way to the next river may make of a survivor.
pub spec fn arrives_as(before: Animal, after: Animal) -> Bool {
  after.kind == before.kind and after.number == before.number and match before.kind {
    :old_cow => after.stamina == before.stamina + (100_000 - before.stamina) / 2
    :adult | :calf => after.stamina == before.full_stamina
      and after.full_stamina == before.full_stamina
      and (before.kind == :adult or after.threshold == before.threshold)
  }
}

// Returns the survivor at `index`, as it comes to the next river.
fn rested(survivors: [Animal], index: Size, edit rng: random.Rng) -> Animal {
  proved require index < survivors.size <= river.max_herd
  proved require survivors[index].kind != :calf or 1 <= survivors[index].threshold <= river.max_herd

  beast = survivors[index]
  Animal { kind, number, stamina, full_stamina, .. } = beast
  threshold = match kind {
    :old_cow => return old_cow(stamina + (Kind.old_cow.stamina - stamina) / 2)
    :adult => threshold_for(rank_of(survivors, index))
    :calf => beast.threshold
  }

  Animal { ..scatter(kind, number, threshold, edit rng), stamina: full_stamina, full_stamina }
}

// Returns the survivors of one river as they graze along the near bank of the next, in the same
// order. After them come the calves that were born on the way, with these numbers.
pub fn regather(survivors: [Animal], newborn: [Size], edit rng: random.Rng) -> List<Animal> {
  proved require is_herd(survivors) and survivors.size + newborn.size <= river.max_herd
  proved require every number in newborn { number < calf_names.size }
  claim is_gathered(result) and result.size == survivors.size + newborn.size
  claim result.count(beast => beast.kind == :calf)
    == survivors.count(beast => beast.kind == :calf) + newborn.size
  claim every index, beast in survivors { arrives_as(beast, result[index]) }
  claim every index, number in newborn {
    calf = result[survivors.size + index]
    calf.kind == :calf and calf.number == number and calf.stamina == calf.full_stamina
  }

  claim every kind: Kind, number: Int {
    times_in(result, kind, number)
      == times_in(survivors, kind, number)
        + if kind == :calf { newborn.count(born => born == number) } else { 0 }
  }

  var animals = List<Animal>()
  for index in 0..survivors.size {
    // This and the next loop's save the prover a long search.
    invariant every kind: Kind, number: Int {
      times_in(animals, kind, number) == times_in(survivors[..index], kind, number)
    }

    animals.push(rested(survivors, index, edit rng))
  }

  for index, calf_number in newborn {
    // As above.
    invariant every kind: Kind, number: Int {
      times_in(animals, kind, number)
        == times_in(survivors, kind, number)
          + if kind == :calf { newborn[..index].count(born => born == number) } else { 0 }
    }

    animals.push(new_calf(calf_number, edit rng))
  }

  animals
}

// The spec's "visible neighbors that have gone", worded apart from the code.
pub spec fn seen_to_have_gone(animals: [Animal], place: Place, sight: Int) -> Int {
  animals.count(
    other => other.state is :swimming | :landed | :swept
      and squared_distance(place, other.place) <= sight * sight
  )
}

pub spec fn squared_distance(a: Place, b: Place) -> Int {
  (b.x - a.x) * (b.x - a.x) + (b.y - a.y) * (b.y - a.y)
}

pub fn gone_in_sight(animals: [Animal], place: Place, stream: River) -> Size {
  claim result == seen_to_have_gone(animals, place, stream.sight)

  animals.count(other => other.state != :waiting and other.place.is_within(stream.sight, place))
}

pub fn dares(beast: Animal, animals: [Animal], stream: River) -> Bool {
  claim result == (seen_to_have_gone(animals, beast.place, stream.sight) >= beast.threshold)

  gone_in_sight(animals, beast.place, stream) >= beast.threshold
}

// Whether this animal leaves the line that it has for the old cow's latest.
pub fn takes_over(cow: Animal, beast: Animal, stream: River) -> Bool {
  cow.state == :swimming
    and cow.place.y >= beast.place.y
    and cow.place.is_within(stream.sight, beast.place)
}

pub spec fn Tally.is_true_of(self, animals: [Animal]) -> Bool {
  @waiting == number_in_state(animals, :waiting)
    and @swimming == number_in_state(animals, :swimming)
    and @landed == number_in_state(animals, :landed)
    and @swept == number_in_state(animals, :swept)
}

spec fn number_in_state(animals: [Animal], state: State) -> Int {
  animals.count(beast => beast.state == state)
}

pub fn tally(animals: [Animal]) -> Tally {
  claim result.is_true_of(animals)
  claim result.waiting + result.swimming + result.landed + result.swept == animals.size

  Tally {
    waiting: animals.count(beast => beast.state == :waiting),
    swimming: animals.count(beast => beast.state == :swimming),
    landed: animals.count(beast => beast.state == :landed),
    swept: animals.count(beast => beast.state == :swept),
  }
}

pub spec fn number_of(animals: [Animal], kind: Kind, state: State) -> Int {
  animals.count(beast => beast.kind == kind and beast.state == state)
}

// The result has no column for swimmers. Once there are none, the other three leave nobody out.
pub proof fn leaves_nobody_out(animals: [Animal]) {
  require every beast in animals { beast.state != :swimming }

  claim shown(tally_of(animals, :old_cow))
      + shown(tally_of(animals, :adult))
      + shown(tally_of(animals, :calf))
    == animals.size
}

spec fn shown(tally: Tally) -> Int { tally.landed + tally.swept + tally.waiting }

pub fn tally_of(animals: [Animal], kind: Kind) -> Tally {
  claim result.waiting == number_of(animals, kind, :waiting)
  claim result.swimming == number_of(animals, kind, :swimming)
  claim result.landed == number_of(animals, kind, :landed)
  claim result.swept == number_of(animals, kind, :swept)

  tally(animals.filter(beast => beast.kind == kind))
}
