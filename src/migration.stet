// One herd's way over all three rivers. A try leaves nothing here but a count, until it's accepted.
import random
import ./animal { Animal, Kind }
import ./crossing { Crossing }
import ./herd
import ./outcome
import ./river { River, Stage }

// A river that's behind the herd, with the animals as the last try there left them.
pub data Leg { animals: List<Animal>, tries: Size }

pub type Migration {
  pub readonly seed: u32,
  // The farthest river that the herd has come to.
  pub readonly stage: Stage = 0,
  // That river and the herd, before any time has passed. Every try starts from this.
  pub readonly arrival: Crossing,
  // The tries at that river so far, with the one that's being played.
  pub readonly tries: Size = 1,
  // `legs[n]` was at `river.route[n]`.
  pub readonly legs: List<Leg> = [],
}
  claim @stage <= @legs.size <= @stage + 1
  claim every leg in @legs { herd.has_names_for(leg.animals) }
  claim herd.is_gathered(@arrival.animals) and @arrival.ticks == 0
  claim @arrival.stream.adults <= ever_in_herd(:adult, @stage)
  claim @arrival.stream.calves <= ever_in_herd(:calf, @stage)
  // Whoever set out or was born is counted exactly once, and nobody else is counted at all.
  claim every kind: Kind, number: Int {
    @times_with_herd(kind, number) + @legs.sum(leg => times_dropped(leg.animals, kind, number))
      == Int(0 <= number < ever_in_herd(kind, @stage))
  }

// How many of a kind have set out or been born, by the time that the herd comes to this river. It
// sets out with 87 adults and 12 calves, and 2 are born on the way to each later river. The numbers
// are written out here so that the claims check `river.sand` and `newborn_at` against them.
spec fn ever_in_herd(kind: Kind, stage: Int) -> Int {
  match kind {
    :old_cow => 1
    :adult => 87
    :calf => 12 + 2 * stage
  }
}

// Calves are numbered in order of birth, so these are the ones born on the way to this river.
spec fn is_newborn(number: Int, stage: Int) -> Bool {
  ever_in_herd(:calf, stage - 1) <= number < ever_in_herd(:calf, stage)
}

spec fn has_dropped_out(beast: Animal) -> Bool {
  beast.kind != :old_cow and beast.state is :swept | :waiting
}

spec fn times_dropped(animals: [Animal], kind: Kind, number: Int) -> Int {
  animals.count(beast => beast.kind == kind and beast.number == number and has_dropped_out(beast))
}

spec fn times_through(animals: [Animal], kind: Kind, number: Int) -> Int {
  animals.count(
    beast => beast.kind == kind
      and beast.number == number
      and (kind == :old_cow or beast.state == :landed)
  )
}

// Once it has ended, the herd is the old cow and those at the last ramp.
spec fn Migration.times_with_herd(self, kind: Kind, number: Int) -> Int {
  if @legs.size > @stage {
    times_through(@legs[@stage].animals, kind, number)
  } else {
    herd.times_in(@arrival.animals, kind, number)
  }
}

pub fn Migration.new(seed: u32) -> Migration {
  claim result.seed == seed and result.legs.is_empty() and result.stage == 0 and result.tries == 1
  claim result.arrival == Crossing.new(river.sand, seed)

  Migration { seed, arrival: Crossing.new(river.sand, seed) }
}

pub fn Migration.has_ended(self) -> Bool { @legs.size > @stage }

// The numbers of the calves that are born on the way to this river.
pub fn newborn_at(stage: Stage) -> List<Size> {
  claim every number: Int {
    result.count(born => born == number) == Int(stage > 0 and is_newborn(number, stage))
  }

  match stage {
    0 => []
    1 => [12, 13]
    2 => [14, 15]
  }
}

// Whether the migration ends here, if this river leaves the animals like this.
pub fn Migration.ends_with(self, animals: [Animal]) -> Bool {
  @stage == river.route.size - 1
    or not animals.any(beast => beast.kind == :adult and beast.state == :landed)
}

// Only the calves at the Mara's ramp earn stars.
pub fn Migration.stars(self) -> Size {
  claim if @legs.size < 3 {
    result == 0
  } else {
    saved = @legs[2].animals.count(beast => beast.kind == :calf and beast.state == :landed)
    result == Int(saved >= 6) + Int(saved >= 12) + Int(saved >= 16)
  }

  mara = @legs.get(river.route.size - 1) else return 0
  match herd.tally_of(mara.animals, :calf).landed {
    0..=5 => 0
    6..=11 => 1
    12..=15 => 2
    else => 3
  }
}

pub spec fn Migration.is_same_but_for_tries(self, other: Migration) -> Bool {
  @seed == other.seed
    and @stage == other.stage
    and @arrival == other.arrival
    and @legs == other.legs
}

pub fn Migration.abandon(edit self, attempt: Crossing) {
  claim @is_same_but_for_tries(old self) and @tries == old @tries + Int(attempt.ticks > 0)

  if attempt.ticks > 0 { @tries += 1 }
}

// Accepts the try that left the animals like this, and takes the herd to the next river, if any.
pub fn Migration.accept(edit self, animals: [Animal]) {
  proved require not @has_ended() and herd.is_same_herd(@arrival.animals, animals)
  proved require every beast in animals { beast.state != :swimming }
  claim @seed == old @seed and @legs == old @legs + [Leg { animals, tries: old @tries }]
  claim @has_ended()
    == (old @stage == 2
      or every beast in animals { beast.kind != :adult or beast.state != :landed })
  claim if @has_ended() {
    @stage == old @stage
  } else {
    @stage == old @stage + 1
      and @tries == 1
      and @arrival.stream == River {
        ..river.route[@stage],
        adults: @arrival.stream.adults,
        calves: @arrival.stream.calves,
      }
  }

  // Nobody but the old cow and the newborn comes to the next river without reaching this ramp.
  claim if not @has_ended() {
    every beast in @arrival.animals {
      (beast.kind == :calf and is_newborn(beast.number, @stage)) or any was in animals {
        (was.kind == :old_cow or was.state == :landed) and herd.arrives_as(was, beast)
      }
    }
  }

  // These two lemmas keep the count of the herd true, and let the survivors be gathered again.
  proof leaves_nobody_out(@arrival.animals, animals)
  proof survivors_make_a_herd(@arrival.animals, animals)

  @legs.push(Leg { animals, tries: @tries })
  if @ends_with(animals) { return }

  @stage += 1
  @tries = 1
  var rng = random.stream(@seed, @stage)
  survivors = animals.filter(beast => beast.goes_on())
  @arrival =
    Crossing.of(river.route[@stage], herd.regather(survivors, newborn_at(@stage), edit rng))
}

// Each animal that came to a river either got through it or dropped out there.
proof fn leaves_nobody_out(arrived: [Animal], ended: [Animal]) {
  require herd.is_same_herd(arrived, ended) and every beast in ended { beast.state != :swimming }
  claim every kind: Kind, number: Int {
    herd.times_in(arrived, kind, number)
      == times_through(ended, kind, number) + times_dropped(ended, kind, number)
  }
}

// Those that go on are fit to be gathered at the next river.
proof fn survivors_make_a_herd(arrived: [Animal], ended: [Animal]) {
  require herd.is_herd(arrived) and herd.is_same_herd(arrived, ended)

  spec survivors = ended.filter(beast => beast.goes_on())
  spec calves = survivors.count(beast => beast.kind == :calf)
  spec calves_before = arrived.count(beast => beast.kind == :calf)

  // They're just those that got through, with the old cow still first.
  claim herd.is_herd(survivors)
  claim every kind: Kind, number: Int {
    herd.times_in(survivors, kind, number) == times_through(ended, kind, number)
  }

  // There are no more calves or adults than before, so the next river has room for them.
  claim calves <= calves_before and survivors.size - calves <= arrived.size - calves_before
}
