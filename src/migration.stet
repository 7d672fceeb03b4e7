// One herd's way over all three rivers. A try leaves nothing here but a count, until it's accepted.
import random
import ./animal { Animal }
import ./crossing { Crossing }
import ./herd
import ./outcome
import ./river { Stage }

// A river that's behind the herd, with the animals as the last try there left them.
pub data Leg { animals: List<Animal>, tries: Size }

pub type Migration {
  pub readonly seed: u32,
  // The farthest river that the herd has come to.
  pub readonly stage: Stage = 0,
  // That river and the herd, before any time has passed. Every try starts from this.
  pub readonly arrival: Crossing,
  // The tries at that river so far, with the one that's being played.
  pub readonly tries: Size = 1,
  // `legs[n]` was at `river.route[n]`.
  pub readonly legs: List<Leg> = [],
}
  claim @stage <= @legs.size <= @stage + 1
  claim every leg in @legs { herd.has_names_for(leg.animals) }
  claim herd.is_gathered(@arrival.animals) and @arrival.ticks == 0
  claim @arrival.stream.adults <= 87 and @arrival.stream.calves <= 12 + 2 * @stage

pub fn Migration.new(seed: u32) -> Migration {
  Migration { seed, arrival: Crossing.new(river.sand, seed) }
}

pub fn Migration.has_ended(self) -> Bool { @legs.size > @stage }

// The numbers of the calves that are born on the way to this river.
pub fn newborn_at(stage: Stage) -> List<Size> {
  match stage {
    0 => []
    1 => [12, 13]
    2 => [14, 15]
  }
}

// Whether the migration ends here, if this river leaves the animals like this.
pub fn Migration.ends_with(self, animals: [Animal]) -> Bool {
  @stage == river.route.size - 1
    or not animals.any(beast => beast.kind == :adult and beast.state == :landed)
}

// Only the calves at the Mara's ramp earn stars.
pub fn Migration.stars(self) -> Size {
  mara = @legs.get(river.route.size - 1) else return 0
  match outcome.tally_of(mara.animals, :calf).landed {
    0..=5 => 0
    6..=11 => 1
    12..=15 => 2
    else => 3
  }
}

pub fn Migration.abandon(edit self, attempt: Crossing) {
  if attempt.ticks > 0 { @tries += 1 }
}

// Accepts the try that left the animals like this, and takes the herd to the next river, if any.
pub fn Migration.accept(edit self, animals: [Animal]) {
  proved require not @has_ended() and herd.is_same_herd(@arrival.animals, animals)

  @legs.push(Leg { animals, tries: @tries })
  if @ends_with(animals) { return }

  @stage += 1
  @tries = 1
  var rng = random.stream(@seed, @stage)
  survivors = animals.filter(beast => beast.goes_on())
  prove animals.count(beast => beast.kind == :calf) == @arrival.stream.calves by {
    herd.same_calves(@arrival.animals, animals)
  }

  prove survivors.count(beast => beast.kind == :calf) <= @arrival.stream.calves
  prove survivors.size - survivors.count(beast => beast.kind == :calf) <= 1 + @arrival.stream.adults
  prove herd.is_herd(survivors)
  @arrival =
    Crossing.of(river.route[@stage], herd.regather(survivors, newborn_at(@stage), edit rng))
}
