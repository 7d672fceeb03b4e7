// One herd's way over all three rivers. A try leaves nothing here but a count, until it's accepted.
import random
import ./animal { Animal }
import ./crossing { Crossing }
import ./herd
import ./outcome
import ./river { Stage }

// A river that's behind the herd, with the animals as the last try there left them.
pub data Leg { animals: List<Animal>, tries: Size }

pub type Migration {
  pub readonly seed: u32,
  // The farthest river that the herd has come to.
  pub readonly stage: Stage = 0,
  // That river and the herd, before any time has passed. Every try starts from this.
  pub readonly arrival: Crossing,
  // The tries at that river so far, apart from the one that's being played.
  pub readonly abandoned_tries: Size = 0,
  // `legs[n]` was at `river.route[n]`.
  pub readonly legs: List<Leg> = [],
}

pub fn Migration.new(seed: u32) -> Migration {
  Migration { seed, arrival: Crossing.new(river.sand, seed) }
}

pub fn Migration.has_ended(self) -> Bool { @legs.size > @stage }

// The numbers of the calves that are born on the way to this river.
pub fn newborn_at(stage: Stage) -> List<Size> {
  match stage {
    0 => []
    1 => [12, 13]
    2 => [14, 15]
  }
}

// Whether the migration ends here, if this river leaves the animals like this.
pub fn Migration.ends_with(self, animals: [Animal]) -> Bool {
  @stage == river.route.size - 1
    or not animals.any(beast => beast.kind == :adult and beast.state == :landed)
}

// Only the calves at the Mara's ramp earn stars.
pub fn Migration.stars(self) -> Size {
  mara = @legs.get(river.route.size - 1) else return 0
  match outcome.tally_of(mara.animals, :calf).landed {
    0..=5 => 0
    6..=11 => 1
    12..=15 => 2
    else => 3
  }
}

pub fn Migration.abandon(edit self, attempt: Crossing) {
  if attempt.ticks > 0 { @abandoned_tries += 1 }
}

// Accepts the try that left the animals like this, and takes the herd to the next river, if any.
pub fn Migration.accept(edit self, animals: [Animal]) {
  @legs.push(Leg { animals, tries: @abandoned_tries + 1 })
  if @ends_with(animals) { return }

  @stage += 1
  @abandoned_tries = 0
  var rng = random.stream(@seed, @stage)
  survivors = animals.filter(beast => beast.goes_on())
  @arrival =
    Crossing.of(river.route[@stage], herd.regather(survivors, newborn_at(@stage), edit rng))
}
