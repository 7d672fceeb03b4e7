// One wildebeest, and the rules for where it can go.
import ./river { Along, Offset, Place, River, Speed }

pub type Stamina = Int where 0 <= it <= 1_000_000

pub type Percent = Int where 0 <= it <= 100

// Bulk is how much cover an animal gives the water right behind it.
pub table Kind | walk: Speed | swim: Speed | stamina: Stamina | bulk: Percent {
  old_cow      | 600         | 185         | 100_000          | 100
  adult        | 400         | 170         | 44_000           | 30
  calf         | 320         | 135         | 24_000           | 5
}

const cliff_top = river.width + 2000

pub const full_resolve = 30

pub type State = waiting | swimming | landed | swept

// How far an animal means to move in one tick.
pub data Stride { x: Offset = 0, y: Offset = 0 }

pub fn Stride.plus(self, other: Stride) -> Stride {
  proved require @is_at_most(river.length) and other.is_at_most(river.length)

  Stride { x: @x + other.x, y: @y + other.y }
}

pub spec fn Stride.is_at_most(self, speed: Int) -> Bool { @x.abs() <= speed and @y.abs() <= speed }

pub data Animal {
  kind: Kind,
  // Which of its kind it is, counting from 0 as they set out or were born. A calf's name goes by
  // it.
  number: Size = 0,
  // How many neighbors it has to see go before it dares.
  threshold: Size,
  // How many more ticks it has to watch that many go before it moves to follow.
  qualms: Size = 0,
  place: Place,
  stamina: Stamina,
  // The strength that it set out or was born with.
  full_stamina: Stamina = 0,
  state: State = :waiting,
  // How many more ticks it will swim with a will, if it finds nobody to follow.
  resolve: Size = full_resolve,
  // Once it has gone in, which of the crossing's lines it keeps. There's one for each plunge.
  plunge: Size = 0,
  // Where it reached the mud flats. Its `place` won't do for that, since later arrivals jostle it.
  washed_up_at: Along? = none,
}

// What a tick of swimming costs. Rough water adds to that, and so does fighting it.
fn effort(stride: Stride, current: Speed) -> Size { 20 + current / 2 + max(-stride.x, 0) }

// It has all that an animal keeps through a crossing.
pub spec fn Animal.is_same_animal(self, other: Animal) -> Bool {
  @kind == other.kind
    and @number == other.number
    and @threshold == other.threshold
    and @full_stamina == other.full_stamina
}

// It needs nobody to follow, and goes without a pause.
pub spec fn Animal.is_fearless(self) -> Bool { @threshold == 0 and @qualms == 0 }

pub fn Animal.is_spent(self) -> Bool { @stamina == 0 }

pub fn Animal.is_bold(self) -> Bool { @kind != :calf and @threshold <= 2 }

pub fn Animal.is_following(self) -> Bool { @kind != :old_cow and @state == :swimming }

pub fn Animal.is_cut_off(self) -> Bool { @state == :swimming and @resolve == 0 }

pub fn Animal.is_out(self) -> Bool { @state is :landed | :swept }

// Whether it stays with the herd, if the crossing ends like this.
pub fn Animal.goes_on(self) -> Bool { @kind == :old_cow or @state == :landed }

pub spec fn Animal.is_where_it_says(self, stream: River) -> Bool {
  (@washed_up_at is not none) == (@state == :swept) and match @state {
    :waiting => @place.y < 0
    :swimming => 0 <= @place.y < river.width
    // It's on the ramp or on the plain above the cliff, and never by the mud flats.
    :landed => @place.y >= river.width
      and @place.x < stream.ramp_end
      and (@place.x >= stream.ramp_start or @place.y >= cliff_top)
    :swept => @place.y >= river.width and @place.x >= stream.ramp_end
  }
}

// The ramp takes strength to climb, while the mud flats below it catch anyone.
fn Animal.can_climb_out(self, x: Int, stream: River) -> Bool {
  x >= stream.ramp_end or (x >= stream.ramp_start and not @is_spent())
}

// Returns the animal one tick later. It takes the stride as far as the land allows, and `current`
// is the speed of the water where it is. Unless it `dares`, no shove can get it off the bank.
pub fn Animal.moved(self, stride: Stride, current: Speed, dares: Bool, stream: River) -> Animal {
  x = (@place.x + stride.x + current).clamp(0, river.length - 1)
  y = (@place.y + stride.y).clamp(-river.near_bank_depth, river.width + river.far_bank_depth - 1)
  match @state {
    :waiting => if y < 0 or not dares or @qualms > 0 {
      Animal {
        ..self,
        place: Place { x, y: min(y, -1) },
        qualms: if dares { max(@qualms - 1, 0) } else { @qualms },
      }
    } else {
      Animal { ..self, place: Place { x, y: 0 }, state: :swimming }
    }
    :swimming => @swum_to(Place { x, y }, effort(stride, current), stream)
    :landed => @climbed_to(Place { x, y }, stream)
    // Nobody is jostled from the mud flats onto the ramp.
    :swept => Animal { ..self, place: Place { x: max(x, stream.ramp_end), y: max(y, river.width) } }
  }
}

// Nobody is jostled off the side of the ramp, back over the cliff or onto the mud flats.
fn Animal.climbed_to(self, goal: Place, stream: River) -> Animal {
  y = max(goal.y, min(@place.y, cliff_top))
  least_x = if y < cliff_top { stream.ramp_start } else { 0 }
  Animal { ..self, place: Place { x: goal.x.clamp(least_x, stream.ramp_end - 1), y } }
}

fn Animal.swum_to(self, goal: Place, cost: Size, stream: River) -> Animal {
  tired = Animal { ..self, stamina: max(@stamina - cost, 0) }
  shore = Place { ..goal, y: river.width }
  washed_up = Animal { ..tired, place: shore, state: :swept, washed_up_at: goal.x }

  // The river bends at its end, and throws whatever it carries onto the flats.
  if goal.x == river.length - 1 { return washed_up }

  // Only the old cow can turn back.
  if goal.y < 0 and @kind is :old_cow { return Animal { ..tired, place: goal, state: :waiting } }
  if goal.y >= river.width and @can_climb_out(goal.x, stream) {
    if goal.x >= stream.ramp_end { return washed_up }
    return Animal { ..tired, place: shore, state: :landed }
  }

  Animal { ..tired, place: Place { ..goal, y: goal.y.clamp(0, river.width - 1) } }
}
