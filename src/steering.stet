// Where each animal tries to go. These are only wishes: `Animal.moved` decides what comes of them.
import ./animal { Animal, Stride }
import ./ending
import ./heading { Heading }
import ./river { Along, Offset, Place, River, Speed, ramp_margin }
import ./line { Line }

// A swimmer follows only those that are this close.
const following_distance = 6000

// Calves keep this far downstream of the line, in the lee of the adults.
const lee_offset = 2500

// Animals take to the water within this distance of where they aim.
const gate_reach = 1600

// The last steps down the bank are slippery.
const wading_speed = 60

// Those that don't dare stop this far from the water.
const balk_distance = 1500

// Swimmers notice the ramp from this far out.
const last_stretch = 4000

// How much room an animal wants along the river. It wants twice as much across, being long.
const elbow_room = 1000

// Returns a stride of this speed in the direction of (x, y).
fn toward(x: Offset, y: Offset, speed: Speed) -> Stride {
  claim result.is_at_most(speed)
  claim if x >= 0 { result.x >= 0 }

  distance = (x * x + y * y).isqrt()
  prove x.abs() <= distance and y.abs() <= distance
  if distance == 0 { return Stride {} }
  Stride { x: x * speed / distance, y: y * speed / distance }
}

// A spent swimmer can only go with the water, and paddle feebly for the far bank.
const spent_stride = Stride { x: 70, y: 75 }

pub fn lead(cow: Animal, heading: Heading, current: Speed) -> Stride {
  claim if cow.state == :swimming { result.is_at_most(cow.kind.swim) }

  x = heading.downstream * 1000
  y = heading.across * 1000
  match cow.state {
    :waiting => toward(x, y, cow.kind.walk)
    :swimming if cow.is_spent() => spent_stride
    :swimming if heading == Heading {} => Stride { x: -min(current, cow.kind.swim) }
    :swimming => toward(x, y, cow.kind.swim)
    :landed | :swept => Stride {}
  }
}

// Where this animal aims, to follow a line that passes through `line_x`.
fn own_aim(beast: Animal, line_x: Along) -> Offset {
  if beast.kind is :calf { line_x + lee_offset } else { line_x }
}

// On the near bank they bunch around `rally`. They keep up with the old cow, but only amble once
// she has left them.
pub fn bunch(beast: Animal, rally: Along, shove: Stride, is_led: Bool) -> Stride {
  aside = own_aim(beast, rally) - beast.place.x
  ahead = -balk_distance - beast.place.y
  pace = if is_led { beast.kind.walk } else { beast.kind.walk / 4 }

  // The timid give way to whoever is in front of them, so the bold end up at the brink.
  gives_way = not beast.is_bold() and aside * shove.x + ahead * shove.y < 0
  toward(aside, ahead, min(pace, (aside.abs() + ahead.abs()) / if gives_way { 120 } else { 25 }))
}

// One that has made up its mind pushes through to the water at `rally`.
pub fn plunge(beast: Animal, rally: Along) -> Stride {
  aside = own_aim(beast, rally) - beast.place.x
  if aside.abs() > gate_reach {
    return toward(aside, -balk_distance / 2 - beast.place.y, beast.kind.walk)
  }

  Stride { y: if beast.place.y > -balk_distance { wading_speed } else { beast.kind.walk } }
}

pub fn can_see_ramp(beast: Animal) -> Bool { beast.place.y >= river.width - last_stretch }

// Whether a swimmer has noticed the ramp, or its line goes as far as where it will.
pub fn finds_ramp(beast: Animal, line: Line) -> Bool {
  can_see_ramp(beast) or line.aim(river.width - last_stretch - 1) is not none
}

// Resolve passes back down the column from the old cow, or from those who've nearly made it. So
// everyone behind a gap loses it together, and gets it back when the gap closes.
pub fn next_resolve(beast: Animal, animals: [Animal]) -> Size {
  if beast.state != :swimming or beast.kind == :old_cow or can_see_ramp(beast) {
    return animal.full_resolve
  }

  var best = beast.resolve
  for other in animals {
    is_ahead = other.state == :swimming and other.place.y > beast.place.y
    if is_ahead
        and other.resolve > best
        and other.place.is_within(following_distance, beast.place) {
      best = other.resolve
    }
  }

  max(best - 1, 0)
}

// Returns where along the river a swimmer aims, or none if it's cut off or ahead of its line.
// Close to the far bank, it makes for the nearest part of the ramp.
pub fn aim_for(beast: Animal, line: Line, stream: River) -> Offset? {
  aim = line.aim(beast.place.y).map(x => own_aim(beast, x))
  if not can_see_ramp(beast) {
    return if beast.is_cut_off() { none } else { aim }
  }

  (aim else beast.place.x).clamp(stream.ramp_start + ramp_margin, stream.ramp_end - ramp_margin)
}

// A swimmer leans into the current to hold its aim, and crosses with what strength is left. With
// nowhere to aim, it turns tail to the water and lets that take it.
pub fn swim(beast: Animal, aim: Offset?, current: Speed) -> Stride {
  claim result.is_at_most(beast.kind.swim)

  if beast.is_spent() { return spent_stride }
  speed = beast.kind.swim
  x = aim else return Stride { x: speed / 2, y: speed / 2 }
  most_lean = speed * 4 / 5
  lean = ((x - beast.place.x) / 18 - current).clamp(-most_lean, most_lean)
  Stride { x: lean, y: (speed * speed - lean * lean).isqrt() }
}

// Those that climbed the ramp make way for the rest, and those that washed up stay where they are.
pub fn recover(beast: Animal, stream: River) -> Stride {
  if beast.state is :swept {
    return Stride { y: if beast.place.y < river.width + 500 { 40 } else { 0 } }
  }

  x = stream.ramp_start - 8000 - beast.place.x
  y = river.width + 5500 - beast.place.y
  if beast.place.y < river.width + 2500 { return Stride { y: 120 } }
  toward(x, y, min(150, (x.abs() + y.abs()) / 60))
}

// Nobody else is within a meter along the river and two across it.
spec fn has_room(animals: [Animal], index: Size) -> Bool {
  me = animals[index].place
  every at, other in animals {
    at == index or (other.place.x - me.x).abs() >= 1000 or (other.place.y - me.y).abs() >= 2000
  }
}

// Returns the shove that the animal at `index` gets from those that crowd it.
pub fn jostle(animals: [Animal], index: Size) -> Stride {
  proved require index < animals.size <= river.max_herd
  claim result.is_at_most(river.length)
  claim if ending.is_foremost(animals, index) { result.x >= 0 }
  claim if has_room(animals, index) { result == Stride {} }

  me = animals[index]
  var shove = Stride {}
  for other_index, other in animals {
    invariant shove.is_at_most(other_index * (elbow_room / 3))

    if other_index == index or other.state != me.state { continue }
    x = me.place.x - other.place.x
    y = (me.place.y - other.place.y) / 2
    if x.abs() >= elbow_room or y.abs() >= elbow_room { continue }

    // Two on the very same spot part by their order in the herd.
    overlap = max(elbow_room - (x * x + y * y).isqrt(), 0)
    part = toward(if x == 0 { (index - other_index).sign() } else { x }, y, overlap / 3)
    shove = shove.plus(part)
  }

  shove
}
