// Where each animal tries to go. These are only wishes: `Animal.moved` decides what comes of them.
import ./animal { Animal, Stride }
import ./heading { Heading }
import ./river { Along, Place, River, Speed }
import ./trail { Trail }

// A spent swimmer can only paddle feebly for the far bank.
const spent_stride = Stride { y: 55 }

// Calves keep this far downstream of the trail, in the lee of the adults.
const lee_offset = 2500

// Animals take to the water within this distance of their line.
const gate_reach = 1600

// Those that don't dare stop this far from the water.
const balk_distance = 1500

// How much room an animal wants along the river. It wants twice as much across, being long.
const elbow_room = 1000

// Returns a stride of this speed in the direction of (x, y).
fn toward(x: Int, y: Int, speed: Int) -> Stride {
  distance = (x * x + y * y).isqrt()
  if distance == 0 { return Stride {} }
  Stride { x: x * speed / distance, y: y * speed / distance }
}

pub fn lead(cow: Animal, heading: Heading, current: Speed) -> Stride {
  x = heading.downstream * 1000
  y = heading.across * 1000
  match cow.state {
    :waiting => toward(x, y, cow.kind.walk)
    :swimming if cow.is_spent() => spent_stride
    :swimming if heading == Heading {} => Stride { x: -min(current, cow.kind.swim) }
    :swimming => toward(x, y, cow.kind.swim)
    :landed | :swept => Stride {}
  }
}

fn own_line(beast: Animal, trail_x: Along) -> Int {
  if beast.kind is :calf { trail_x + lee_offset } else { trail_x }
}

// On the near bank they bunch around `rally`, and those that dare push on into the water there.
pub fn approach(beast: Animal, rally: Along, dares: Bool) -> Stride {
  aside = own_line(beast, rally) - beast.place.x
  if dares and aside.abs() <= gate_reach { return Stride { y: beast.kind.walk } }
  if dares {
    return toward(aside, -balk_distance / 2 - beast.place.y, beast.kind.walk)
  }

  // The more timid an animal is, the farther back it stands.
  ahead = -balk_distance - beast.threshold * 500 - beast.place.y
  toward(aside, ahead, min(beast.kind.walk, (aside.abs() + ahead.abs()) / 30))
}

// A swimmer leans into the current to keep its line, and crosses with what strength is left. With
// no line to keep, it dithers and lets the water take it.
pub fn swim(beast: Animal, trail: Trail, current: Speed) -> Stride {
  if beast.is_spent() { return spent_stride }
  speed = beast.kind.swim
  aim = trail.aim(beast.place.y) else return Stride { y: speed / 2 }
  most_lean = speed * 4 / 5
  lean = ((own_line(beast, aim) - beast.place.x) / 18 - current).clamp(-most_lean, most_lean)
  Stride { x: lean, y: (speed * speed - lean * lean).isqrt() }
}

// Those that climbed the ramp make way for the rest, and those that washed up stay where they are.
pub fn recover(beast: Animal, stream: River) -> Stride {
  if beast.state is :swept {
    return Stride { y: if beast.place.y < river.width + 500 { 40 } else { 0 } }
  }

  x = stream.ramp_start - 8000 - beast.place.x
  y = river.width + 5500 - beast.place.y
  if beast.place.y < river.width + 2500 { return Stride { y: 120 } }
  toward(x, y, min(150, (x.abs() + y.abs()) / 60))
}

// Returns the shove that the animal at `index` gets from those that crowd it.
pub fn jostle(animals: [Animal], index: Size) -> Stride {
  me = animals[index]
  var shove = Stride {}
  for other_index, other in animals {
    if other_index == index or other.state != me.state { continue }
    x = me.place.x - other.place.x
    y = (me.place.y - other.place.y) / 2
    if x.abs() >= elbow_room or y.abs() >= elbow_room { continue }

    // Two on the very same spot part by their order in the herd.
    overlap = max(elbow_room - (x * x + y * y).isqrt(), 0)
    part = toward(if x == 0 { (index - other_index).sign() } else { x }, y, overlap / 3)
    shove = shove.plus(part)
  }

  shove
}
