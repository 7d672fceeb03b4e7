// Where each animal tries to go. These are only wishes: `Animal.moved` decides what comes of them.
import ./animal { Animal, Stride }
import ./heading { Heading }
import ./river { Speed }

// A spent swimmer can only paddle feebly for the far bank.
const spent_stride = Stride { y: 55 }

// Returns a stride of this speed in the direction of (x, y).
fn toward(x: Int, y: Int, speed: Int) -> Stride {
  distance = (x * x + y * y).isqrt()
  if distance == 0 {
    Stride {}
  } else {
    Stride { x: x * speed / distance, y: y * speed / distance }
  }
}

pub fn lead(cow: Animal, heading: Heading, current: Speed) -> Stride {
  x = heading.downstream * 1000
  y = heading.across * 1000
  match cow.state {
    :waiting => toward(x, y, cow.kind.walk)
    :swimming if cow.is_spent() => spent_stride
    :swimming if heading == Heading {} => Stride { x: -min(current, cow.kind.swim) }
    :swimming => toward(x, y, cow.kind.swim)
    :landed | :swept => Stride {}
  }
}
