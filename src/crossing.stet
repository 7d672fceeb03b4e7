// One attempt at the river, a tick at a time.
import ./animal { Animal, Kind }
import ./heading { Arrow, Heading }
import ./river { Place, River }
import ./steering

pub type Crossing {
  pub readonly stream: River,
  pub readonly cow: Animal,
  pub readonly heading: Heading = Heading {},
  pub readonly ticks: Size = 0,
}

pub fn Crossing.new(stream: River) -> Crossing {
  place = Place { x: 44_000, y: -3000 }
  Crossing { stream, cow: Animal { kind: :old_cow, place, stamina: Kind.old_cow.stamina } }
}

pub fn Crossing.steer(edit self, arrow: Arrow) { @heading = @heading.turned(arrow) }

pub fn Crossing.hold(edit self) { @heading = Heading {} }

pub fn Crossing.tick(edit self) {
  current = @stream.open_current(@cow.place)
  @cow = @cow.moved(steering.lead(@cow, @heading, current), current, @stream)
  @ticks += 1
}
