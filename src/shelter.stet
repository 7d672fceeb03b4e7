// How bodies slow the water. Nothing is stored: it's worked out each time from where the swimmers
// are.
import ./animal { Animal }
import ./river { Place, River, Speed }

// A wake trails this far downstream of a body, and spreads this far to either side.
const wake_length = 6000
const wake_spread = 1800

// This much cover halves the current.
const halving_cover = 100

// The cover that one animal gives a place. It fades with distance, but reaches the whole wake.
fn wake(beast: Animal, place: Place) -> u8 {
  behind = place.x - beast.place.x
  aside = (place.y - beast.place.y).abs()
  if beast.state != :swimming or behind <= 0 or behind >= wake_length or aside >= wake_spread {
    return 0
  }

  nearness = min(100 - 100 * behind / wake_length, 200 - 200 * aside / wake_spread)
  u8(1 + beast.kind.bulk * nearness / 100)
}

fn cover(animals: [Animal], place: Place) -> Size { animals.sum(beast => Int(wake(beast, place))) }

// Each added body slows the water less than the last, so it never runs backward.
fn slowed(open: Speed, amount: Size) -> Speed { open * halving_cover / (halving_cover + amount) }

// The spec's "just downstream" of a swimmer, worded apart from the code.
pub spec fn shelters(beast: Animal, place: Place) -> Bool {
  beast.state == :swimming
    and beast.place.x < place.x < beast.place.x + 6000
    and beast.place.y - 1800 < place.y < beast.place.y + 1800
}

// Running water is slower just downstream of a swimmer, and nowhere else.
pub spec fn is_true_current(speed: Int, animals: [Animal], place: Place, stream: River) -> Bool {
  if animals.any(beast => shelters(beast, place)) and stream.open_current(place) > 0 {
    speed < stream.open_current(place)
  } else {
    speed == stream.open_current(place)
  }
}

pub fn current_at(animals: [Animal], place: Place, stream: River) -> Speed {
  claim is_true_current(result, animals, place, stream)

  slowed(stream.open_current(place), cover(animals, place))
}

// One more body never makes the water faster, and makes no difference outside its own wake.
pub proof fn company_never_hurts(animals: [Animal], more: [Animal], place: Place, stream: River) {
  require more.size == animals.size + 1 and more[..animals.size] == animals
  claim current_at(more, place, stream) <= current_at(animals, place, stream)
  claim if not shelters(more[animals.size], place) {
    current_at(more, place, stream) == current_at(animals, place, stream)
  }
}
