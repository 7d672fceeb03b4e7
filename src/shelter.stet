// How bodies slow the water. Nothing is stored: it's worked out each time from where the swimmers
// are.
import ./animal { Animal }
import ./river { Place, River, Speed }

// A wake trails this far downstream of a body, and spreads this far to either side.
const wake_length = 6000
const wake_spread = 1800

// This much cover halves the current.
const halving_cover = 100

// The cover that one animal gives a place. It fades with distance, but reaches the whole wake.
fn wake(beast: Animal, place: Place) -> u8 {
  behind = place.x - beast.place.x
  aside = (place.y - beast.place.y).abs()
  if beast.state != :swimming or behind <= 0 or behind >= wake_length or aside >= wake_spread {
    return 0
  }

  nearness = min(100 - 100 * behind / wake_length, 200 - 200 * aside / wake_spread)
  u8(1 + beast.kind.bulk * nearness / 100)
}

pub fn cover(animals: [Animal], place: Place) -> Int {
  animals.sum(beast => Int(wake(beast, place)))
}

// Each added body slows the water less than the last, so it never runs backward.
pub fn slowed(open: Speed, amount: Int) -> Speed { open * halving_cover / (halving_cover + amount) }

pub fn current_at(animals: [Animal], place: Place, stream: River) -> Speed {
  slowed(stream.open_current(place), cover(animals, place))
}
