// The lie of the land, and how fast the open water runs. Lengths are in millimeters, and speeds are
// in millimeters a tick.

pub const tick = 100ms

pub const length = 80_000
pub const width = 24_000
pub const near_bank_depth = 10_000
pub const far_bank_depth = 8_000

// The water runs toward a larger x. It lies between y = 0, where the herd starts, and y = `width`.
pub type Along = Int where 0 <= it < length
pub type Across = Int where -near_bank_depth <= it < width + far_bank_depth
pub data Place { x: Along, y: Across }

// A distance in either direction. It has room for the sum of two that each span the whole scene.
pub type Offset = Int where -2 * length <= it <= 2 * length

pub type Speed = Int where 0 <= it <= 1000

// Nobody on the near bank can see the far one, so those that are out embolden nobody.
type Sight = Int where 0 <= it <= width

pub const max_calves = 16
pub const max_adults = 200
pub const max_herd = 1 + max_adults + max_calves
type AdultCount = Int where 0 <= it <= max_adults
type CalfCount = Int where 0 <= it <= max_calves

// Swimmers keep this far from the ends of the ramp.
pub const ramp_margin = 2000

pub data River {
  name: Text,
  midstream_current: Speed,
  // The most that `midstream_current` rises to.
  crest: Speed,
  // The ramp is the only way up the far bank. Above it is a cliff, and below it are mud flats.
  ramp_start: Along,
  ramp_end: Along,
  // How far an animal can see.
  sight: Sight,
  adults: AdultCount,
  calves: CalfCount,
} where midstream_current <= crest and ramp_start + ramp_margin <= ramp_end - ramp_margin

pub const sand = River {
  name: "Sand River",
  midstream_current: 165,
  crest: 215,
  ramp_start: 40_000,
  ramp_end: 52_000,
  sight: 9000,
  adults: 87,
  calves: 12,
}

// Dust shortens their sight, and the ramp is a long walk upstream.
pub const grumeti = River {
  name: "Grumeti",
  midstream_current: 195,
  crest: 255,
  ramp_start: 28_000,
  ramp_end: 37_000,
  sight: 7500,
  adults: 75,
  calves: 14,
}

pub const mara = River {
  name: "Mara",
  midstream_current: 225,
  crest: 295,
  ramp_start: 38_000,
  ramp_end: 48_000,
  sight: 9000,
  adults: 83,
  calves: 16,
}

// The rivers of the migration, from the easiest.
pub const route = [sand, grumeti, mara]
pub type Stage = Int where 0 <= it < route.size

// The river rises a little this often, so that waiting for stragglers has a price.
pub const ticks_per_rise = 20

// Only the current may differ. The ramp, the sight and the size of the herd are as they were.
pub spec fn River.is_same_river(self, other: River) -> Bool {
  self == River { ..other, midstream_current: @midstream_current }
}

pub fn River.rise(edit self) {
  claim @is_same_river(old self)
  claim @midstream_current == min(old @midstream_current + 1, @crest)

  if @midstream_current < @crest { @midstream_current += 1 }
}

pub fn Place.is_in_water(self) -> Bool { 0 <= @y < width }

// The current where no body breaks it. It's fastest in midstream, and 40% of that at the edges.
pub fn River.open_current(self, place: Place) -> Speed {
  claim if 0 <= place.y < width {
    @midstream_current * 2 / 5 <= result <= @midstream_current
  } else {
    result == 0
  }

  claim if place.y == width / 2 { result == @midstream_current }

  if not place.is_in_water() { return 0 }
  depth_percent = 400 * place.y * (width - place.y) / (width * width)
  @midstream_current * (40 + 60 * depth_percent / 100) / 100
}

// Open water has no slack patches of its own: it's the same all along the river, and never slower
// nearer to midstream.
pub proof fn is_faster_toward_midstream(stream: River, inner: Place, outer: Place) {
  require 0 <= inner.y < width and 0 <= outer.y < width
  require (inner.y - width / 2).abs() <= (outer.y - width / 2).abs()
  claim stream.open_current(inner) >= stream.open_current(outer)

  prove inner.y * (width - inner.y) >= outer.y * (width - outer.y)
}

pub fn Place.is_within(self, distance: Along, other: Place) -> Bool {
  (x, y) = (other.x - @x, other.y - @y)
  x * x + y * y <= distance * distance
}
