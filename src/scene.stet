// Paints the river from above. The far bank is at the top, and the water runs to the right.
import extra/tui { Color, Frame, Style }
import ./animal { Animal }
import ./crossing { Crossing }
import ./river { Place, River }
import ./shelter

// A terminal's cell is about twice as tall as it's wide.
const cell_width = 1000
const cell_height = 2000
const top = river.width + river.far_bank_depth

pub const columns = river.length / cell_width
pub const rows = (top + river.near_bank_depth) / cell_height

data Cell { glyph: Str, color: Color, background: Color }

// From slack water to a torrent, with a shade for each `shade_step` of speed. They're chosen to
// stay blue, and in order, when a terminal rounds them to 256 colors.
const water_shades: [Color; 8] = [
  :rgb(40, 160, 164),
  :rgb(34, 144, 160),
  :rgb(28, 124, 156),
  :rgb(22, 102, 144),
  :rgb(18, 82, 132),
  :rgb(14, 64, 120),
  :rgb(10, 46, 104),
  :rgb(8, 34, 88),
]

const shade_step = 28

fn middle_of(column: Int, row: Int) -> Place {
  proved require 0 <= column < columns and 0 <= row < rows

  Place { x: column * cell_width + cell_width / 2, y: top - row * cell_height - cell_height / 2 }
}

// A fixed number from 0 to 99 for each cell, to scatter grass and ripples.
fn speckle(column: Int, row: Int) -> Int {
  mixed = (u32.wrap(column) *% 0x9e37_79b1) ^ (u32.wrap(row) *% 0x85eb_ca6b)
  Int(((mixed ^ (mixed >> 15)) *% 0x2c1b_3c6d) >> 16) % 100
}

fn grass(grain: Int) -> Cell {
  glyph = if grain < 6 { "\"" } else if grain < 14 { "," } else { " " }
  Cell { glyph, color: :rgb(84, 122, 54), background: :rgb(28, 80, 22) }
}

fn dust(grain: Int) -> Cell {
  glyph = if grain < 5 { "," } else if grain < 10 { "'" } else { " " }
  Cell { glyph, color: :rgb(112, 94, 54), background: :rgb(72, 58, 34) }
}

fn mud(grain: Int) -> Cell {
  glyph = if grain < 14 { "_" } else { " " }
  Cell { glyph, color: :rgb(92, 76, 66), background: :rgb(54, 44, 40) }
}

const cliff = Cell { glyph: "#", color: :rgb(118, 82, 58), background: :rgb(74, 48, 34) }
const ramp = Cell { glyph: "^", color: :rgb(240, 214, 140), background: :rgb(150, 118, 60) }

fn far_bank(stream: River, place: Place, grain: Int) -> Cell {
  is_shore = place.y < river.width + cell_height
  if place.x >= stream.ramp_end {
    // The mud flats widen downstream.
    inland = place.y - river.width
    if place.x - stream.ramp_end >= inland - cell_height { mud(grain) } else { grass(grain) }
  } else if not is_shore {
    grass(grain)
  } else if place.x < stream.ramp_start {
    cliff
  } else {
    ramp
  }
}

// The ripples of each row slide along at the speed of its open water, and die in slack water. That
// has a glyph of its own, so that it shows without color.
fn water(crossing: Crossing, place: Place) -> Cell {
  // The player sees the same current that carries the animals.
  spec speed = shelter.current_at(crossing.animals, place, crossing.stream)
  claim result.background == water_shades[min(speed / shade_step, water_shades.size - 1)]
  claim (result.glyph == ".") == (speed * 3 <= crossing.stream.open_current(place) * 2)

  open = crossing.stream.open_current(place)
  current = crossing.current_at(place)
  background = water_shades[min(current / shade_step, water_shades.size - 1)]
  if current * 3 <= open * 2 {
    return Cell { glyph: ".", color: :rgb(150, 210, 204), background }
  }

  // This only feeds a hash, so it may wrap.
  source = (Int(place.x) -% Int(crossing.ticks) *% Int(open)).floor_div(cell_width)
  is_ripple = speckle(source.floor_div(2), place.y) < 11
  Cell { glyph: if is_ripple { "~" } else { " " }, color: :rgb(78, 134, 176), background }
}

fn ground(crossing: Crossing, place: Place) -> Cell {
  if place.is_in_water() { return water(crossing, place) }
  grain = speckle(place.x, place.y)
  if place.y < 0 { dust(grain) } else { far_bank(crossing.stream, place, grain) }
}

fn put_on_ground(edit frame: Frame, crossing: Crossing, place: Place, glyph: Str, style: Style) {
  column = place.x / cell_width
  row = (top - 1 - place.y) / cell_height
  background = ground(crossing, middle_of(column, row)).background
  frame.put(column, row, glyph, Style { ..style, background })
}

fn glyph_of(beast: Animal, crossing: Crossing) -> Str {
  proved require crossing.has_line_for(beast)
  claim (result == "?") == (beast.kind == :adult and crossing.is_hesitating(beast))

  match beast.kind {
    :old_cow => "@"
    :adult if crossing.is_hesitating(beast) => "?"
    :adult => if beast.state is :waiting and not beast.is_bold() { "m" } else { "M" }
    :calf => "o"
  }
}

// Where two share a cell, the one that matters more to the player is on top.
fn prominence(beast: Animal) -> Int {
  match beast.kind {
    :old_cow => 3
    :calf => 2
    :adult => if beast.is_bold() { 1 } else { 0 }
  }
}

pub const calf_style = Style { color: :rgb(255, 214, 70), bold: true }
pub const swept_style = Style { color: :rgb(255, 110, 96), bold: true }

fn style_of(beast: Animal, glyph: Str) -> Style {
  if beast.state is :swept or (beast.state is :swimming and beast.is_spent()) { return swept_style }

  match beast.kind {
    :old_cow => Style { color: :rgb(255, 255, 255), bold: true }
    :adult => Style { color: :rgb(206, 200, 192), bold: glyph == "M" }
    :calf => calf_style
  }
}

pub fn paint(edit frame: Frame, crossing: Crossing) {
  for row in 0..rows {
    for column in 0..columns {
      cell = ground(crossing, middle_of(column, row))
      frame.put(column, row, cell.glyph, Style { color: cell.color, background: cell.background })
    }
  }

  for place in crossing.lines_in_use().flat_map(line => line.places()) {
    put_on_ground(edit frame, crossing, place, ":", Style { color: :rgb(190, 220, 235) })
  }

  for beast in crossing.animals.sorted_by(prominence) {
    glyph = glyph_of(beast, crossing)
    put_on_ground(edit frame, crossing, beast.place, glyph, style_of(beast, glyph))
  }
}
