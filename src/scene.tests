// These read the painted frame cell by cell, and work out each cell's place for themselves.
import ./helpers { Move, back_from_leading, press }

data Seen { glyph: Char, background: Color }

fn picture(crossing: Crossing) -> List<List<Seen>> {
  var frame = Frame.new((80, 21))
  paint(edit frame, crossing)
  frame.runs().map(line => line.flat_map(run => run.text.char_list()
    .map(glyph => Seen { glyph, background: run.style.background })))
}

fn row_at(y: Int) -> Int { (31_999 - y) / 2000 }

// The cow walks upstream, waits for the herd, and has then been swimming for this long.
fn under_way(stream: River, ticks: Int) -> Crossing {
  var crossing = Crossing.new(stream, 1)
  press(edit crossing, :left, 55)
  press(edit crossing, none, 95)
  press(edit crossing, :up, ticks)
  crossing
}

test "each cell of water is drawn with the current that the swimmers leave there" {
  crossing = under_way(river.mara, each(0, 100, 200))
  cells = picture(crossing)
  for y in 1000..river.width by 2000 {
    for x in 500..river.length by 1000 {
      place = Place { x, y }
      cell = cells[row_at(y)][x / 1000]
      speed = shelter.current_at(crossing.animals, place, crossing.stream)
      expect cell.background == water_shades[min(speed / 28, 7)]
      if cell.glyph is '.' | '~' | ' ' {
        expect (cell.glyph == '.') == (speed * 3 <= crossing.stream.open_current(place) * 2)
      }
    }
  }
}

test "an animal is drawn in each cell that has one and in no other, with the cow or a calf on top" {
  crossing = under_way(river.mara, each(0, 100, 200, 500))
  for row, line in picture(crossing) {
    for column, cell in line {
      here = crossing.animals.filter(
        beast => row_at(beast.place.y) == row and beast.place.x / 1000 == column
      )
      expect (cell.glyph is '@' | 'o' | 'M' | 'm' | '?') == not here.is_empty()
      expect (cell.glyph == '@') == here.any(beast => beast.kind == :old_cow)
      expect (cell.glyph is '@' | 'o') == here.any(beast => beast.kind != :adult)
    }
  }
}

test "the ramp is drawn just where it can be climbed, with the cliff above it" {
  stream = each(river.route)
  for column, cell in picture(Crossing.new(stream, 1))[row_at(river.width)] {
    expect (cell.glyph == '#') == (column * 1000 < stream.ramp_start)
    expect (cell.glyph == '^') == (stream.ramp_start <= column * 1000 < stream.ramp_end)
  }
}

test "a hesitating adult and a calf in trouble look as the help says" {
  crossing = under_way(river.mara, 5)
  place = Place { x: 0, y: 0 }
  adult = Animal { kind: :adult, threshold: 3, place, stamina: 1 }
  expect glyph_of(adult, crossing) == "m"
    and glyph_of(Animal { ..adult, threshold: 2 }, crossing) == "M"
  expect glyph_of(Animal { ..adult, state: :swimming }, crossing) == "M"
  expect glyph_of(Animal { ..adult, state: :swimming, resolve: 0 }, crossing) == "?"

  calf = Animal { ..adult, kind: :calf, state: :swimming }
  expect style_of(calf, "o") == calf_style
  expect style_of(Animal { ..calf, stamina: 0 }, "o") == swept_style
  expect style_of(Animal { ..calf, state: :swept }, "o") == swept_style
  expect style_of(Animal { ..calf, state: :landed, stamina: 0 }, "o") == calf_style
}

test "the line that the old cow took is marked in each row of the water" {
  crossing = under_way(River { ..river.mara, adults: 0, calves: 0 }, 300)
  cells = picture(crossing)
  expect crossing.lines[0].places().size == 12
  for place in crossing.lines[0].places() {
    expect cells[row_at(place.y)][place.x / 1000].glyph == ':'
  }
}

// There's a : at each of these places that no animal covers, and nowhere else.
fn expect_marks(crossing: Crossing, places: [Place]) {
  for row, line in picture(crossing) {
    for column, cell in line {
      if cell.glyph is '@' | 'o' | 'M' | 'm' | '?' { continue }
      is_marked = places.any(place => row_at(place.y) == row and place.x / 1000 == column)
      expect (cell.glyph == ':') == is_marked
    }
  }
}

test "after a second plunge both lines show, until the last swimmer on the old one is out" {
  var crossing = back_from_leading(river.mara)
  old_line = crossing.lines[0].places()
  press(edit crossing, :up, 20)
  expect old_line.size == 10 and crossing.lines[1].places().size == 2
  while crossing.animals.any(beast => beast.is_following()) {
    expect_marks(crossing, old_line + crossing.lines[1].places())
    crossing.tick()
  }

  expect_marks(crossing, crossing.lines[1].places())
}

test "the first adult to get ahead of her line is drawn as hesitating" {
  var crossing = under_way(river.mara, 5)
  press(edit crossing, none)
  while crossing.animals.all(beast => beast.place.y < 2000) { crossing.tick() }

  first = crossing.animals.max_by(beast => beast.place.y) else panic("the herd is empty")
  expect first.kind == :adult and crossing.lines[0].aim(first.place.y) is none
  expect picture(crossing)[row_at(first.place.y)][first.place.x / 1000].glyph == '?'
}

type Ticks = Int where 10 <= it <= 50

// The rule as README.md gives it, worded apart from the code.
fn should_hesitate(beast: Animal, crossing: Crossing) -> Bool {
  is_ahead_of_line = beast.place.y >= 2000 * crossing.line_of(beast).places().size
  beast.state == :swimming and beast.place.y < 20_000 and (is_ahead_of_line or beast.resolve == 0)
}

test "however she's steered, an adult is drawn as ? just when it hesitates" (
  moves: [Move<Ticks>; 4],
) {
  set_time_limit(120s)
  var crossing = under_way(River { ..river.sand, adults: 24, calves: 0 }, 40)
  for move in moves {
    press(edit crossing, move.arrow, move.pause)
    for row, line in picture(crossing) {
      for column, cell in line {
        if cell.glyph is not 'M' | '?' { continue }
        expect crossing.animals.any(
          beast => row_at(beast.place.y) == row
            and beast.place.x / 1000 == column
            and should_hesitate(beast, crossing) == (cell.glyph == '?')
        )
      }
    }
  }
}
