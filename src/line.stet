// The line that the old cow has taken through the water from one plunge, which others try to keep.
import ./river { Along, Place }

const mark_spacing = 2000

// `marks[n]` is where she first swam through y = n * `mark_spacing`.
pub type Line { marks: List<Along> = [] }
  claim @marks.size * mark_spacing <= river.width + river.far_bank_depth
  claim every method { @keeps_all_of(old self) }

pub fn Line.new() -> Line { Line {} }

// Notes where the old cow has swum to.
pub fn Line.record(edit self, place: Place) {
  claim @is_drawn_on_from(old self, place)

  if place.y >= @marks.size * mark_spacing { @marks.push(place.x) }
}

// A swimmer that's this far across has got ahead of the line.
pub spec fn Line.end(self) -> Int { @marks.size * mark_spacing }

pub spec fn Line.starts_at(self, place: Place) -> Bool { @marks == [place.x] }

// It has every mark that `before` had, just where it was.
pub spec fn Line.keeps_all_of(self, before: Line) -> Bool {
  @marks.size >= before.marks.size and every mark, x in before.marks { @marks[mark] == x }
}

// It's just as it was before, unless `place` is past its end. Then it has one more mark, there.
pub spec fn Line.is_drawn_on_from(self, before: Line, place: Place) -> Bool {
  if place.y < before.end() { self == before } else { @marks == before.marks + [place.x] }
}

pub fn Line.entry(self) -> Along? { @marks.first() }

// Returns where to aim from `y`, or none for a swimmer who has got ahead of the line.
pub fn Line.aim(self, y: Int) -> Along? {
  passed = y / mark_spacing
  @marks.get(passed + 1) else @marks.get(passed)
}

pub fn Line.places(self) -> List<Place> {
  List.filled_by(@marks.size, mark => Place { x: @marks[mark], y: mark * mark_spacing })
}

test "a line follows her forward, and stays as she swims back and then on" {
  var line = Line.new()
  line.record(Place { x: 500, y: 0 })
  line.record(Place { x: 1000, y: 2000 })
  line.record(Place { x: 3000, y: 1900 })
  line.record(Place { x: 3100, y: 2000 })
  expect line.entry() == 500 and line.aim(0) == 1000 and line.aim(3999) == 1000
  expect line.aim(4000) is none
}
