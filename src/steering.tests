fn swimmer(y: river.Across, resolve: Size) -> Animal {
  place = Place { x: 20_000, y }
  Animal { kind: :adult, threshold: 1, place, stamina: 1000, state: :swimming, resolve }
}

test "resolve comes from a swimmer close ahead, and not from behind or across a gap" {
  me = swimmer(8000, 5)
  expect next_resolve(me, [me, swimmer(14_000, 20)]) == 19
  expect next_resolve(me, [me, swimmer(each(14_001, 7000), 20)]) == 4
  expect next_resolve(swimmer(river.width - 1000, 0), []) == animal.full_resolve
}

test "a swimmer leans upstream to keep its line, but one that hesitates goes with the water" {
  var line = Line.new()
  line.record(Place { x: 20_000, y: 0 })
  expect aim_for(swimmer(500, 1), line, river.mara) == 20_000
  expect aim_for(swimmer(500, 0), line, river.mara) is none
  expect swim(swimmer(500, 1), 20_000, 100).x == -100
  expect swim(swimmer(500, 0), none, 100).x > 0
}

test "two animals on one spot are shoved apart" {
  pair = [swimmer(500, 1), swimmer(500, 1)]
  expect jostle(pair, 0).x < 0 < jostle(pair, 1).x
}

type Nudge = Int where -1200 <= it <= 1200

test "two swimmers shove each other apart, equally and by no more than a third of a meter" (
  along: Nudge,
  across: Nudge,
) {
  other = Animal { ..swimmer(0, 1), place: Place { x: 20_000 + along, y: 8000 + 2 * across } }
  pair = [swimmer(8000, 1), other]
  shove = jostle(pair, 1)
  expect jostle(pair, 0) == Stride { x: -shove.x, y: -shove.y }
  expect shove.x * along >= 0 and shove.y * across >= 0
  expect shove.x.abs() <= 333 and shove.y.abs() <= 333
}

test "a swimmer hesitates after three seconds behind a gap, until the old cow swims into it" {
  var me = swimmer(8000, animal.full_resolve), cut_off = 0s
  while not me.is_cut_off() {
    me.resolve = next_resolve(me, [me])
    cut_off += river.tick
  }

  expect cut_off == 3s
  var cow = Animal { ..swimmer(10_000, 0), kind: :old_cow }
  cow.resolve = next_resolve(cow, [cow, me])
  me.resolve = next_resolve(me, [cow, me])
  expect not me.is_cut_off()
}

test "calves keep just downstream of her line, and nobody has a line ahead of her" {
  var line = Line.new()
  line.record(Place { x: 20_000, y: 0 })
  expect aim_for(Animal { ..swimmer(500, 1), kind: :calf }, line, river.mara) == 22_500
  expect aim_for(swimmer(2000, animal.full_resolve), line, river.mara) is none
}

test "a spent swimmer goes with the water, whatever its aim or the player's heading" (
  aim: Offset?,
  heading: Heading,
  current: Speed,
) {
  spent = Animal { ..swimmer(8000, 1), stamina: 0 }
  expect swim(spent, aim, current) == spent_stride
  expect lead(Animal { ..spent, kind: :old_cow }, heading, current) == spent_stride
}
