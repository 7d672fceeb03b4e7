fn swimmer(y: river.Across, resolve: Size) -> Animal {
  place = Place { x: 20_000, y }
  Animal { kind: :adult, threshold: 1, place, stamina: 1000, state: :swimming, resolve }
}

test "resolve comes from a swimmer close ahead, and not from behind or across a gap" {
  me = swimmer(8000, 5)
  expect next_resolve(me, [me, swimmer(14_000, 20)]) == 19
  expect next_resolve(me, [me, swimmer(each(14_001, 7000), 20)]) == 4
  expect next_resolve(swimmer(river.width - 1000, 0), []) == animal.full_resolve
}

test "a swimmer leans upstream to keep its line, but one that hesitates goes with the water" {
  var trail = Trail.new()
  trail.record(Place { x: 20_000, y: -1 }, Place { x: 20_000, y: 0 })
  expect line_for(swimmer(500, 1), trail, river.mara) == 20_000
  expect line_for(swimmer(500, 0), trail, river.mara) is none
  expect swim(swimmer(500, 1), 20_000, 100).x == -100
  expect swim(swimmer(500, 0), none, 100).x > 0
}

test "two animals on one spot are shoved apart" {
  pair = [swimmer(500, 1), swimmer(500, 1)]
  expect jostle(pair, 0).x < 0 < jostle(pair, 1).x
}
