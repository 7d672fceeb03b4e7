fn current_at(y: Across) -> Speed { mara.open_current(Place { x: 0, y }) }

test "the current is fastest in midstream, and there's none on land" {
  expect current_at(width / 2) == mara.midstream_current
  expect current_at(0) == mara.midstream_current * 40 / 100
  expect current_at(0) < current_at(width / 4) < current_at(width / 2)
  expect current_at(-1) == 0 and current_at(width) == 0
}

test "sight is shorter at the Grumeti" {
  expect route.map(stream => stream.sight) == [9000, 7500, 9000]
}
