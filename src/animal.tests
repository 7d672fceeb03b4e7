const ahead = Stride { y: 100 }

fn swimmer(x: river.Along, y: river.Across, stamina: Stamina = 5000) -> Animal {
  Animal { kind: :adult, threshold: 1, place: Place { x, y }, stamina, state: :swimming }
}

fn state_at_far_bank(x: river.Along, stamina: Stamina = 5000) -> State {
  swimmer(x, river.width - 1, stamina).moved(ahead, 0, true, river.mara).state
}

test "the cliff is above the ramp, and the mud flats are below it" {
  expect state_at_far_bank(river.mara.ramp_start - 1) == :swimming
  expect state_at_far_bank(river.mara.ramp_start) == :landed
  expect state_at_far_bank(river.mara.ramp_end - 1) == :landed
  expect state_at_far_bank(river.mara.ramp_end) == :swept
}

test "a spent swimmer can't climb the ramp, but still washes up" {
  expect state_at_far_bank(river.mara.ramp_start, stamina: 0) == :swimming
  expect state_at_far_bank(river.mara.ramp_end, stamina: 0) == :swept
}

test "the current carries a swimmer and tires it" {
  expect swimmer(1000, 1000).moved(ahead, 70, true, river.mara)
    == swimmer(1070, 1100, stamina: 4945)
}

test "the bend washes up whoever gets that far" {
  carried = swimmer(river.length - 50, 1000).moved(ahead, 70, true, river.mara)
  expect carried.state == :swept and carried.place.y == river.width
}

test "an animal that doesn't dare can't be shoved in" {
  on_brink = Animal { ..swimmer(1000, -1), state: :waiting }
  expect on_brink.moved(ahead, 0, false, river.mara) == on_brink
  expect on_brink.moved(ahead, 0, true, river.mara).state == :swimming
}

test "only the old cow can turn back" {
  back = Stride { y: -100 }
  expect swimmer(1000, 0).moved(back, 0, true, river.mara).state == :swimming
  expect Animal { ..swimmer(1000, 0), kind: :old_cow }.moved(back, 0, true, river.mara).state
    == :waiting
}

test "fighting the current is more tiring than going with it" {
  upstream = swimmer(1000, 1000).moved(Stride { x: -100 }, 70, true, river.mara)
  downstream = swimmer(1000, 1000).moved(Stride { x: 100 }, 70, true, river.mara)
  expect upstream.stamina == downstream.stamina - 100
}

test "qualms fade only while an animal dares, and it stays out until they're gone" {
  doubter = Animal { ..swimmer(1000, -1), state: :waiting, qualms: 1 }
  expect doubter.moved(ahead, 0, false, river.mara) == doubter
  expect doubter.moved(ahead, 0, true, river.mara) == Animal { ..doubter, qualms: 0 }
}

test "one that washed up can't be jostled onto the ramp, nor one that landed off the cliff" {
  washed_up = Animal { ..swimmer(river.mara.ramp_end, river.width), state: :swept }
  expect washed_up.moved(Stride { x: -100, y: -100 }, 0, true, river.mara) == washed_up
  grazing = Animal { ..swimmer(1000, cliff_top), state: :landed }
  expect grazing.moved(Stride { y: -100 }, 0, true, river.mara) == grazing
}
