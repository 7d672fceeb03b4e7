import ./river { Place }

fn calf(state: State, x: river.Along = 0, number: Size = 0) -> Animal {
  place = Place { x, y: river.width }
  washed_up_at: river.Along? = if state is :swept { x } else { none }
  Animal { kind: :calf, number, threshold: 3, place, stamina: 0, state, washed_up_at }
}

fn rating(landed: Size, swept: Size, waiting: Size = 0) -> Rating {
  rate(
    List.filled(landed, calf(:landed))
      + List.filled(swept, calf(:swept))
      + List.filled(waiting, calf(:waiting))
  )
}

test "the rating goes by the share of calves that reached the ramp" {
  expect rating(12, 0) == :none_lost
  expect rating(11, 0, waiting: 1) == :most_saved and rating(9, 3) == :most_saved
  expect rating(8, 4) == :some_saved and rating(4, 8) == :some_saved
  expect rating(3, 9) == :few_saved and rating(0, 1, waiting: 11) == :few_saved
  expect rating(0, 0, waiting: 12) == :never_started
}

test "each calf keeps its name, and one that washed up has its distance" {
  adult = Animal { ..calf(:swept), kind: :adult }
  animals = [
    adult,
    calf(:landed),
    calf(:swept, river.mara.ramp_end + 11_500, 1),
    calf(:landed, number: 2),
  ]
  expect calves_in(:landed, animals, river.mara) == ["Amani", "Chui"]
  expect calves_in(:swept, animals, river.mara) == ["Bahati 12m"]
  expect calves_in(:waiting, animals, river.mara).is_empty()
}

test "a calf's name doesn't depend on which others are in the herd" {
  animals = [calf(:landed, number: 2), calf(:landed, number: 15)]
  expect calves_in(:landed, animals, river.mara) == ["Chui", "Radi"]
}

test "the stars are three for all, two for three quarters and one for a third" {
  expect rating(12, 0).stars == "★★★" and rating(9, 3).stars == "★★☆"
  expect rating(4, 8).stars == "★☆☆" and rating(3, 9).stars == "☆☆☆"
  expect rating(0, 0, waiting: 12).stars == "☆☆☆"
}
