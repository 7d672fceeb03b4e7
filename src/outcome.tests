import ./river { Place }

fn calf(state: State, x: river.Along = 0, number: Size = 0) -> Animal {
  place = Place { x, y: river.width }
  washed_up_at: river.Along? = if state is :swept { x } else { none }
  Animal { kind: :calf, number, threshold: 3, place, stamina: 0, state, washed_up_at }
}

fn calves_with(landed: Size, swept: Size, waiting: Size) -> List<Animal> {
  List.filled(landed, calf(:landed))
    + List.filled(swept, calf(:swept))
    + List.filled(waiting, calf(:waiting))
}

fn rating(landed: Size, swept: Size, waiting: Size = 0) -> Rating {
  rate(calves_with(landed, swept, waiting))
}

test "the rating goes by the share of calves that reached the ramp" {
  expect rating(12, 0) == :none_lost
  expect rating(11, 0, waiting: 1) == :most_saved and rating(9, 3) == :most_saved
  expect rating(8, 4) == :some_saved and rating(4, 8) == :some_saved
  expect rating(3, 9) == :few_saved and rating(0, 1, waiting: 11) == :few_saved
  expect rating(0, 0, waiting: 12) == :never_started
}

test "each calf keeps its name, and one that washed up has its distance" {
  adult = Animal { ..calf(:swept), kind: :adult }
  animals = [
    adult,
    calf(:landed),
    calf(:swept, river.mara.ramp_end + 11_500, 1),
    calf(:landed, number: 2),
  ]
  expect calves_in(:landed, animals, river.mara.ramp_end) == ["Amani", "Chui"]
  expect calves_in(:swept, animals, river.mara.ramp_end) == ["Bahati 12m"]
  expect calves_in(:swept, animals) == ["Bahati"]
  expect calves_in(:waiting, animals, river.mara.ramp_end).is_empty()
}

test "a calf's name doesn't depend on which others are in the herd" {
  animals = [calf(:landed, number: 2), calf(:landed, number: 15)]
  expect calves_in(:landed, animals, river.mara.ramp_end) == ["Chui", "Radi"]
}

test "the stars are three for all, two for three quarters and one for a third" {
  (landed, swept, waiting, stars) =
    each((12, 0, 0, "★★★"), (9, 3, 0, "★★☆"), (4, 8, 0, "★☆☆"), (3, 9, 0, "☆☆☆"), (0, 0, 12, "☆☆☆"))
  expect crossing_title(calves_with(landed, swept, waiting)).starts_with("{stars} ")
}

test "after a crossing, the line counts those that would go on, or says that it's the end" {
  (adults, calves, words) = each(
    (87, 12, "go on with 87 adults and 12 calves"),
    (1, 1, "go on with 1 adult and 1 calf"),
    (2, 0, "go on with 2 adults and 0 calves"),
    (0, 12, "end the migration"),
  )
  journey = Migration.new(1)
  animals = journey.arrival.animals.map(beast => {
    is_over = beast.number < if beast.kind is :calf { calves } else { adults }
    Animal { ..beast, state: if is_over { :landed } else { :waiting } }
  })

  expect what_comes_next(:migration(journey), animals) == "Press r to try again, or n to {words}."
}

test "in practice, the line offers the next river, and fits" {
  words = what_comes_next(:practice(0), [])
  expect words == "Press r to try this crossing again, or n for the next river."
  expect words.char_count() <= 80
}
