import ./animal { Kind, State }
import ./helpers { past_sand_river, played, press, suppose }
import ./herd { Tally }

fn name_of(beast: Animal) -> Str {
  if beast.kind is :calf { herd.calf_names[beast.number] } else { "" }
}

fn calves(animals: [Animal], state: State) -> Text {
  animals
    .filter(beast => beast.kind == :calf and beast.state == state)
    .map(calf => "{name_of(calf)}")
    .join(" ")
}

fn adults(animals: [Animal]) -> List<Animal> { animals.filter(beast => beast.kind == :adult) }

test "a migration starts at the Sand River with the same herd as practice does" (seed: u32) {
  expect Migration.new(seed).arrival == Crossing.new(river.sand, seed)
}

test "those that washed up drop out, and two calves are born on the way to the Grumeti" {
  journey = past_sand_river()
  sand = journey.legs[0].animals
  expect herd.tally_of(sand, :adult) == Tally { waiting: 0, swimming: 0, landed: 86, swept: 1 }
  expect calves(sand, :swept) == "Bahati Lulu" and sand[0].state == :landed

  expect journey.arrival.stream == river.River { ..river.grumeti, adults: 86, calves: 12 }
  expect journey.arrival.tally().waiting == 99
  expect calves(journey.arrival.animals, :waiting)
    == "Amani Chui Dogo Enzi Furaha Gumba Hodari Imara Jua Kito Mvua Nuru"
}

test "when four of the boldest are lost, the next four step up" {
  journey = past_sand_river(walk: 30)
  sand = journey.legs[0].animals
  expect herd.tally_of(sand, :calf).landed == 12
  expect adults(sand)
      .filter(beast => not beast.goes_on())
      .map(beast => (beast.threshold, beast.state))
    == [(1, :swept), (1, :swept), (1, :swept), (1, :swept), (12, :waiting)]

  expect journey.arrival.tally().waiting == 97
  arrived = adults(journey.arrival.animals)
  boldest = arrived.filter(beast => beast.threshold == 1).map(beast => adults(sand)[beast.number])
  expect boldest.map(beast => beast.threshold) == [1, 1, 2, 2, 2, 2]
  expect boldest[2..].map(beast => beast.number) == [6, 7, 8, 9]
  for threshold in 1..=14 {
    expect arrived.count(beast => beast.threshold == threshold)
      == if threshold < 14 { 6 } else { 4 }
  }
}

test "the old cow goes on even if she washed up" {
  journey = past_sand_river(walk: 25, bunch: 30, hold: 30)
  sand = journey.legs[0].animals
  expect sand[0].state == :swept and calves(sand, :swept) == "Amani Chui Dogo Jua Kito"
  expect journey.arrival.tally().waiting == 97
  expect journey.arrival.stream.adults == 87 and journey.arrival.stream.calves == 9
  expect journey.arrival.cow().stamina == (sand[0].stamina + Kind.old_cow.stamina) / 2
}

test "it ends at a river where no adult reached the ramp, whoever else did" {
  var journey = Migration.new(7)
  if each(false, true) {
    journey.accept(played(journey, []))
    expect journey.legs[0].animals.all(beast => beast.state == :swept)
  } else {
    suppose(edit journey, beast => if beast.kind is :adult { :waiting } else { :landed })
  }

  expect journey.has_ended() and journey.stage == 0 and journey.arrival == Migration.new(7).arrival
}

test "one adult is enough to go on with, and is then among the boldest" {
  var journey = Migration.new(7)
  suppose(edit journey, beast => if beast.number == 86 { :landed } else { :swept })
  expect not journey.has_ended() and journey.arrival.animals.size == 4
  expect adults(journey.arrival.animals).map(beast => (beast.number, beast.threshold)) == [(86, 1)]
}

test "a whole herd keeps its calves' thresholds and everyone's strength, and ends after the Mara" (
  seed: u32,
) {
  var journey = Migration.new(seed)
  for stream in [river.grumeti, river.mara] {
    before = copy journey.arrival.animals
    journey.accept(before.map(beast => Animal { ..beast, state: :landed, stamina: 1 }))
    expect not journey.has_ended()
    expect journey.arrival.stream == river.River { ..stream, adults: 87 }
    for index in 1..before.size {
      beast = journey.arrival.animals[index]
      expect beast == Animal { ..before[index], place: beast.place, qualms: beast.qualms }
    }
  }

  suppose(edit journey, _ => :landed)
  expect journey.has_ended() and journey.legs.size == 3
}

test "the herd number decides how the herd is scattered, which differs at each river" {
  var places = Set<List<Int>>()
  for seed in [1, 1, 2] {
    var journey = Migration.new(u32(seed))
    for _ in river.route {
      _ = places.add(journey.arrival.animals[..10].map(beast => Int(beast.place.x)))
      suppose(edit journey, _ => :landed)
    }
  }

  expect places.size == 6
}

test "each river counts its own tries, apart from those in which no time passed" {
  var journey = Migration.new(7)
  for retries in [2, 0, 1] {
    var attempt = copy journey.arrival
    press(edit attempt, :up)
    journey.abandon(attempt)
    attempt.tick()
    for _ in 0..retries { journey.abandon(attempt) }

    suppose(edit journey, _ => :landed)
  }

  expect journey.legs.map(leg => leg.tries) == [3, 1, 2]
}
