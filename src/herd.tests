fn adult(x: river.Along, y: river.Across, state: State, threshold: Size = 2) -> Animal {
  Animal { kind: :adult, threshold, place: Place { x, y }, stamina: 1000, state }
}

test "an animal dares when exactly its threshold of neighbors have gone" {
  watcher = adult(20_000, -1000, :waiting)
  first = adult(20_000, 1000, :swimming)
  expect not dares(watcher, [watcher, first], river.mara)
  expect dares(watcher, [watcher, first, adult(21_000, 1000, :swimming)], river.mara)
}

test "neighbors that are still waiting, or are out of sight, don't count" {
  edge = river.mara.sight - 1000
  others = [adult(0, -1000, :waiting), adult(0, edge, :swimming), adult(0, edge + 1, :swimming)]
  expect gone_in_sight(others, Place { x: 0, y: -1000 }, river.mara) == 1
}

test "a new herd is all waiting, and only the old cow would go alone" (seed: Int) {
  animals = gather(river.mara, seed)
  size = 1 + river.mara.adults + river.mara.calves
  expect tally(animals) == Tally { waiting: size, swimming: 0, landed: 0, swept: 0 }
  expect animals.filter(beast => dares(beast, animals, river.mara)) == [animals[0]]
  expect animals[0].kind == :old_cow
  expect animals.count(beast => beast.threshold == 1) == adults_per_threshold
}

test "a seed decides the herd" {
  expect gather(river.mara, 1) == gather(river.mara, 1)
  expect gather(river.mara, 1) != gather(river.mara, 2)
}

test "each animal watches a while before it goes, and the timid longest" (seed: Int) {
  followers = gather(river.mara, seed).filter(beast => beast.kind != :old_cow)
  expect followers.all(beast => beast.qualms > 0)

  // Qualms are drawn at random, so only the two ends of the herd are sure to be in order.
  boldest = followers.filter(beast => beast.threshold == 1)
  most_timid = followers.filter(beast => beast.threshold >= 8)
  expect not most_timid.is_empty()
  expect boldest.all(bold => most_timid.all(timid => bold.qualms <= timid.qualms))
}

fn regathered(survivors: [Animal], newborn: [Size] = [], seed: Int = 1) -> List<Animal> {
  var rng = random.new(seed)
  regather(survivors, newborn, edit rng)
}

test "the old cow gets back half of what she lacks, rounded down" {
  (had, has) = each((40_000, 70_000), (0, 50_000), (99_999, 99_999), (1, 50_000), (99_998, 99_999))
  state = each(State.landed, State.swept)
  cow = Animal { ..old_cow(had), place: Place { x: 60_000, y: river.width }, state, plunge: 2 }
  expect regathered([cow]) == [old_cow(has)]
}

type FewThresholds = Int where 1 <= it <= 4

test "the adults step up by their last threshold, with ties in herd order, whatever that order" (
  thresholds: [FewThresholds; 20],
) {
  calf = Animal { ..adult(0, 0, :landed, 2), kind: :calf }
  adults = List.filled_by(20, n => Animal { ..adult(0, 0, :landed, thresholds[n]), number: n })
  animals = regathered([old_cow(0), calf] + adults)
  for rank, beast in adults.sorted_by(other => other.threshold) {
    expect animals[2 + beast.number].threshold == 1 + rank / 6
  }
}

test "survivors arrive rested and scattered, and watch for as long as their thresholds say" (
  seed: Int,
) {
  set_out = gather(river.sand, seed).filter(beast => beast.kind == :old_cow or beast.number % 3 > 0)
  survivors = set_out.map(beast => Animal {
    ..beast,
    place: Place { x: 45_000, y: river.width },
    state: :landed,
    stamina: 5,
    qualms: 0,
    resolve: 0,
    plunge: 3,
  })

  animals = regathered(survivors, seed: seed)
  expect animals.size == set_out.size and Set.of(animals.map(beast => beast.place.x)).size > 50
  for index in 1..animals.size {
    (was, beast) = (set_out[index], animals[index])
    expect beast
      == Animal { ..was, place: beast.place, qualms: beast.qualms, threshold: beast.threshold }
    expect beast.kind == :adult or beast.threshold == was.threshold
    expect 40_000 <= beast.place.x <= 78_000 and -9500 <= beast.place.y <= -2000
    expect 2 * beast.threshold < beast.qualms <= 7 * beast.threshold + 10
  }
}

test "the newborn come last, and are drawn as any calf is" (seed: Int) {
  animals = regathered([old_cow(0)], [12, 13], seed)
  expect animals[1..].map(beast => (beast.kind, beast.number)) == [(:calf, 12), (:calf, 13)]
  for calf in animals[1..] {
    expect 2 <= calf.threshold <= 5 and 20_400 <= calf.stamina <= 27_600
    expect calf.state == :waiting and calf.full_stamina == calf.stamina
  }
}
