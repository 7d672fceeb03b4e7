fn adult(x: river.Along, y: river.Across, state: State, threshold: Size = 2) -> Animal {
  Animal { kind: :adult, threshold, place: Place { x, y }, stamina: 1000, state }
}

test "an animal dares when exactly its threshold of neighbors have gone" {
  watcher = adult(20_000, -1000, :waiting)
  first = adult(20_000, 1000, :swimming)
  expect not dares(watcher, [watcher, first], river.mara)
  expect dares(watcher, [watcher, first, adult(21_000, 1000, :swimming)], river.mara)
}

test "neighbors that are still waiting, or are out of sight, don't count" {
  edge = river.mara.sight - 1000
  others = [adult(0, -1000, :waiting), adult(0, edge, :swimming), adult(0, edge + 1, :swimming)]
  expect gone_in_sight(others, Place { x: 0, y: -1000 }, river.mara) == 1
}

test "a new herd is all waiting, and only the old cow would go alone" (seed: Int) {
  animals = gather(river.mara, seed)
  size = 1 + river.mara.adults + river.mara.calves
  expect tally(animals) == Tally { waiting: size, swimming: 0, landed: 0, swept: 0 }
  expect animals.filter(beast => dares(beast, animals, river.mara)) == [animals[0]]
  expect animals[0].kind == :old_cow
  expect animals.count(beast => beast.threshold == 1) == adults_per_threshold
}

test "a seed decides the herd" {
  expect gather(river.mara, 1) == gather(river.mara, 1)
  expect gather(river.mara, 1) != gather(river.mara, 2)
}

test "each animal watches a while before it goes, and the timid longest" (seed: Int) {
  followers = gather(river.mara, seed).filter(beast => beast.kind != :old_cow)
  expect followers.all(beast => beast.qualms > 0)

  // Qualms are drawn at random, so only the two ends of the herd are sure to be in order.
  boldest = followers.filter(beast => beast.threshold == 1)
  most_timid = followers.filter(beast => beast.threshold >= 8)
  expect not most_timid.is_empty()
  expect boldest.all(bold => most_timid.all(timid => bold.qualms <= timid.qualms))
}
