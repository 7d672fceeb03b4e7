// Whole crossings, led by a scripted player, to check that leading well is what pays.
import ./crossing { Crossing }
import ./helpers { Move, TicksUpTo60, press, wait }
import ./herd
import ./migration { Migration }
import ./outcome
import ./river { River }

// The defaults are a good way to lead.
data Plan {
  // How far upstream of the ramp she goes in.
  slant: Int = 22_000,
  gathering_ticks: Int = 150,
  waits_for_followers: Bool = true,
  // How long she stops for a third of the way over.
  hesitation_ticks: Int = 0,
}

fn is_alone(crossing: Crossing) -> Bool {
  cow = crossing.cow()
  not crossing.animals.any(
    beast => beast.kind == :adult
      and beast.state == :swimming
      and beast.place.is_within(4500, cow.place)
  )
}

fn lead(stream: River, seed: Int, plan: Plan) -> Crossing {
  lead_from(Crossing.new(stream, seed), plan)
}

fn lead_from(start: Crossing, plan: Plan) -> Crossing {
  var crossing = start, hesitation = plan.hesitation_ticks
  entry = start.stream.ramp_start + 2000 - plan.slant
  press(edit crossing, :left)
  while crossing.cow().place.x > entry { crossing.tick() }

  press(edit crossing, none, plan.gathering_ticks)
  while not crossing.is_over() {
    place = crossing.cow().place
    off_line = place.x - entry - plan.slant * place.y / river.width

    // She's stopped first, so that the arrows point her afresh.
    press(edit crossing, none)
    if place.y >= river.width / 3 and hesitation > 0 {
      hesitation -= 1
    } else if not (plan.waits_for_followers and 1500 < place.y < 20_000 and is_alone(crossing)) {
      press(edit crossing, :up)
      if place.y > 0 and off_line > 0 { press(edit crossing, :left) }
      if place.y > 0 and off_line < -1000 { press(edit crossing, :right) }
    }

    crossing.tick()
  }

  crossing
}

// The share of calves that reach the ramp, over three herds.
fn percent_saved(stream: River, plan: Plan) -> Int {
  landed = [1, 2, 3].sum(
    seed => lead(stream, seed, plan).animals
      .count(beast => beast.kind == :calf and beast.state == :landed)
  )
  100 * landed / (3 * stream.calves)
}

test "a dense, slanting column gets most calves over every river" {
  expect percent_saved(each(river.route), Plan {}) >= 80
}

fn calves_brought_through(seed: u32) -> Int {
  var journey = Migration.new(seed)
  while not journey.has_ended() { journey.accept(lead_from(journey.arrival, Plan {}).animals) }

  expect journey.legs.size == 3
  herd.tally_of(journey.legs[2].animals, :calf).landed
}

test "with no retries, a good leader brings two thirds of the calves through the migration" {
  expect [1, 2, 3].sum(seed => calves_brought_through(u32(seed))) >= 32
}

test "a column that goes straight across loses most calves" {
  expect percent_saved(river.mara, Plan { slant: 0 }) < 50
}

test "a thin column, from a herd that hadn't bunched, loses most calves" {
  expect percent_saved(river.mara, Plan { gathering_ticks: 0 }) < 50
}

test "a leader who leaves a gap behind her loses calves" {
  // On a straighter line the current holds her back, and no gap opens.
  expect percent_saved(river.mara, Plan { slant: 28_000 }) >= 80
  expect percent_saved(river.mara, Plan { slant: 28_000, waits_for_followers: false }) <= 50
}

test "a leader who hesitates loses calves" {
  expect percent_saved(river.mara, Plan { hesitation_ticks: 100 }) <= 60
}

test "calves with too few adults to shelter them are swept away" {
  expect percent_saved(River { ..river.mara, adults: 12 }, Plan {}) <= 20
}

test "the distances in the result stand, though those that washed up go on jostling" {
  var crossing = lead(river.mara, 2, Plan { slant: -10_000 })
  washed_up = outcome.calves_in(:swept, crossing.animals, crossing.stream.ramp_end)
  expect washed_up.size == river.mara.calves
  wait(edit crossing, 600)
  expect outcome.calves_in(:swept, crossing.animals, crossing.stream.ramp_end) == washed_up
}

test "however she's steered, the crossing ends once she goes over, and its result stands" (
  stage: river.Stage,
  seed: u32,
  moves: [Move<TicksUpTo60>; 10],
) {
  set_time_limit(120s)
  var crossing = Crossing.new(river.route[stage], seed)
  for move in moves { press(edit crossing, move.arrow, move.pause) }

  press(edit crossing, none)
  press(edit crossing, :up)
  deadline = crossing.ticks + 1500
  while not crossing.is_over() and crossing.ticks < deadline { crossing.tick() }

  expect crossing.is_over()
  tally = crossing.tally()
  wait(edit crossing, 30)
  expect crossing.tally() == tally
}

test "a column that crowds onto either end of the ramp goes up it, not up the cliff or the mud" {
  (stream, entry) = each((river.sand, 26_000), (river.mara, 24_000))
  var crossing = Crossing.new(stream, 1)
  press(edit crossing, :left)
  while crossing.cow().place.x > entry { crossing.tick() }

  press(edit crossing, none, 90)
  press(edit crossing, :up)
  while not crossing.is_over() {
    crossing.tick()
    for beast in crossing.animals {
      if beast.state == :landed and beast.place.y < river.width + 2000 {
        expect stream.ramp_start <= beast.place.x < stream.ramp_end
      }
    }
  }

  expect crossing.tally().landed > 0
}
