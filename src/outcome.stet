// What a crossing or a migration came to, in words.
import ./animal { Animal, State }
import ./app { Mode }
import ./herd
import ./migration { Migration }
import ./river { Along }

type Stars = Int where 0 <= it <= 3

pub table Rating | stars: Stars | verdict: Str {
  none_lost      | 3            | "A living breakwater. Every calf is over."
  most_saved     | 2            | "The column held, and most of the calves are over."
  some_saved     | 1            | "The shelter came and went. Some of the calves are over."
  few_saved      | 0            | "The river won."
  never_started  | 0            | "The calves never left the bank."
}

pub fn rate(animals: [Animal]) -> Rating {
  // The verdict never says of every calf what isn't so of one.
  claim (result == :none_lost)
    == every beast in animals { beast.kind != :calf or beast.state == :landed }
  claim if result == :never_started {
    every beast in animals { beast.kind != :calf or beast.state == :waiting }
  }

  spec saved = herd.number_of(animals, :calf, :landed)
  spec born = animals.count(beast => beast.kind == :calf)
  claim (result is :none_lost | :most_saved) == (saved * 4 >= born * 3)
  claim (result is :few_saved | :never_started) == (saved * 3 < born)

  calves = herd.tally_of(animals, :calf)
  count = animals.count(beast => beast.kind == :calf)
  if calves.landed == count { return :none_lost }
  if calves.waiting == count { return :never_started }
  if calves.landed * 4 >= count * 3 { return :most_saved }
  if calves.landed * 3 >= count { :some_saved } else { :few_saved }
}

fn title(stars: Stars, verdict: Str) -> Text {
  "{"★".repeat(stars)}{"☆".repeat(3 - stars)} {verdict}"
}

pub fn crossing_title(animals: [Animal]) -> Text {
  rating = rate(animals)
  title(rating.stars, rating.verdict)
}

pub fn migration_title(journey: Migration) -> Text {
  proved require journey.has_ended()

  verdict = if journey.legs.size == river.route.size {
    "{those_at_ramp(journey.legs[journey.stage].animals)} came through."
  } else {
    "The migration ended at the {river.route[journey.stage].name}. No adult reached the ramp."
  }

  title(journey.stars(), verdict)
}

// What the player can do, once the crossing is over and has left the animals like this.
pub fn what_comes_next(mode: Mode, animals: [Animal]) -> Text {
  match mode {
    :practice(_) => "Press r to try this crossing again, or n for the next river."
    :migration(journey) if journey.has_ended() =>
      "Press r to start this herd again, or n for the next herd."
    :migration(journey) if journey.ends_with(animals) =>
      "Press r to try again, or n to end the migration."
    :migration(_) => "Press r to try again, or n to go on with {those_at_ramp(animals)}."
  }
}

// Names the calves that are in `state`. Given where the ramp ends, it also says how far below that
// each one washed up.
pub fn calves_in(state: State, animals: [Animal], ramp_end: Along? = none) -> List<Text> {
  proved require herd.has_names_for(animals)
  claim result.size == herd.number_of(animals, :calf, state)

  var names = List<Text>()
  calves = animals.filter(beast => beast.kind == :calf)
  for index, calf in calves {
    invariant names.size == calves[..index].count(beast => beast.state == state)

    if calf.state != state { continue }
    name = herd.calf_names[calf.number]
    if calf.washed_up_at is some(x) and ramp_end is some(end) {
      names.push("{name} {(x - end) / 1000 + 1}m")
    } else {
      names.push(name)
    }
  }

  names
}

fn those_at_ramp(animals: [Animal]) -> Text {
  head_count(herd.tally_of(animals, :adult).landed, herd.tally_of(animals, :calf).landed)
}

pub fn head_count(adults: Size, calves: Size) -> Text {
  "{adults.with_noun("adult", "adults")} and {calves.with_noun("calf", "calves")}"
}
