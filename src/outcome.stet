// What a crossing came to, in words.
import ./animal { Animal, Kind, State }
import ./herd { Tally }
import ./river { River }

pub table Rating | stars: Str | verdict: Str {
  none_lost      | "★★★"      | "A living breakwater. Every calf is over."
  most_saved     | "★★☆"      | "The column held, and most of the calves are over."
  some_saved     | "★☆☆"      | "The shelter came and went. Some of the calves are over."
  few_saved      | "☆☆☆"      | "The river won."
  never_started  | "☆☆☆"      | "The calves never left the bank."
}

pub fn rate(animals: [Animal]) -> Rating {
  // The verdict never says of every calf what isn't so of one.
  claim (result == :none_lost)
    == every beast in animals { beast.kind != :calf or beast.state == :landed }
  claim if result == :never_started {
    every beast in animals { beast.kind != :calf or beast.state == :waiting }
  }

  spec saved = herd.number_of(animals, :calf, :landed)
  spec born = animals.count(beast => beast.kind == :calf)
  claim (result is :none_lost | :most_saved) == (saved * 4 >= born * 3)
  claim (result is :few_saved | :never_started) == (saved * 3 < born)

  calves = herd.tally_of(animals, :calf)
  count = animals.count(beast => beast.kind == :calf)
  if calves.landed == count { return :none_lost }
  if calves.waiting == count { return :never_started }
  if calves.landed * 4 >= count * 3 { return :most_saved }
  if calves.landed * 3 >= count { :some_saved } else { :few_saved }
}

// Names the calves that are in `state`, and says how far below the ramp each one washed up.
pub fn calves_in(state: State, animals: [Animal], stream: River) -> List<Text> {
  proved require herd.has_names_for(animals)
  claim result.size == herd.number_of(animals, :calf, state)

  var names = List<Text>()
  calves = animals.filter(beast => beast.kind == :calf)
  for index, calf in calves {
    invariant names.size == calves[..index].count(beast => beast.state == state)

    if calf.state != state { continue }
    name = herd.calf_names[calf.number]
    if calf.washed_up_at is some(x) {
      names.push("{name} {(x - stream.ramp_end) / 1000 + 1}m")
    } else {
      names.push(name)
    }
  }

  names
}

pub fn head_count(adults: Size, calves: Size) -> Text {
  "{adults.with_noun("adult", "adults")} and {calves.with_noun("calf", "calves")}"
}
