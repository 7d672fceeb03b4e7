// What a crossing came to, in words.
import ./animal { Animal, Kind, State }
import ./herd { Tally }
import ./river { River }

const calf_names: [Str; river.max_calves] = [
  "Amani", "Bahati", "Chui", "Dogo", "Enzi", "Furaha", "Gumba", "Hodari", "Imara", "Jua", "Kito",
  "Lulu", "Mvua", "Nuru", "Pendo", "Radi",
]

pub table Rating | stars: Str | verdict: Str {
  none_lost      | "★★★"      | "A living breakwater. Every calf is over."
  most_saved     | "★★☆"      | "The column held, and most of the calves are over."
  some_saved     | "★☆☆"      | "The shelter came and went. Some of the calves are over."
  few_saved      | "☆☆☆"      | "The river won."
  never_started  | "☆☆☆"      | "The calves never left the bank."
}

pub fn tally_of(animals: [Animal], kind: Kind) -> Tally {
  herd.tally(animals.filter(beast => beast.kind == kind))
}

pub fn rate(animals: [Animal]) -> Rating {
  calves = tally_of(animals, :calf)
  count = animals.count(beast => beast.kind == :calf)
  if calves.landed == count { return :none_lost }
  if calves.waiting == count { return :never_started }
  if calves.landed * 4 >= count * 3 { return :most_saved }
  if calves.landed * 3 >= count { :some_saved } else { :few_saved }
}

// Names the calves that are in `state`, and says how far below the ramp each one washed up.
pub fn calves_in(state: State, animals: [Animal], stream: River) -> List<Text> {
  var names = List<Text>()
  for number, calf in animals.filter(beast => beast.kind == :calf) {
    if calf.state != state { continue }
    name = calf_names[number]
    if calf.washed_up_at is some(x) {
      names.push("{name} {(x - stream.ramp_end) / 1000 + 1}m")
    } else {
      names.push(name)
    }
  }

  names
}
