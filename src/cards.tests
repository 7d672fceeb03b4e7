// The result card is read back from the screen, and set beside a herd with any mix of fates.
import ./river { Place }

type Fate = at_ramp | washed_up(meters: Meters) | left_behind
type Meters = Int where 1 <= it <= 32
type Calves = List<Fate> where 1 <= it.size <= river.max_calves

const names =
  "Amani Bahati Chui Dogo Enzi Furaha Gumba Hodari Imara Jua Kito Lulu Mvua Nuru Pendo Radi"

fn animal_with(kind: Kind, fate: Fate) -> Animal {
  beast = Animal { kind, threshold: 1, place: Place { x: 0, y: 0 }, stamina: 0 }
  match fate {
    :at_ramp => Animal { ..beast, state: :landed }
    :washed_up(meters) => Animal {
      ..beast,
      state: :swept,
      washed_up_at: river.mara.ramp_end + meters * 1000 - 1,
    }
    :left_behind => beast
  }
}

// Returns the words on the card in order, without its borders and rules.
fn words_on_card(animals: [Animal]) -> Text {
  var session = ui.Session.new((80, 24)), plain = ""
  frame = session.render((edit provider) => with ui.View = edit provider {
    ui.overlay(:center, () => result(animals, river.mara))
  })

  for char in frame.text().chars {
    plain.push_char(if char is '─'..='╿' { ' ' } else { char })
  }

  plain.words().list().join(" ")
}

fn row(title: Str, fates: [Fate]) -> Text {
  landed = fates.count(fate => fate is :at_ramp)
  swept = fates.count(fate => fate is :washed_up(_))
  "{title} {landed} {swept} {fates.size - landed - swept}"
}

fn expect_true_card(cow: Fate, adults: [Fate], calves: [Fate]) {
  animals = [animal_with(:old_cow, cow)]
    + adults.map(fate => animal_with(:adult, fate))
    + List.filled_by(calves.size, number => Animal { ..animal_with(:calf, calves[number]), number })
  var at_ramp = List<Text>(), washed_up = List<Text>(), left_behind = List<Text>()
  for number, fate in calves {
    name = names.words().list()[number]
    match fate {
      :at_ramp => at_ramp.push(name)
      :washed_up(meters) => washed_up.push("{name} {meters}m")
      :left_behind => left_behind.push(name)
    }
  }

  rating = outcome.rate(animals)
  var lines: List<Text> = [
    "{rating.stars} {rating.verdict}",
    "reached the ramp washed up farther down left on the bank",
    row("Old cow", [cow]),
    row("Adults", adults),
    row("Calves", calves),
  ]

  if not at_ramp.is_empty() { lines.push("At the ramp: {at_ramp.join(", ")}") }
  if not washed_up.is_empty() { lines.push("Washed up: {washed_up.join(", ")}") }
  if not left_behind.is_empty() { lines.push("Left behind: {left_behind.join(", ")}") }
  expect words_on_card(animals) == lines.join(" ")
}

test "the card counts every animal and names every calf, each under its own fate" (
  cow: Fate,
  adults: List<Fate>,
  calves: Calves,
) {
  expect_true_card(cow, adults, calves)
}

test "the fullest cards fit on the smallest screen" {
  fates = [Fate.at_ramp, :washed_up(32), :left_behind]
  fate = each(fates)
  adults = List.filled(200, fate)
  expect_true_card(:at_ramp, adults, List.filled(16, fate))
  expect_true_card(:washed_up(1), adults, List.filled_by(16, number => fates[number % 3]))
}
