// The cards are read back from the screen, and set beside a herd with any mix of fates.
import ./animal { State }
import ./helpers { past_sand_river, suppose }
import ./river { Place }

type Fate = at_ramp | washed_up(meters: Meters) | left_behind
type Meters = Int where 1 <= it <= 32
type Calves = List<Fate> where 1 <= it.size <= river.max_calves

const names =
  "Amani Bahati Chui Dogo Enzi Furaha Gumba Hodari Imara Jua Kito Lulu Mvua Nuru Pendo Radi"

const star_rows = ["☆☆☆", "★☆☆", "★★☆", "★★★"]

fn animal_with(kind: Kind, fate: Fate) -> Animal {
  beast = Animal { kind, threshold: 1, place: Place { x: 0, y: 0 }, stamina: 0 }
  match fate {
    :at_ramp => Animal { ..beast, state: :landed }
    :washed_up(meters) => Animal {
      ..beast,
      state: :swept,
      washed_up_at: river.mara.ramp_end + meters * 1000 - 1,
    }
    :left_behind => beast
  }
}

type Card = result(List<Animal>) | last_card(Migration)

fn screen_with(card: Card) -> Text {
  var session = ui.Session.new((80, 24))
  frame = session.render((edit provider) => with ui.View = edit provider {
    ui.overlay(:center, () => match card {
      :result(animals) => result(animals, river.mara)
      :last_card(journey) => last_card(journey)
    })
  })

  frame.text()
}

// Returns the words on the card in order, without its borders and rules.
fn words_on(card: Card) -> Text {
  var plain = ""
  for char in screen_with(card).chars {
    plain.push_char(if char is '─'..='╿' { ' ' } else { char })
  }

  plain.words().list().join(" ")
}

fn row(title: Str, fates: [Fate]) -> Text {
  landed = fates.count(fate => fate is :at_ramp)
  swept = fates.count(fate => fate is :washed_up(_))
  "{title} {landed} {swept} {fates.size - landed - swept}"
}

fn expect_true_card(cow: Fate, adults: [Fate], calves: [Fate]) {
  animals = [animal_with(:old_cow, cow)]
    + adults.map(fate => animal_with(:adult, fate))
    + List.filled_by(calves.size, number => Animal { ..animal_with(:calf, calves[number]), number })
  var at_ramp = List<Text>(), washed_up = List<Text>(), left_behind = List<Text>()
  for number, fate in calves {
    name = names.words().list()[number]
    match fate {
      :at_ramp => at_ramp.push(name)
      :washed_up(meters) => washed_up.push("{name} {meters}m")
      :left_behind => left_behind.push(name)
    }
  }

  rating = outcome.rate(animals)
  var lines: List<Text> = [
    "{star_rows[rating.stars]} {rating.verdict}",
    "reached the ramp washed up farther down left on the bank",
    row("Old cow", [cow]),
    row("Adults", adults),
    row("Calves", calves),
  ]

  if not at_ramp.is_empty() { lines.push("At the ramp: {at_ramp.join(", ")}") }
  if not washed_up.is_empty() { lines.push("Washed up: {washed_up.join(", ")}") }
  if not left_behind.is_empty() { lines.push("Left behind: {left_behind.join(", ")}") }
  expect words_on(:result(animals)) == lines.join(" ")
}

test "the card counts every animal and names every calf, each under its own fate" (
  cow: Fate,
  adults: List<Fate>,
  calves: Calves,
) {
  expect_true_card(cow, adults, calves)
}

test "the fullest cards fit on the smallest screen" {
  fates = [Fate.at_ramp, :washed_up(32), :left_behind]
  fate = each(fates)
  adults = List.filled(200, fate)
  expect_true_card(:at_ramp, adults, List.filled(16, fate))
  expect_true_card(:washed_up(1), adults, List.filled_by(16, number => fates[number % 3]))
}

test "the last card gives each river's fates, and says what became of each calf" {
  var journey = past_sand_river()
  suppose(edit journey, beast => match (beast.kind, beast.number) {
    (:adult, 80..=83) | (:calf, 12) => :swept
    (:adult, 84 | 85) | (:calf, 0) => :waiting
    else => :landed
  })

  expect journey.arrival.tally().waiting == 93
  var luckier = copy journey
  suppose(edit journey, beast => match (beast.kind, beast.number) {
    (:adult, 86) | (:calf, 14) => :swept
    else => :landed
  })

  expect words_on(:last_card(journey))
    == [
      "★☆☆ 79 adults and 11 calves came through.",
      "landed washed up left",
      "Sand River Adults 86 1 0 Old cow landed Calves 10 2 0 1 try",
      "Grumeti Adults 80 4 2 Old cow landed Calves 10 1 1 1 try",
      "Mara Adults 79 1 0 Old cow landed Calves 11 1 0 1 try",
      "At the Mara's ramp: Chui, Dogo, Enzi, Furaha, Gumba, Hodari, Imara, Jua, Kito, Nuru, Radi",
      "Washed up at the Sand River: Bahati, Lulu",
      "Washed up at the Grumeti: Mvua",
      "Left at the Grumeti: Amani",
      "Washed up at the Mara: Pendo",
    ].join(" ")

  suppose(edit luckier, beast => if beast.kind is :adult and beast.number == 86 {
    :swept
  } else {
    :landed
  })

  expect words_on(:last_card(luckier)).starts_with("★★☆ 79 adults and 12 calves came through.")
}

// What becomes of an animal in a migration that gets that far.
type Destiny = gets_through | washes_up(Stage) | stays_behind(Stage)

// Returns none if it had already dropped out.
fn Destiny.at(self, stage: Int) -> State? {
  match self {
    :washes_up(last) | :stays_behind(last) if last < stage => none
    :washes_up(last) if last == stage => :swept
    :stays_behind(last) if last == stage => :waiting
    else => :landed
  }
}

fn counts(destinies: [Destiny], stage: Int) -> Text {
  [State.landed, :swept, :waiting]
    .map(state => "{destinies.count(its => its.at(stage) == state)}")
    .join(" ")
}

// Works the card out from the destinies alone. The adults take turns at those in `kinds_of_adult`.
fn expect_true_last_card(cow_lands: [Bool; 3], kinds_of_adult: [Destiny], drawn: [Destiny]) {
  adults = List.filled_by(87, number => kinds_of_adult[number % kinds_of_adult.size])

  // A calf can't drop out before it's born.
  calves = List.filled_by(16, number => {
    birthplace = max(number - 10, 0) / 2
    if drawn[number].at(birthplace) is none { Destiny.gets_through } else { drawn[number] }
  })

  var journey = Migration.new(1)
  var rows = List<Text>()
  var dropped = List<Text>()
  var verdict = ""
  var safe = List<Text>()
  for stage, title in ["Sand River", "Grumeti", "Mara"] {
    suppose(edit journey, beast => match beast.kind {
      :old_cow => if cow_lands[stage] { :landed } else { :swept }
      :adult => adults[beast.number].at(stage) else panic("a lost adult came back")
      :calf => calves[beast.number].at(stage) else panic("a lost calf came back")
    })

    born = calves[..12 + 2 * stage]
    cow = if cow_lands[stage] { "landed" } else { "washed up" }
    rows.push(
      "{title} Adults {counts(adults, stage)} Old cow {cow} Calves {counts(born, stage)} 1 try"
    )
    dropped += roll("Washed up at the {title}", born, stage, :swept)
    dropped += roll("Left at the {title}", born, stage, :waiting)
    safe = roll("At the {title}'s ramp", born, stage, :landed)
    adults_over = adults.count(its => its.at(stage) == :landed)
    calves_over = born.count(its => its.at(stage) == :landed)
    if stage == 2 {
      stars = star_rows[[6, 12, 16].count(least => calves_over >= least)]
      verdict = "{stars} {outcome.head_count(adults_over, calves_over)} came through."
    } else if adults_over == 0 {
      verdict = "☆☆☆ The migration ended at the {title}. No adult reached the ramp."
      break
    }
  }

  expect words_on(:last_card(journey))
    == "{verdict} landed washed up left {(rows + safe + dropped).join(" ")}"
}

// The line that names the calves with this fate at this river, if there are any.
fn roll(title: Str, calves: [Destiny], stage: Int, state: State) -> List<Text> {
  var found = List<Text>()
  for number, calf in calves {
    if calf.at(stage) == state { found.push(names.words().list()[number]) }
  }

  if found.is_empty() { [] } else { ["{title}: {found.join(", ")}"] }
}

test "the last card counts every animal at each river, and names each calf that was born once" (
  cow_lands: [Bool; 3],
  adults: [Destiny; 2],
  calves: [Destiny; 16],
) {
  expect_true_last_card(cow_lands, adults, calves)
}

test "the last card's stars go by the calves at the Mara's ramp, even if no adult is with them" {
  saved = each(0..=16)
  calves =
    List.filled_by(16, number => if number < saved { Destiny.gets_through } else { :washes_up(2) })
  expect_true_last_card(
    [true; 3],
    [each(Destiny.gets_through, :washes_up(2), :washes_up(1))],
    calves,
  )
}

test "the tallest last cards fit on the smallest screen" {
  destinies: [Destiny; 7] = [
    :washes_up(0),
    :stays_behind(0),
    :washes_up(1),
    :stays_behind(1),
    :washes_up(2),
    :stays_behind(2),
    :gets_through,
  ]

  // Each has a line of its own, and all the other calves crowd onto one of those.
  var calves = [each(destinies); 16]
  for number, destiny in destinies { calves[9 + number] = destiny }

  expect_true_last_card([false; 3], destinies, calves)
}

// The other tests read a card's words, whatever spaces part them.
test "on both cards, each count lines up under its heading" {
  var journey = Migration.new(1)
  suppose(edit journey, beast => if beast.kind is :adult { :waiting } else { :swept })
  for row in [
    "          reached the ramp   washed up farther down   left on the bank",
    "Adults                   0                        0                 87",
    "Calves                   0                       12                  0",
  ] {
    expect screen_with(:result(journey.legs[0].animals)).contains("│ {row} ")
  }

  for row in [
    "                    landed  washed up  left",
    "Sand River  Adults       0          0    87    Old cow washed up",
    "            Calves       0         12     0    1 try",
  ] {
    expect screen_with(:last_card(journey)).contains("│ {row} ")
  }
}
