// The panels that are laid over the river.
import extra/term_ui as ui
import extra/tui { Run, Style }
import ./animal { Animal, Kind }
import ./herd { Tally }
import ./migration { Leg, Migration }
import ./outcome
import ./river { River, Stage }
import ./scene

const card_width = 76

table kind_title(kind: Kind) -> Str {
  :old_cow => "Old cow"
  :adult   => "Adults"
  :calf    => "Calves"
}

fn table_row(title: Str, landed: Str, swept: Str, waiting: Str) -> Text {
  "{title.pad_end(8)}{landed.pad_start(18)}{swept.pad_start(25)}{waiting.pad_start(19)}"
}

fn roll_call(names: [Text], title: Str, style: Style) {
  if names.is_empty() { return }
  ui.styled_text([Run { text: "{title}: ", style }, Run { text: names.join(", ") }])
}

pub fn result(animals: [Animal], stream: River) {
  proved require herd.has_names_for(animals)

  ui.panel(outcome.crossing_title(animals), width: :fixed(card_width), padding: (1, 0), () => {
    ui.label(
      table_row("", "reached the ramp", "washed up farther down", "left on the bank"),
      style: Style { dim: true },
    )
    for kind in Kind.all {
      tally = herd.tally_of(animals, kind)
      ui.label(table_row(kind_title(kind), "{tally.landed}", "{tally.swept}", "{tally.waiting}"))
    }

    ui.separator()
    roll_call(outcome.calves_in(:landed, animals), "At the ramp", scene.calf_style)
    roll_call(outcome.calves_in(:swept, animals, stream.ramp_end), "Washed up", scene.swept_style)
    roll_call(outcome.calves_in(:waiting, animals), "Left behind", Style { bold: true })
  })
}

table what_is_hard(stage: Stage) -> Str {
  0 => ""  // The Sand River has no card.
  1 => "Dust makes for short sight here. Stay close, or they won't follow."
  2 => "The water is fast here. The calves need a dense column to shelter them."
}

pub fn opening_card(journey: Migration) {
  stream = journey.arrival.stream
  newborn = migration.newborn_at(journey.stage).map(number => herd.calf_names[number])
  title = "The {stream.name}, river {journey.stage + 1} of {river.route.size}"
  ui.panel(title, width: :fixed(card_width), padding: (1, 0), () => {
    ui.text("The old cow arrives with {outcome.head_count(stream.adults, stream.calves)}.")
    ui.styled_text([
      Run { text: "Born on the way: ", style: scene.calf_style },
      Run { text: newborn.join(" and ") },
    ])
    ui.text(what_is_hard(journey.stage))
    ui.separator()
    ui.label("Press Enter or Space to begin.", style: Style { bold: true }, align: :center)
  })
}

fn leg_row(title: Str, kind: Str, landed: Str, swept: Str, waiting: Str, note: Str) -> Text {
  counts = "{landed.pad_start(8)}{swept.pad_start(11)}{waiting.pad_start(6)}"
  "{title.pad_end(12)}{kind.pad_end(6)}{counts}    {note}"
}

fn leg_rows(leg: Leg, stream: River) {
  cow_landed = herd.tally_of(leg.animals, :old_cow).landed > 0
  rows: [(Str, Kind, Str); 2] = [
    (stream.name, :adult, if cow_landed { "Old cow landed" } else { "Old cow washed up" }),
    ("", :calf, leg.tries.with_noun("try", "tries")),
  ]

  for (title, kind, note) in rows {
    Tally { landed, swept, waiting, .. } = herd.tally_of(leg.animals, kind)
    ui.label(leg_row(title, kind_title(kind), "{landed}", "{swept}", "{waiting}", note))
  }
}

fn name_the_lost(leg: Leg, stream: River) {
  proved require herd.has_names_for(leg.animals)

  swept = outcome.calves_in(:swept, leg.animals)
  waiting = outcome.calves_in(:waiting, leg.animals)
  roll_call(swept, "Washed up at the {stream.name}", scene.swept_style)
  roll_call(waiting, "Left at the {stream.name}", Style { bold: true })
}

pub fn last_card(journey: Migration) {
  proved require journey.has_ended()

  title = outcome.migration_title(journey)
  at_ramp = outcome.calves_in(:landed, journey.legs[journey.stage].animals)
  ui.panel(title, width: :fixed(card_width), padding: (1, 0), () => {
    ui.label(leg_row("", "", "landed", "washed up", "left", ""), style: Style { dim: true })
    for stage, leg in journey.legs { leg_rows(leg, river.route[stage]) }

    ui.separator()
    roll_call(at_ramp, "At the {river.route[journey.stage].name}'s ramp", scene.calf_style)
    for stage, leg in journey.legs { name_the_lost(leg, river.route[stage]) }
  })
}

fn legend(glyph: Str, style: Style, meaning: Str) {
  ui.styled_text([Run { text: glyph.pad_end(5), style }, Run { text: meaning }])
}

pub fn help(is_migration: Bool) {
  bold = Style { bold: true }
  ui.panel("The Living Breakwater", width: :fixed(card_width), padding: (1, 0), () => {
    ui.text(
      "Lead the herd to the ramp (^). Calves can't cross open water, but they can cross behind a dense, slanting column of adults."
    )
    if is_migration {
      ui.separator()
      ui.text(
        "One herd makes the whole migration, over three rivers. Only you and those that reach the ramp go on, and calves are born on the way. After a result, n goes on and r tries again. The stars at the end go by the calves at the Mara's ramp. To practice, start the game with --river."
      )
    }

    ui.separator()
    legend("@", bold, "You. Arrows swing her, space holds her. The bar is her strength.")
    legend("M m", bold, "Adults, bold and timid. Each goes in when it sees enough others go.")
    legend("o", scene.calf_style, "Calves. They turn red when they're spent, and miss the ramp.")
    legend("...", Style { color: :cyan }, "Slack water, just downstream of the swimmers.")
    legend("?", bold, "A swimmer with nobody to follow. It hesitates, and drifts.")
    ui.separator()
    ui.text("Once she's on her way over, you can press f to skip to the result.")
    ui.label("Press Enter to play.", style: bold, align: :center)
  })
}
