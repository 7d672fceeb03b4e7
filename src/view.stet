// What the screen shows, and what each key does.
import extra/term_ui as ui
import extra/tui { Key, Style }
import ./animal { Kind }
import ./app { App }
import ./cards
import ./crossing { Crossing }
import ./heading { Arrow }
import ./outcome
import ./river
import ./scene

table keys_for(arrow: Arrow) -> [Key; 2] {
  :up    => [:up, :char('w')]
  :down  => [:down, :char('s')]
  :left  => [:left, :char('a')]
  :right => [:right, :char('d')]
}

// A letter counts whether it's small or a capital, so that Caps Lock makes no difference.
fn is_pressed(key: Key) -> Bool {
  ui.is_pressed(key) or (key is :char(letter) and ui.is_pressed(:char(letter.upper_ascii())))
}

// The scene has a line of status above it, and lines of advice and keys below.
const screen_rows = scene.rows + 3
const gauge_cells = 8

// This runs again after every key or timer, so change the state only inside a handler, such as
// `if is_pressed(…)` or `if ui.every(…)`.
pub fn show(edit app: App) {
  if is_pressed(:char('q')) { ui.quit() }
  ui.with_size((columns, rows) => {
    if columns < scene.columns or rows < screen_rows {
      ui.text(
        "Paused. The Living Breakwater needs a window of {scene.columns} by {screen_rows}. Press q to quit."
      )
      return
    }

    margins = ((columns - scene.columns) / 2, (rows - screen_rows) / 2)
    ui.column(padding: margins, () => draw(app))
    read_keys(edit app)
  })
}

fn draw(app: App) {
  status_line(app.crossing)
  ui.canvas(
    width: :fixed(scene.columns),
    height: :fixed(scene.rows),
    (edit frame) => scene.paint(edit frame, app.crossing),
  )
  advice_line(app)
  keys_line(app)
  match app.screen() {
    :help => ui.overlay(:center, () => cards.help(is_migration: app.mode is :migration(_)))
    :opening_card(journey) => ui.overlay(:center, () => cards.opening_card(journey))
    :river => {}
    :result => ui.overlay(:center, () => cards.result(app.crossing.animals, app.crossing.stream))
    :last_card(journey) => ui.overlay(:center, () => cards.last_card(journey))
  }
}

fn status_line(crossing: Crossing) {
  tally = crossing.tally()
  meters_a_second = F64(crossing.stream.midstream_current) / 1000.0 / river.tick.float_seconds()
  full_cells = (crossing.cow().stamina * gauge_cells).ceil_div(Kind.old_cow.stamina)
  gauge = "█".repeat(full_cells) + "░".repeat(gauge_cells - full_cells)
  ui.row(width: :fixed(scene.columns), () => {
    ui.label("{crossing.stream.name} {meters_a_second.to_fixed(2)} m/s", style: Style {
      color: :cyan,
      bold: true,
    })

    ui.spacer()
    ui.label("{tally.waiting} waiting  {tally.swimming} swimming  {tally.landed} landed  ")
    ui.label(
      "{tally.swept} swept",
      style: if tally.swept > 0 { scene.swept_style } else { Style {} },
    )
    ui.spacer()
    ui.label("@ {crossing.heading.symbol()} {gauge}", style: Style { bold: true })
  })
}

fn advice_line(app: App) {
  match app.advice {
    some(tip) if tip.is_urgent => ui.label(tip.words, style: Style { color: :yellow, bold: true })
    some(tip) => ui.label(tip.words)
    none => ui.label(outcome.what_comes_next(app.mode, app.crossing.animals))
  }
}

// With the longest herd number, this just fits.
fn keys_line(app: App) {
  rest: Text = match app.mode {
    :migration(journey) => "q quit  river {journey.stage + 1} of {river.route.size}"
    :practice(_) => "n next river  q quit"
  }

  ui.label("arrows steer  space hold  p help  r retry  {rest}  herd {app.seed}", style: Style {
    dim: true,
  })
}

// `app.works_on` says which of these work on which screen.
fn read_keys(edit app: App) {
  if is_pressed(:char('r')) { app.retry() }
  if is_pressed(:char('n')) { app.move_on() }
  if is_pressed(:char('f')) { app.skip() }
  if app.allows(:play) { play(edit app) }
  if app.allows(:close_card) and (is_pressed(:enter) or is_pressed(:char(' '))) { app.close_card() }
  if is_pressed(:char('p')) or is_pressed(:char('?')) { app.toggle_help() }
}

fn play(edit app: App) {
  for arrow in Arrow.all {
    for key in keys_for(arrow) {
      if is_pressed(key) { app.steer(arrow) }
    }
  }

  if is_pressed(:char(' ')) { app.hold() }
  if ui.every("tick", river.tick) { app.tick() }
}
