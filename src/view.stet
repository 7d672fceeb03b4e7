// What the screen shows, and what each key does.
import extra/term_ui as ui
import extra/tui { Key }
import ./app { App }
import ./cards
import ./crossing { Crossing }
import ./heading { Arrow }
import ./herd
import ./river
import ./scene

table keys_for(arrow: Arrow) -> [Key; 2] {
  :up    => [:up, :char('w')]
  :down  => [:down, :char('s')]
  :left  => [:left, :char('a')]
  :right => [:right, :char('d')]
}

// This runs again after every key or timer, so change the state only inside a handler, such as
// `if ui.is_pressed(…)` or `if ui.every(…)`.
pub fn show(edit app: App) {
  tally = herd.tally(app.crossing.animals)
  ui.label(
    "The Living Breakwater  {app.crossing.heading.symbol()}  waiting {tally.waiting}  swimming {tally.swimming}  landed {tally.landed}  swept {tally.swept}"
  )
  ui.canvas(height: :fixed(scene.rows), (edit frame) => scene.paint(edit frame, app.crossing))
  if app.crossing.is_over() { ui.overlay(:center, () => cards.result(app.crossing)) }
  play(edit app.crossing)
  if ui.is_pressed(:char('r')) { app.retry() }
  if ui.is_pressed(:char('n')) { app.move_on() }
  if ui.is_pressed(:char('q')) { ui.quit() }
  ui.label("arrows steer  space hold  r retry  n next river  q quit")
}

fn play(edit crossing: Crossing) {
  for arrow in Arrow.all {
    for key in keys_for(arrow) {
      if ui.is_pressed(key) { crossing.steer(arrow) }
    }
  }

  if ui.is_pressed(:char(' ')) { crossing.hold() }
  if ui.every("tick", river.tick) { crossing.tick() }
}
