// What the screen shows, and what each key does.
import extra/term_ui as ui
import ./app { App }
import ./river
import ./scene

// This runs again after every key or timer, so change the state only inside a handler, such as
// `if ui.is_pressed(…)` or `if ui.every(…)`.
pub fn show(edit app: App) {
  ui.label("The Living Breakwater")
  ui.canvas(
    height: :fixed(scene.rows),
    (edit frame) => scene.paint(edit frame, river.mara, app.ticks),
  )
  if ui.every("tick", river.tick) { app.tick() }
  if ui.is_pressed(:char('q'), help: "quit") { ui.quit() }
  ui.key_help()
}
