// A Session runs the view with no terminal.

type Player { app: App, session: ui.Session }

fn Player.new() -> Player {
  var player = Player { app: App.new(), session: ui.Session.new((80, 24)) }
  _ = player.screen()
  player
}

fn Player.screen(edit self) -> Text {
  @session.render((edit provider) => with ui.View = edit provider { show(edit @app) }).text()
}

fn Player.wait(edit self, ticks: Int) {
  for _ in 0..ticks {
    @session.advance(river.tick)
    _ = @screen()
  }
}

test "the screen shows the ramp in the cliff, and the keys" {
  var player = Player.new()
  expect player.screen().contains("##^^^^^^^^^^")
  expect player.screen().contains("quit")
}

test "the water moves" {
  var player = Player.new()
  before = player.screen()
  player.wait(10)
  expect player.screen() != before
}
