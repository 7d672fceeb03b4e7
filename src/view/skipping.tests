// Skipping to the result, with f.
import /src/app { App }
import /src/herd
import /src/player { Player, grumeti_moves, mara_moves, sand_moves }

// Whether the result gives these calves, and no others, as washed up.
fn Player.shows_washed_up(edit self, names: Str) -> Bool {
  (_, some(rest)) = @screen().cut_text("Washed up:") else return false
  rest.words().filter(word => herd.calf_names.has(word)).join(" ") == names
}

// Presses these keys together with f, and checks that all is then as it is for a player who leaves
// out the f and watches until the result comes up. Returns that player.
fn Player.skip_with(edit self, keys: Str) -> Player {
  var watcher = Player.at_start(app: @app)
  watcher.press(keys)
  while not watcher.shows("reached the ramp") { watcher.wait(1) }

  @press("{keys}f")
  expect @app == watcher.app and @screen() == watcher.screen()
  watcher
}

fn Player.ignores_f(edit self) -> Bool {
  app = @app
  screen = @screen()
  @press("f")
  @app == app and @screen() == screen
}

test "in practice, f skips the wait after the old cow has landed" {
  var player = Player.new(App.practice(2, 7))
  player.play(mara_moves.list() + [("w", 150)])
  expect player.app.crossing.cow().state == :swimming and not player.shows("Press f")
  player.wait(1)
  expect player.app.crossing.ticks == 353 and player.shows("1 waiting 95 swimming")
  expect player.app.crossing.cow().state == :landed
  expect player.advice() == "It's up to the herd now. Press f to skip to the result."

  _ = player.skip_with("")
  expect player.shows("Old cow 1 0 0 Adults 82 1 0 Calves 13 3 0")
  expect player.shows_washed_up("Kito Pendo Radi") and player.shows("Mara 2.54 m/s")
}

test "f carries her on as she's headed, and the next river is as it is after watching" {
  var player = Player.new(App.new(7))
  player.play(sand_moves)
  expect player.shows("71 waiting 29 swimming")
  var watcher = player.skip_with("w")
  expect player.shows("Old cow 1 0 0 Adults 86 1 0 Calves 10 2 0")
  expect player.shows_washed_up("Bahati Lulu") and player.shows("Sand River 2.00 m/s")
  expect player.shows("n to go on with 86 adults and 10 calves.")

  player.press("n")
  watcher.press("n")
  expect player.shows("Grumeti 1.95 m/s 99 waiting") and player.app == watcher.app
}

test "f has her hold her place in midstream until she's spent" {
  var player = Player.new(App.new(7))
  player.play([("a", 55), (" ", 100), ("w", 15), (" ", 30), ("w", 50)])
  _ = player.skip_with(" ")
  expect ["Old cow 0 1 0", "Adults 87 0 0", "Calves 9 3 0"].all(row => player.shows(row))
  expect player.shows_washed_up("Hodari Jua Lulu") and player.shows("Sand River 2.07 m/s")
  player.press("n")
  expect player.shows("Grumeti 1.95 m/s") and player.app.crossing.cow().stamina == 50_000
}

test "a try that's all skipped is counted, and f changes nothing on the last card" {
  var player = Player.new(App.new(7))
  for key in ["r", "n"] {
    expect player.app.crossing.ticks == 0
    _ = player.skip_with("w")
    expect player.shows("Sand River 1.88 m/s 0 waiting 0 swimming 0 landed 100 swept")
    player.press(key)
  }

  expect player.shows("Sand River Adults 0 87 0 Old cow washed up Calves 0 12 0 2 tries")
  expect player.ignores_f()
}

test "a migration that's skipped at every river ends as one that's watched" {
  set_time_limit(120s)
  var watcher = Player.at_grumeti()
  watcher.finish_from_grumeti()

  var player = Player.new(App.new(7))
  for moves in [sand_moves, grumeti_moves, mara_moves] {
    player.play(moves)
    player.press("wfn\r")
  }

  expect player.shows("came through.") and player.app == watcher.app
}

test "f does nothing while the help is open, and isn't saved for later" {
  var player = Player.new(App.new(7))
  player.play(sand_moves)
  player.press("wpf")
  expect player.shows("Press Enter to play.") and player.ignores_f()
  player.press("\r")
  expect player.shows("71 waiting 29 swimming") and not player.shows("Press Enter to play.")
}

test "f does nothing while the window is too small" {
  var player = Player.new()
  player.press("w")
  player.session.resize((79, 24))
  expect player.ignores_f()
}

test "f changes nothing on the result, or on the Grumeti's opening card" {
  var player = Player.new(App.new(7))
  player.play(sand_moves)
  player.press("wf")
  expect player.shows("reached the ramp") and player.ignores_f()
  player.press("n")
  expect player.shows("Born on the way:") and player.ignores_f()
}

test "f does nothing if she'd be left on the near bank, and the game goes on" {
  var player = Player.new(App.new(7))
  player.play(sand_moves[..each(0, 1, 4)])
  if player.app.crossing.cow().state == :swimming { player.press("s") }
  expect player.ignores_f()
  ticks = player.app.crossing.ticks
  player.wait(1)
  expect player.app.crossing.ticks == ticks + 1
}
