// Steering, and capital letters.
import /src/app { App }
import /src/player { Player, mara_moves, sand_moves }
import /src/scene

// Returns the old cow's column and row on the screen.
fn Player.cow_cell(edit self) -> (Int, Int) {
  for row, line in @screen().lines() {
    if line.find('@') is some(column) and 1 <= row <= scene.rows { return (column, row) }
  }

  panic("the old cow isn't on the screen")
}

// A game at each kind of screen: the help, a crossing, its result, a river's card and the last
// card.
fn every_screen() -> List<App> {
  var player = Player.new(App.new(7))
  player.play(sand_moves)
  var apps: List<App> = [App.new(7), App.practice(1, 7), player.app]
  for keys in ["wf", "n", "\rwfn"] {
    player.press(keys)
    apps.push(player.app)
  }

  expect player.shows("The migration ended")
  apps
}

test "the arrows or the letters steer the old cow, and space stops her" {
  var player = Player.new()
  (column, row) = player.cow_cell()
  player.press(each("\x1b[D", "a"))
  player.wait(10)
  expect player.cow_cell() == (column - 6, row)
  player.press(" ")
  player.wait(10)
  expect player.cow_cell() == (column - 6, row)
  player.press(each("\x1b[A", "w"))
  player.wait(4)
  expect player.cow_cell() == (column - 6, row - 1)
}

test "each steering key points her its way, and the status line shows it" {
  (keys, symbol) = each(
    (["\x1b[A", "w"], "↑"),
    (["\x1b[B", "s"], "↓"),
    (["\x1b[C", "d"], "→"),
    (["\x1b[D", "a"], "←"),
  )
  var player = Player.new()
  player.press(each(keys))
  expect player.screen().lines()[0].contains("@ {symbol} ")
}

test "with Caps Lock on, she can be steered over the river, and the other letters work too" {
  var small = Player.new(App.practice(2, 7)), capital = Player.new(App.practice(2, 7))
  small.play(mara_moves)
  capital.play([("A", 57), (" ", 100), ("W", 15), (" ", 30)])
  expect capital.app.crossing.cow() == small.app.crossing.cow()
  small.press("wf")
  capital.press("WF")
  expect capital.shows("Adults 82 1 0 Calves 13 3 0") and capital.app == small.app

  capital.press("RSD")
  expect capital.shows("100 waiting") and capital.shows("@ ↘")
  capital.press("P")
  expect capital.shows("Press Enter to play.")
  capital.press("PN")
  expect capital.shows("Sand River") and not capital.shows("Press Enter to play.")
  capital.press("Q")
  expect capital.session.has_quit()
}

test "on every screen, and in a window that's too small, a capital does what its small letter does" {
  for app in every_screen() {
    for size in [(80, 24), (79, 24)] {
      for letter in "abcdefghijklmnopqrstuvwxyz".chars {
        var small = Player.at_start(size, app), capital = Player.at_start(size, app)
        small.press("{letter}")
        capital.press("{letter.upper_ascii()}")
        expect capital.session.has_quit() == small.session.has_quit()
        expect capital.screen() == small.screen() and capital.app == small.app
      }
    }
  }
}
