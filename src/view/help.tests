// The help, which pauses the game.
import /src/app { App }
import /src/crossing { Crossing }
import /src/player { Player, sand_moves }
import /src/river

test "nothing moves while the help is up, at the start or after p" {
  var player = Player.at_start()
  player.wait(5)
  expect player.shows("Press Enter to play.") and player.app.crossing.ticks == 0
  player.press("\r")
  player.wait(5)
  player.press("p")
  player.wait(5)
  expect player.shows("Press Enter to play.") and player.app.crossing.ticks == 5
}

test "p or ? pauses, steering does nothing then, and any of four keys plays on" {
  var player = Player.new()
  player.press(each("p", "?"))
  player.press("w")
  player.wait(3)
  expect player.app.crossing == App.new(1).crossing
  player.press(each("\r", " ", "p", "?"))
  player.wait(3)
  expect player.app.crossing.ticks == 3
}

test "the help explains the migration, but not in practice" {
  var player = Player.at_start()
  expect player.shows("One herd makes the whole migration, over three rivers.")
  expect player.shows("with --river.") and player.shows("Press Enter to play.")
  player = Player.at_start(app: App.practice(0, 1))
  expect player.shows("Press Enter to play.") and not player.screen().contains("migration")
}

test "both forms of the help mention f, and fit between the status line and the advice" {
  var player = Player.at_start(app: each(App.new(1), App.practice(0, 1)))
  expect player.shows("press f to skip to the result.") and player.shows("Press Enter to play.")
  over_river = player.screen().lines()[1..22].join("\n")
  expect over_river.contains("╭ The Living Breakwater") and over_river.contains("╯")
  expect not over_river.contains("…")
}

test "r and n work while the help is open" {
  var player = Player.new(App.practice(0, 7))
  player.wait(5)
  (keys, stream) = each(("pr", river.sand), ("pn", river.grumeti))
  player.press(keys)
  expect player.app.crossing == Crossing.new(stream, 7) and not player.shows("Press Enter to play.")
}

test "n goes on from a result that's under the help, and closes the help" {
  var player = Player.new(App.new(7))
  player.play(sand_moves)
  player.press("wfp")
  expect player.shows("Press Enter to play.")
  player.press("n")
  expect player.shows("The old cow arrives with 86 adults and 12 calves.")
  expect not player.shows("Press Enter to play.")
}

test "the help opens over a river's card, which is still there afterward" {
  var player = Player.at_grumetis_card()
  card = player.screen()
  player.press("prn")
  expect player.shows("Press Enter to play.")
  player.press("\r")
  player.wait(3)
  expect player.screen() == card
}

test "the help opens over the last card, and after the largest herd number comes herd 0" {
  var player = Player.new(App.new(u32.max_value()))
  player.press("wfpn")
  expect player.shows("The migration ended at the Sand River. No adult reached the ramp.")
  expect not player.shows("Press Enter to play.")
  card = player.screen()
  player.press("p")
  expect player.shows("Press Enter to play.") and not player.shows("The migration ended")
  player.press("\r")
  expect player.screen() == card
  player.press("n")
  expect player.app == Player.new(App.new(0)).app and player.shows("river 1 of 3 herd 0")
}
