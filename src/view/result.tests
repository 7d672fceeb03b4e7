// The result of a crossing that has been played.
import /src/app { App }
import /src/player { Player }
import /src/river

test "the result shows who reached the ramp and who washed up, and r starts again" {
  var player = Player.new()
  player.wait(100)
  player.press("w")
  while not player.app.crossing.is_over() {
    expect not player.screen().contains("reached the ramp")
    player.wait(10)
  }

  // She went in below the ramp, so nobody could reach it.
  expect player.shows("The river won.")
  expect player.shows("Calves 0 12 0")
  expect player.shows("Washed up: Amani") and not player.screen().contains("At the ramp")
  amani = player.app.crossing.animals.first_where(beast => beast.kind == :calf)
  x = amani?.washed_up_at else panic("the first calf didn't wash up")
  expect player.shows("Amani {(x - river.sand.ramp_end) / 1000 + 1}m,")
  player.press("r")
  expect player.app.crossing == App.new(1).crossing
}

test "the result counts and names those that never followed" {
  var player = Player.new()
  player.press("a")
  player.wait(85)
  player.press(" w")
  while not player.app.crossing.is_over() { player.wait(10) }

  expect player.shows("The calves never left the bank.")
  expect player.shows("Adults 0 0 87")
  expect player.shows("Left behind: Amani, Bahati,")
}

test "the result comes up on the very tick that the last swimmer is out" {
  var player = Player.new()
  player.wait(100)
  player.press("w")
  while player.app.crossing.animals.any(
    beast => beast.state == :swimming or (beast.kind == :old_cow and beast.state == :waiting)
  ) {
    expect not player.screen().contains("reached the ramp")
    player.wait(1)
  }

  expect player.shows("reached the ramp")
}

test "README.md's first crossing ends with the card that it shows" {
  var player = Player.new(App.new(7))
  player.play([("\x1b[D", 50), (" ", 100), ("\x1b[A", 10), (" ", 30), ("\x1b[A", 0), ("f", 0)])
  for row in [
    "╭ ★★★ A living breakwater. Every calf is over. ────────────────────────────╮",
    "│           reached the ramp   washed up farther down   left on the bank   │",
    "│ Old cow                  1                        0                  0   │",
    "│ Adults                  87                        0                  0   │",
    "│ Calves                  12                        0                  0   │",
    "│ ──────────────────────────────────────────────────────────────────────── │",
    "│ At the ramp: Amani, Bahati, Chui, Dogo, Enzi, Furaha, Gumba, Hodari,     │",
    "│ Imara, Jua, Kito, Lulu                                                   │",
    "╰──────────────────────────────────────────────────────────────────────────╯",
  ] {
    expect player.screen().contains(row)
  }
}
