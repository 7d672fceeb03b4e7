// Practice, in which each river has a fresh herd.
import /src/app { App }
import /src/crossing { Crossing }
import /src/player { Player }
import /src/river

test "in practice, n goes on to the next river" {
  var player = Player.new(App.practice(0, 1))
  player.press("n")
  expect player.app.crossing.stream == river.grumeti
}

test "practice at the Mara has a fresh herd, and n brings the next to the Sand River at any time" {
  var player = Player.new(App.practice(2, 7))
  expect player.app.crossing == Crossing.new(river.mara, 7) and player.shows("100 waiting")
  if each(false, true) {
    player.cross([("a", 57), (" ", 100), ("w", 15), (" ", 30), ("w", 90), ("s", 104)])
    expect player.shows("Adults 82 1 0 Calves 13 3 0")
    expect player.shows("Press r to try this crossing again, or n for the next river.")
  }

  player.press("n")
  expect player.shows("Sand River 1.65 m/s 100 waiting") and player.shows("herd 8")
  player.press("n")
  expect player.app.crossing == Crossing.new(river.grumeti, 8)
  player.wait(1)
  expect player.app.crossing.ticks == 1
}

test "in practice, the largest herd number just fits, and after it comes herd 0" {
  var player = Player.new(App.practice(2, u32.max_value()))
  expect player.screen().lines()[23]
    == "arrows steer  space hold  p help  r retry  n next river  q quit  herd 4294967295"
  player.press("n")
  expect player.app == Player.new(App.practice(0, 0)).app
  expect player.shows("Sand River") and player.shows("n next river q quit herd 0")
}
