// The river, the lines above and below it, and the window. The tests of the other things that a
// player sees and does are in view/, a topic to a file.
import extra/tui { Run }
import ./player { Player }

// The style of the run of text that has these words in it.
fn Player.style_of(edit self, words: Str) -> Style {
  runs: List<Run> = @frame().runs().flat_map(row => row)
  runs.first_where(run => run.text.contains(words))?.style else panic("that isn't on the screen")
}

test "the screen shows the ramp in the cliff, and the keys" {
  var player = Player.new()
  expect player.screen().contains("##^^^^^^^^^^^^")
  expect player.shows("q quit")
}

test "the water moves" {
  var player = Player.new()
  before = player.screen()
  player.wait(10)
  expect player.screen() != before
}

test "slack water shows downstream of a swimmer" {
  var player = Player.new()
  expect not player.screen().contains("..")
  player.press("w")
  player.wait(12)
  expect player.screen().contains("@..")
}

test "the status line counts the whole herd all through a crossing" {
  var player = Player.new()
  player.press("a")
  player.wait(40)
  player.press(" ")
  player.wait(100)
  player.press("w")
  while not player.app.crossing.is_over() {
    player.wait(10)
    counts = ["waiting", "swimming", "landed", "swept"].map(name => {
      count = player.app.crossing.animals.count(beast => beast.state.name == name)
      "{count} {name}"
    })

    expect player.screen().lines()[0].contains(" {counts.join("  ")} ")
  }
}

test "the status line shows the river rising and the old cow tiring, at ten ticks a second" {
  var player = Player.new()
  expect player.screen().starts_with("Sand River 1.65 m/s")
  expect player.screen().lines()[0].ends_with("████████")
  player.press("w")
  player.wait(10)
  player.press(" ")
  player.wait(190)
  expect player.app.crossing.ticks == 200 and player.screen().starts_with("Sand River 1.75 m/s")
  expect 75_000 < player.app.crossing.cow().stamina <= 87_500
  expect player.screen().lines()[0].ends_with("███████░")
}

test "the river's number and the longest herd number fit on the bottom line" {
  var player = Player.new(App.new(u32.max_value()))
  expect player.screen().lines()[23].ends_with("q quit  river 1 of 3  herd 4294967295")
}

test "urgent advice is bold and yellow, and other advice is plain" {
  var player = Player.new(App.practice(2, 7))
  player.session.resize((101, 31))
  expect player.style_of("The current runs to the right, so walk the herd") == Style {}
  player.play([("w", 10)])
  expect player.style_of("Hold (space) in the shallows until the boldest follow you.")
    == Style { color: :yellow, bold: true }
}

test "in a larger window, the game is drawn just the same, in the middle" {
  var small = Player.new(App.practice(2, 7)), large = Player.new(App.practice(2, 7))
  large.session.resize((101, 31))
  rows = large.screen().lines().map(row => Text(row))
  expect rows[3..27] == small.screen().lines().map(row => "{" ".repeat(10)}{row}")
  expect rows[..3].all(row => row.is_blank()) and rows[27..].all(row => row.is_blank())
}

test "a window that's too small pauses the game, and q still quits" {
  var player = Player.new()
  player.session.resize(each((79, 24), (80, 23)))
  expect player.shows("needs a window of 80 by 24.")
  player.wait(5)
  expect player.app.crossing.ticks == 0
  player.press("q")
  expect player.session.has_quit()
}

test "a screen of any size can be drawn" (columns: u8, rows: u8) {
  var player = Player.at_start((Int(columns), Int(rows)))
  player.press("\r")
  player.wait(1)
}
