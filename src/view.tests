import extra/tui { Run }
import ./herd
import ./player { Player, grumeti_moves, mara_moves, sand_moves }

test "the screen shows the ramp in the cliff, and the keys" {
  var player = Player.new()
  expect player.screen().contains("##^^^^^^^^^^^^")
  expect player.shows("q quit")
}

test "the water moves" {
  var player = Player.new()
  before = player.screen()
  player.wait(10)
  expect player.screen() != before
}

// Returns the old cow's column and row on the screen.
fn Player.cow_cell(edit self) -> (Int, Int) {
  for row, line in @screen().lines() {
    if line.find('@') is some(column) and 1 <= row <= scene.rows { return (column, row) }
  }

  panic("the old cow isn't on the screen")
}

test "the arrows or the letters steer the old cow, and space stops her" {
  var player = Player.new()
  (column, row) = player.cow_cell()
  player.press(each("\x1b[D", "a"))
  player.wait(10)
  expect player.cow_cell() == (column - 6, row)
  player.press(" ")
  player.wait(10)
  expect player.cow_cell() == (column - 6, row)
  player.press(each("\x1b[A", "w"))
  player.wait(4)
  expect player.cow_cell() == (column - 6, row - 1)
}

test "slack water shows downstream of a swimmer" {
  var player = Player.new()
  expect not player.screen().contains("..")
  player.press("w")
  player.wait(12)
  expect player.screen().contains("@..")
}

test "the result shows who reached the ramp and who washed up, and r starts again" {
  var player = Player.new()
  player.wait(100)
  player.press("w")
  while not player.app.crossing.is_over() {
    expect not player.screen().contains("reached the ramp")
    player.wait(10)
  }

  // She went in below the ramp, so nobody could reach it.
  expect player.shows("The river won.")
  expect player.shows("Calves 0 12 0")
  expect player.shows("Washed up: Amani") and not player.screen().contains("At the ramp")
  amani = player.app.crossing.animals.first_where(beast => beast.kind == :calf)
  x = amani?.washed_up_at else panic("the first calf didn't wash up")
  expect player.shows("Amani {(x - river.sand.ramp_end) / 1000 + 1}m,")
  player.press("r")
  expect player.app.crossing == App.new(1).crossing
}

test "the result counts and names those that never followed" {
  var player = Player.new()
  player.press("a")
  player.wait(85)
  player.press(" w")
  while not player.app.crossing.is_over() { player.wait(10) }

  expect player.shows("The calves never left the bank.")
  expect player.shows("Adults 0 0 87")
  expect player.shows("Left behind: Amani, Bahati,")
}

test "the result comes up on the very tick that the last swimmer is out" {
  var player = Player.new()
  player.wait(100)
  player.press("w")
  while player.app.crossing.animals.any(
    beast => beast.state == :swimming or (beast.kind == :old_cow and beast.state == :waiting)
  ) {
    expect not player.screen().contains("reached the ramp")
    player.wait(1)
  }

  expect player.shows("reached the ramp")
}

test "in practice, n goes on to the next river" {
  var player = Player.new(App.practice(0, 1))
  player.press("n")
  expect player.app.crossing.stream == river.grumeti
}

test "nothing moves while the help is up, at the start or after p" {
  var player = Player.at_start()
  player.wait(5)
  expect player.shows("Press Enter to play.") and player.app.crossing.ticks == 0
  player.press("\r")
  player.wait(5)
  player.press("p")
  player.wait(5)
  expect player.shows("Press Enter to play.") and player.app.crossing.ticks == 5
}

test "a window that's too small pauses the game, and q still quits" {
  var player = Player.new()
  player.session.resize(each((79, 24), (80, 23)))
  expect player.shows("needs a window of 80 by 24.")
  player.wait(5)
  expect player.app.crossing.ticks == 0
  player.press("q")
  expect player.session.has_quit()
}

test "a screen of any size can be drawn" (columns: u8, rows: u8) {
  var player = Player.at_start((Int(columns), Int(rows)))
  player.press("\r")
  player.wait(1)
}

test "the status line counts the whole herd all through a crossing" {
  var player = Player.new()
  player.press("a")
  player.wait(40)
  player.press(" ")
  player.wait(100)
  player.press("w")
  while not player.app.crossing.is_over() {
    player.wait(10)
    counts = ["waiting", "swimming", "landed", "swept"].map(name => {
      count = player.app.crossing.animals.count(beast => beast.state.name == name)
      "{count} {name}"
    })

    expect player.screen().lines()[0].contains(" {counts.join("  ")} ")
  }
}

test "each steering key points her its way, and the status line shows it" {
  (keys, symbol) = each(
    (["\x1b[A", "w"], "↑"),
    (["\x1b[B", "s"], "↓"),
    (["\x1b[C", "d"], "→"),
    (["\x1b[D", "a"], "←"),
  )
  var player = Player.new()
  player.press(each(keys))
  expect player.screen().lines()[0].contains("@ {symbol} ")
}

test "p or ? pauses, steering does nothing then, and any of four keys plays on" {
  var player = Player.new()
  player.press(each("p", "?"))
  player.press("w")
  player.wait(3)
  expect player.app.crossing == App.new(1).crossing
  player.press(each("\r", " ", "p", "?"))
  player.wait(3)
  expect player.app.crossing.ticks == 3
}

test "the status line shows the river rising and the old cow tiring, at ten ticks a second" {
  var player = Player.new()
  expect player.screen().starts_with("Sand River 1.65 m/s")
  expect player.screen().lines()[0].ends_with("████████")
  player.press("w")
  player.wait(10)
  player.press(" ")
  player.wait(190)
  expect player.app.crossing.ticks == 200 and player.screen().starts_with("Sand River 1.75 m/s")
  expect 75_000 < player.app.crossing.cow().stamina <= 87_500
  expect player.screen().lines()[0].ends_with("███████░")
}

test "practice at the Mara has a fresh herd, and n brings the next to the Sand River at any time" {
  var player = Player.new(App.practice(2, 7))
  expect player.app.crossing == Crossing.new(river.mara, 7) and player.shows("100 waiting")
  if each(false, true) {
    player.cross([("a", 57), (" ", 100), ("w", 15), (" ", 30), ("w", 90), ("s", 104)])
    expect player.shows("Adults 82 1 0 Calves 13 3 0")
    expect player.shows("Press r to try this crossing again, or n for the next river.")
  }

  player.press("n")
  expect player.shows("Sand River 1.65 m/s 100 waiting") and player.shows("herd 8")
  player.press("n")
  expect player.app.crossing == Crossing.new(river.grumeti, 8)
  player.wait(1)
  expect player.app.crossing.ticks == 1
}

test "in a migration n does nothing until the result, and then takes on those that landed" {
  var player = Player.at_start(app: App.new(7))
  player.press("n")
  expect player.app == App.new(7)
  player.press("\r")
  for (key, ticks) in sand_moves.list() + [("w", 1000)] {
    player.press(key)
    for _ in 0..ticks {
      if player.app.crossing.is_over() { break }
      before = player.app
      player.press("n")
      expect player.app == before
      player.wait(1)
    }
  }

  expect player.shows("Adults 86 1 0 Calves 10 2 0") and player.shows("river 1 of 3")
  expect player.shows("n to go on with 86 adults and 10 calves.")
  player.press("n")
  expect player.shows("Grumeti 1.95 m/s 99 waiting") and player.shows("river 2 of 3")
}

test "the Grumeti's result names just the calves that came to it" {
  var player = Player.at_grumeti()
  player.cross([])
  names = player.screen().words().filter(word => herd.calf_names.has(word))
  expect names.join(" ") == "Amani Chui Dogo Enzi Furaha Gumba Hodari Imara Jua Kito Mvua Nuru"
}

test "r brings back the herd exactly as it arrived, after the result or before it" {
  var player = Player.at_grumeti()
  arrival = player.app.crossing
  player.cross(grumeti_moves)
  player.press("r")
  expect player.app.crossing == arrival
  player.press("a")
  player.wait(50)
  player.press("r")
  expect player.app.crossing == arrival and player.shows("Grumeti 1.95 m/s 99 waiting")
}

test "how long the result is left up makes no difference to the next river" {
  var player = Player.new(App.new(7))
  player.cross(sand_moves)
  player.wait(100)
  player.press("n")
  expect player.app.crossing == Player.at_grumeti().app.crossing
}

test "the river's number and the longest herd number fit on the bottom line" {
  var player = Player.new(App.new(u32.max_value()))
  expect player.screen().lines()[23].ends_with("q quit  river 1 of 3  herd 4294967295")
}

test "the Grumeti opens with a card, and nothing happens until Enter or Space" {
  var player = Player.at_grumetis_card()
  expect player.shows("with 86 adults and 12 calves. Born on the way: Mvua and Nuru")
  expect player.shows("short sight") and player.shows("Grumeti 1.95 m/s 99 waiting")
  screen = player.screen()
  app = player.app
  for key in ["r", "n", "w", "\x1b[D"] {
    player.press(key)
    player.wait(25)
    expect player.app == app and player.screen() == screen
  }

  player.press(each("\r", " "))
  player.wait(3)
  expect player.app.crossing.ticks == 3 and not player.shows("Born on the way:")
  player.press("r")
  player.wait(3)
  expect player.app.crossing.ticks == 3 and not player.shows("Born on the way:")
}

test "the help opens over a river's card, which is still there afterward" {
  var player = Player.at_grumetis_card()
  card = player.screen()
  player.press("prn")
  expect player.shows("Press Enter to play.")
  player.press("\r")
  player.wait(3)
  expect player.screen() == card
}

test "the Mara's card names its own newborn, and warns of the water" {
  var player = Player.at_grumeti()
  player.cross(grumeti_moves)
  adults = player.app.crossing.animals.count(beast => beast.kind == :adult and beast.goes_on())
  calves = player.app.crossing.animals.count(beast => beast.kind == :calf and beast.goes_on())
  player.press("n")
  expect player.shows("with {adults} adults and {calves + 2} calves.")
  expect player.shows("Born on the way: Pendo and Radi The water is fast here.")
  expect player.shows("Mara 2.25 m/s {adults + calves + 3} waiting")
  expect player.screen().lines()[23].contains("river 3 of 3")
}

test "a herd that's lost at the Sand River ends the migration, and r or n then starts another" {
  var player = Player.new(App.new(7))
  player.cross([])
  expect player.shows("100 swept") and player.shows("or n to end the migration.")
  player.press("n")
  player.wait(3)
  expect player.shows("☆☆☆ The migration ended at the Sand River.")
  expect player.shows("Sand River Adults 0 87 0 Old cow washed up Calves 0 12 0 1 try")
  expect herd.calf_names.filter(name => player.screen().contains(name)) == herd.calf_names[..12]
  expect not player.screen().contains("Grumeti")
  expect player.shows("Press r to start this herd again, or n for the next herd.")

  (key, seed) = each(("r", u32(7)), ("n", u32(8)))
  player.press(key)
  expect player.app == Player.new(App.new(seed)).app
  expect player.shows("Sand River 1.65 m/s 100 waiting") and player.shows("herd {seed}")
}

test "abandoned tries change nothing on the last card but their count" {
  set_time_limit(120s)
  var steady = Player.at_grumeti()
  steady.finish_from_grumeti()
  expect steady.shows("came through.") and steady.screen().count(" 1 try ") == 3

  var fickle = Player.at_grumeti()
  fickle.cross([])
  fickle.press("r")
  fickle.wait(50)

  // No time passes in the try between these two.
  fickle.press("rr")
  fickle.finish_from_grumeti()
  rows = fickle.screen().lines()
  grumeti_row = rows.find_where(row => row.contains("Grumeti") and row.contains("Adults"))
  expect rows[(grumeti_row else panic("the Grumeti has no row")) + 1].contains(" 3 tries ")
  expect fickle.screen().replace("3 tries", "1 try  ") == steady.screen()
}

test "the help explains the migration, but not in practice" {
  var player = Player.at_start()
  expect player.shows("One herd makes the whole migration, over three rivers.")
  expect player.shows("with --river.") and player.shows("Press Enter to play.")
  player = Player.at_start(app: App.practice(0, 1))
  expect player.shows("Press Enter to play.") and not player.screen().contains("migration")
}

// Whether the result gives these calves, and no others, as washed up.
fn Player.shows_washed_up(edit self, names: Str) -> Bool {
  (_, some(rest)) = @screen().cut_text("Washed up:") else return false
  rest.words().filter(word => herd.calf_names.has(word)).join(" ") == names
}

// Presses these keys together with f, and checks that all is then as it is for a player who leaves
// out the f and watches until the result comes up. Returns that player.
fn Player.skip_with(edit self, keys: Str) -> Player {
  var watcher = Player.at_start(app: @app)
  watcher.press(keys)
  while not watcher.shows("reached the ramp") { watcher.wait(1) }

  @press("{keys}f")
  expect @app == watcher.app and @screen() == watcher.screen()
  watcher
}

test "in practice, f skips the wait after the old cow has landed" {
  var player = Player.new(App.practice(2, 7))
  player.play(mara_moves.list() + [("w", 150)])
  expect player.app.crossing.cow().state == :swimming and not player.shows("Press f")
  player.wait(1)
  expect player.app.crossing.ticks == 353 and player.shows("1 waiting 95 swimming")
  expect player.app.crossing.cow().state == :landed
  expect player.advice() == "It's up to the herd now. Press f to skip to the result."

  _ = player.skip_with("")
  expect player.shows("Old cow 1 0 0 Adults 82 1 0 Calves 13 3 0")
  expect player.shows_washed_up("Kito Pendo Radi") and player.shows("Mara 2.54 m/s")
}

test "f carries her on as she's headed, and the next river is as it is after watching" {
  var player = Player.new(App.new(7))
  player.play(sand_moves)
  expect player.shows("71 waiting 29 swimming")
  var watcher = player.skip_with("w")
  expect player.shows("Old cow 1 0 0 Adults 86 1 0 Calves 10 2 0")
  expect player.shows_washed_up("Bahati Lulu") and player.shows("Sand River 2.00 m/s")
  expect player.shows("n to go on with 86 adults and 10 calves.")

  player.press("n")
  watcher.press("n")
  expect player.shows("Grumeti 1.95 m/s 99 waiting") and player.app == watcher.app
}

test "f has her hold her place in midstream until she's spent" {
  var player = Player.new(App.new(7))
  player.play([("a", 55), (" ", 100), ("w", 15), (" ", 30), ("w", 50)])
  _ = player.skip_with(" ")
  expect ["Old cow 0 1 0", "Adults 87 0 0", "Calves 9 3 0"].all(row => player.shows(row))
  expect player.shows_washed_up("Hodari Jua Lulu") and player.shows("Sand River 2.07 m/s")
  player.press("n")
  expect player.shows("Grumeti 1.95 m/s") and player.app.crossing.cow().stamina == 50_000
}

test "a try that's all skipped is counted, and f changes nothing on the last card" {
  var player = Player.new(App.new(7))
  for key in ["r", "n"] {
    expect player.app.crossing.ticks == 0
    _ = player.skip_with("w")
    expect player.shows("Sand River 1.88 m/s 0 waiting 0 swimming 0 landed 100 swept")
    player.press(key)
  }

  expect player.shows("Sand River Adults 0 87 0 Old cow washed up Calves 0 12 0 2 tries")
  expect player.ignores_f()
}

fn Player.ignores_f(edit self) -> Bool {
  app = @app
  screen = @screen()
  @press("f")
  @app == app and @screen() == screen
}

test "f does nothing while the help is open, and isn't saved for later" {
  var player = Player.new(App.new(7))
  player.play(sand_moves)
  player.press("wpf")
  expect player.shows("Press Enter to play.") and player.ignores_f()
  player.press("\r")
  expect player.shows("71 waiting 29 swimming") and not player.shows("Press Enter to play.")
}

test "f does nothing while the window is too small" {
  var player = Player.new()
  player.press("w")
  player.session.resize((79, 24))
  expect player.ignores_f()
}

test "f changes nothing on the result, or on the Grumeti's opening card" {
  var player = Player.new(App.new(7))
  player.play(sand_moves)
  player.press("wf")
  expect player.shows("reached the ramp") and player.ignores_f()
  player.press("n")
  expect player.shows("Born on the way:") and player.ignores_f()
}

test "f does nothing if she'd be left on the near bank, and the game goes on" {
  var player = Player.new(App.new(7))
  player.play(sand_moves[..each(0, 1, 4)])
  if player.app.crossing.cow().state == :swimming { player.press("s") }
  expect player.ignores_f()
  ticks = player.app.crossing.ticks
  player.wait(1)
  expect player.app.crossing.ticks == ticks + 1
}

test "a migration that's skipped at every river ends as one that's watched" {
  set_time_limit(120s)
  var watcher = Player.at_grumeti()
  watcher.finish_from_grumeti()

  var player = Player.new(App.new(7))
  for moves in [sand_moves, grumeti_moves, mara_moves] {
    player.play(moves)
    player.press("wfn\r")
  }

  expect player.shows("came through.") and player.app == watcher.app
}

test "the line under the river offers f after she has washed up, too" {
  var player = Player.new(App.new(7))
  player.press("w")
  while player.app.crossing.cow().state != :swept {
    expect not player.shows("Press f")
    player.wait(1)
  }

  expect player.shows("It's up to the herd now. Press f to skip to the result.")
}

test "both forms of the help mention f, and fit between the status line and the advice" {
  var player = Player.at_start(app: each(App.new(1), App.practice(0, 1)))
  expect player.shows("press f to skip to the result.") and player.shows("Press Enter to play.")
  over_river = player.screen().lines()[1..22].join("\n")
  expect over_river.contains("╭ The Living Breakwater") and over_river.contains("╯")
  expect not over_river.contains("…")
}

const hold_at_gap = "A gap! Those behind it hesitate (?) and drift. Hold (space) for them."

test "at a gap she's told to hold, and holding mends it and saves the calves" {
  var player = Player.new(App.practice(2, 7))
  player.play([("a", 57), (" ", 100), ("w", 76)])
  expect player.app.crossing.ticks == 233 and player.advice() == hold_at_gap
  player.play([(" ", 10)])
  expect player.advice() == hold_at_gap
  player.wait(1)
  expect player.advice().starts_with("Lead them on a slant")
  player.wait(19)
  player.press("wf")
  expect player.shows("Adults 82 0 1 Calves 15 1 0")
}

// At 33 s she's at the head of a column, and the one that hesitates behind her is 20m downstream.
fn Player.with_one_adrift() -> Player {
  var player = Player.new(App.practice(2, 7))
  player.play([("a", 80), (" ", 100), ("w", 15), (" ", 50), ("w", 85)])
  player
}

test "she's told not to wait for a swimmer that the river is carrying away" {
  var player = Player.with_one_adrift()
  while player.app.crossing.ticks <= 410 {
    expect player.advice() == "Don't wait for those adrift (?). Make for the ramp (^)."
    player.wait(1)
  }

  player.press("f")
  expect player.shows("Adults 78") and player.shows("Calves 10")
}

test "if she waits for that swimmer anyway, she's never told to hold" {
  var player = Player.with_one_adrift()
  player.press(" ")
  for _ in 0..=59 {
    expect not player.advice().contains("Hold")
    player.wait(1)
  }
}

test "in the shallows, where holding would bring nobody in, she's told to swim back" {
  var player = Player.new(App.practice(2, 7))
  player.play([("a", 60), (" w", 10), (" d", 50), (" ", 0)])
  for _ in 0..=200 {
    expect player.advice() == "Nobody is following. Swim back (↓) to the herd."
    expect player.shows("99 waiting")
    player.wait(1)
  }
}

test "where the boldest will follow, she's told to hold in the shallows until the first does" {
  var player = Player.new(App.practice(2, 7))
  player.play([("a", 57), (" ", 100), ("w", 2)])
  for tick in 159..175 {
    if tick == 172 { player.press(" ") }
    expect player.advice() == "Hold (space) in the shallows until the boldest follow you."
    expect player.shows("99 waiting")
    player.wait(1)
  }

  expect not player.shows("99 waiting") and not player.shows("in the shallows")
  player.wait(27)
  player.press("wf")
  expect player.shows("Adults 82 1 0 Calves 13 3 0")
}

test "the line under the river is up to date after every key and every tick" {
  var player = Player.new(App.practice(2, 7))
  moves = [("a", 57), (" ", 100), ("w", 80), ("s", 5), (" ", 15), ("wf", 2), ("r", 30), ("n", 2)]
  for (keys, ticks) in moves {
    player.press(keys)
    for _ in 0..ticks {
      expect player.advice() == advice.advise(player.app.crossing).words
      player.wait(1)
    }
  }
}

test "with Caps Lock on, she can be steered over the river, and the other letters work too" {
  var small = Player.new(App.practice(2, 7)), capital = Player.new(App.practice(2, 7))
  small.play(mara_moves)
  capital.play([("A", 57), (" ", 100), ("W", 15), (" ", 30)])
  expect capital.app.crossing.cow() == small.app.crossing.cow()
  small.press("wf")
  capital.press("WF")
  expect capital.shows("Adults 82 1 0 Calves 13 3 0") and capital.app == small.app

  capital.press("RSD")
  expect capital.shows("100 waiting") and capital.shows("@ ↘")
  capital.press("P")
  expect capital.shows("Press Enter to play.")
  capital.press("PN")
  expect capital.shows("Sand River") and not capital.shows("Press Enter to play.")
  capital.press("Q")
  expect capital.session.has_quit()
}

// A game at each kind of screen: the help, a crossing, its result, a river's card and the last
// card.
fn every_screen() -> List<App> {
  var player = Player.new(App.new(7))
  player.play(sand_moves)
  var apps: List<App> = [App.new(7), App.practice(1, 7), player.app]
  for keys in ["wf", "n", "\rwfn"] {
    player.press(keys)
    apps.push(player.app)
  }

  expect player.shows("The migration ended")
  apps
}

test "on every screen, and in a window that's too small, a capital does what its small letter does" {
  for app in every_screen() {
    for size in [(80, 24), (79, 24)] {
      for letter in "abcdefghijklmnopqrstuvwxyz".chars {
        var small = Player.at_start(size, app), capital = Player.at_start(size, app)
        small.press("{letter}")
        capital.press("{letter.upper_ascii()}")
        expect capital.session.has_quit() == small.session.has_quit()
        expect capital.screen() == small.screen() and capital.app == small.app
      }
    }
  }
}

test "r and n work while the help is open" {
  var player = Player.new(App.practice(0, 7))
  player.wait(5)
  (keys, stream) = each(("pr", river.sand), ("pn", river.grumeti))
  player.press(keys)
  expect player.app.crossing == Crossing.new(stream, 7) and not player.shows("Press Enter to play.")
}

test "each piece of advice in a whole crossing comes at its time, and in these words" {
  var player = Player.new(App.practice(2, 7)), first_shown = Map<Text, Int>()
  for (key, ticks) in [("\x1b[D", 57), (" ", 100), ("\x1b[A", 15), (" ", 704)] {
    player.press(key)
    for _ in 0..ticks {
      expect not player.shows("reached the ramp")
      _ = first_shown.get_or_insert(player.advice(), player.app.crossing.ticks)
      player.wait(1)
    }
  }

  for (tick, words) in [
    (0, "The current runs to the right, so walk the herd well upstream of the ramp (←)."),
    (47, "Hold (space) while they bunch up. Not too long: the river is rising."),
    (137, "They're bunched, and nobody wants to go first. Plunge (↑)!"),
    (201, "Those ahead of you have nobody to follow. Swim on (↑)!"),
    (644, "Nobody is left who would follow you. Cross over (↑) to finish."),
    (677, "The old cow is spent, and the river has her."),
  ] {
    expect first_shown.get(words) == tick
  }

  expect player.app.crossing.ticks == 876
  expect ["Old cow 0 1 0", "Adults 18", "Calves 0"].all(row => player.shows(row))
}

const dont_wait = "Don't wait for those adrift (?). Make for the ramp (^)."

// Holds her place until one of those now hesitating behind her stops, short of the last 4m. Returns
// how many ticks that took, and the strength that it had before and after.
fn first_to_stop_hesitating(now: Crossing) -> (Int, Int, Int) {
  var later = now.held()
  for ticks in 1..200 {
    later.tick()
    for index, before in now.animals {
      after = later.animals[index]
      was_adrift = now.is_hesitating(before) and before.place.y < now.cow().place.y
      if was_adrift and not later.is_hesitating(after) and after.place.y < 20_000 {
        return (ticks, before.stamina, after.stamina)
      }
    }
  }

  panic("none of them stopped")
}

test "she's told to hold at a gap if that would take exactly 10 seconds, but not a tick more" {
  var player = Player.new(App.practice(2, 7))
  player.play([("a", 70), (" ", 50), ("w", 140)])
  expect first_to_stop_hesitating(player.app.crossing).0 == 101 and player.advice() == dont_wait
  player.wait(1)
  expect first_to_stop_hesitating(player.app.crossing).0 == 100 and player.advice() == hold_at_gap
}

test "she's told not to wait for one that would be spent by the time it stopped hesitating" {
  var player = Player.new(App.practice(2, 7))
  player.play([("a", 80), (" ", 100), ("w", 15), (" ", 100), ("w", 63)])
  (ticks, strength_now, strength_then) = first_to_stop_hesitating(player.app.crossing)
  expect ticks == 61 and strength_now > 0 and strength_then == 0
  expect player.app.crossing.ticks == 358 and player.advice() == dont_wait
}

test "n goes on from a result that's under the help, and closes the help" {
  var player = Player.new(App.new(7))
  player.play(sand_moves)
  player.press("wfp")
  expect player.shows("Press Enter to play.")
  player.press("n")
  expect player.shows("The old cow arrives with 86 adults and 12 calves.")
  expect not player.shows("Press Enter to play.")
}

test "the help opens over the last card, and after the largest herd number comes herd 0" {
  var player = Player.new(App.new(u32.max_value()))
  player.press("wfpn")
  expect player.shows("The migration ended at the Sand River. No adult reached the ramp.")
  expect not player.shows("Press Enter to play.")
  card = player.screen()
  player.press("p")
  expect player.shows("Press Enter to play.") and not player.shows("The migration ended")
  player.press("\r")
  expect player.screen() == card
  player.press("n")
  expect player.app == Player.new(App.new(0)).app and player.shows("river 1 of 3 herd 0")
}

test "in practice, the largest herd number just fits, and after it comes herd 0" {
  var player = Player.new(App.practice(2, u32.max_value()))
  expect player.screen().lines()[23]
    == "arrows steer  space hold  p help  r retry  n next river  q quit  herd 4294967295"
  player.press("n")
  expect player.app == Player.new(App.practice(0, 0)).app
  expect player.shows("Sand River") and player.shows("n next river q quit herd 0")
}

test "in a larger window, the game is drawn just the same, in the middle" {
  var small = Player.new(App.practice(2, 7)), large = Player.new(App.practice(2, 7))
  large.session.resize((101, 31))
  rows = large.screen().lines().map(row => Text(row))
  expect rows[3..27] == small.screen().lines().map(row => "{" ".repeat(10)}{row}")
  expect rows[..3].all(row => row.is_blank()) and rows[27..].all(row => row.is_blank())
}

// The style of the run of text that has these words in it.
fn Player.style_of(edit self, words: Str) -> Style {
  runs: List<Run> = @frame().runs().flat_map(row => row)
  runs.first_where(run => run.text.contains(words))?.style else panic("that isn't on the screen")
}

test "urgent advice is bold and yellow, and other advice is plain" {
  var player = Player.new(App.practice(2, 7))
  player.session.resize((101, 31))
  expect player.style_of("The current runs to the right, so walk the herd") == Style {}
  player.play([("w", 10)])
  expect player.style_of("Hold (space) in the shallows until the boldest follow you.")
    == Style { color: :yellow, bold: true }
}
