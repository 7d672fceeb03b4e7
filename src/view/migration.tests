// A migration, from river to river and on to its last card.
import /src/app { App }
import /src/herd
import /src/player { Player, grumeti_moves, sand_moves }

test "in a migration n does nothing until the result, and then takes on those that landed" {
  var player = Player.at_start(app: App.new(7))
  player.press("n")
  expect player.app == App.new(7)
  player.press("\r")
  for (key, ticks) in sand_moves.list() + [("w", 1000)] {
    player.press(key)
    for _ in 0..ticks {
      if player.app.crossing.is_over() { break }
      before = player.app
      player.press("n")
      expect player.app == before
      player.wait(1)
    }
  }

  expect player.shows("Adults 86 1 0 Calves 10 2 0") and player.shows("river 1 of 3")
  expect player.shows("n to go on with 86 adults and 10 calves.")
  player.press("n")
  expect player.shows("Grumeti 1.95 m/s 99 waiting") and player.shows("river 2 of 3")
}

test "how long the result is left up makes no difference to the next river" {
  var player = Player.new(App.new(7))
  player.cross(sand_moves)
  player.wait(100)
  player.press("n")
  expect player.app.crossing == Player.at_grumeti().app.crossing
}

test "the Grumeti opens with a card, and nothing happens until Enter or Space" {
  var player = Player.at_grumetis_card()
  expect player.shows("with 86 adults and 12 calves. Born on the way: Mvua and Nuru")
  expect player.shows("short sight") and player.shows("Grumeti 1.95 m/s 99 waiting")
  screen = player.screen()
  app = player.app
  for key in ["r", "n", "w", "\x1b[D"] {
    player.press(key)
    player.wait(25)
    expect player.app == app and player.screen() == screen
  }

  player.press(each("\r", " "))
  player.wait(3)
  expect player.app.crossing.ticks == 3 and not player.shows("Born on the way:")
  player.press("r")
  player.wait(3)
  expect player.app.crossing.ticks == 3 and not player.shows("Born on the way:")
}

test "the Grumeti's result names just the calves that came to it" {
  var player = Player.at_grumeti()
  player.cross([])
  names = player.screen().words().filter(word => herd.calf_names.has(word))
  expect names.join(" ") == "Amani Chui Dogo Enzi Furaha Gumba Hodari Imara Jua Kito Mvua Nuru"
}

test "r brings back the herd exactly as it arrived, after the result or before it" {
  var player = Player.at_grumeti()
  arrival = player.app.crossing
  player.cross(grumeti_moves)
  player.press("r")
  expect player.app.crossing == arrival
  player.press("a")
  player.wait(50)
  player.press("r")
  expect player.app.crossing == arrival and player.shows("Grumeti 1.95 m/s 99 waiting")
}

test "the Mara's card names its own newborn, and warns of the water" {
  var player = Player.at_grumeti()
  player.cross(grumeti_moves)
  adults = player.app.crossing.animals.count(beast => beast.kind == :adult and beast.goes_on())
  calves = player.app.crossing.animals.count(beast => beast.kind == :calf and beast.goes_on())
  player.press("n")
  expect player.shows("with {adults} adults and {calves + 2} calves.")
  expect player.shows("Born on the way: Pendo and Radi The water is fast here.")
  expect player.shows("Mara 2.25 m/s {adults + calves + 3} waiting")
  expect player.screen().lines()[23].contains("river 3 of 3")
}

test "a herd that's lost at the Sand River ends the migration, and r or n then starts another" {
  var player = Player.new(App.new(7))
  player.cross([])
  expect player.shows("100 swept") and player.shows("or n to end the migration.")
  player.press("n")
  player.wait(3)
  expect player.shows("☆☆☆ The migration ended at the Sand River.")
  expect player.shows("Sand River Adults 0 87 0 Old cow washed up Calves 0 12 0 1 try")
  expect herd.calf_names.filter(name => player.screen().contains(name)) == herd.calf_names[..12]
  expect not player.screen().contains("Grumeti")
  expect player.shows("Press r to start this herd again, or n for the next herd.")

  (key, seed) = each(("r", u32(7)), ("n", u32(8)))
  player.press(key)
  expect player.app == Player.new(App.new(seed)).app
  expect player.shows("Sand River 1.65 m/s 100 waiting") and player.shows("herd {seed}")
}

test "abandoned tries change nothing on the last card but their count" {
  set_time_limit(120s)
  var steady = Player.at_grumeti()
  steady.finish_from_grumeti()
  expect steady.shows("came through.") and steady.screen().count(" 1 try ") == 3

  var fickle = Player.at_grumeti()
  fickle.cross([])
  fickle.press("r")
  fickle.wait(50)

  // No time passes in the try between these two.
  fickle.press("rr")
  fickle.finish_from_grumeti()
  rows = fickle.screen().lines()
  grumeti_row = rows.find_where(row => row.contains("Grumeti") and row.contains("Adults"))
  expect rows[(grumeti_row else panic("the Grumeti has no row")) + 1].contains(" 3 tries ")
  expect fickle.screen().replace("3 tries", "1 try  ") == steady.screen()
}
