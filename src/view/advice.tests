// The advice under the river, as a player sees it.
import /src/advice
import /src/app { App }
import /src/crossing { Crossing }
import /src/player { Player }

const hold_at_gap = "A gap! Those behind it hesitate (?) and drift. Hold (space) for them."
const dont_wait = "Don't wait for those adrift (?). Make for the ramp (^)."

// At 33 s she's at the head of a column, and the one that hesitates behind her is 20m downstream.
fn Player.with_one_adrift() -> Player {
  var player = Player.new(App.practice(2, 7))
  player.play([("a", 80), (" ", 100), ("w", 15), (" ", 50), ("w", 85)])
  player
}

// Holds her place until one of those now hesitating behind her stops, short of the last 4m. Returns
// how many ticks that took, and the strength that it had before and after.
fn first_to_stop_hesitating(now: Crossing) -> (Int, Int, Int) {
  var later = now.held()
  for ticks in 1..200 {
    later.tick()
    for index, before in now.animals {
      after = later.animals[index]
      was_adrift = now.is_hesitating(before) and before.place.y < now.cow().place.y
      if was_adrift and not later.is_hesitating(after) and after.place.y < 20_000 {
        return (ticks, before.stamina, after.stamina)
      }
    }
  }

  panic("none of them stopped")
}

test "each piece of advice in a whole crossing comes at its time, and in these words" {
  var player = Player.new(App.practice(2, 7)), first_shown = Map<Text, Int>()
  for (key, ticks) in [("\x1b[D", 57), (" ", 100), ("\x1b[A", 15), (" ", 704)] {
    player.press(key)
    for _ in 0..ticks {
      expect not player.shows("reached the ramp")
      _ = first_shown.get_or_insert(player.advice(), player.app.crossing.ticks)
      player.wait(1)
    }
  }

  for (tick, words) in [
    (0, "The current runs to the right, so walk the herd well upstream of the ramp (←)."),
    (47, "Hold (space) while they bunch up. Not too long: the river is rising."),
    (137, "They're bunched, and nobody wants to go first. Plunge (↑)!"),
    (201, "Those ahead of you have nobody to follow. Swim on (↑)!"),
    (644, "Nobody is left who would follow you. Cross over (↑) to finish."),
    (677, "The old cow is spent, and the river has her."),
  ] {
    expect first_shown.get(words) == tick
  }

  expect player.app.crossing.ticks == 876
  expect ["Old cow 0 1 0", "Adults 18", "Calves 0"].all(row => player.shows(row))
}

test "the line under the river is up to date after every key and every tick" {
  var player = Player.new(App.practice(2, 7))
  moves = [("a", 57), (" ", 100), ("w", 80), ("s", 5), (" ", 15), ("wf", 2), ("r", 30), ("n", 2)]
  for (keys, ticks) in moves {
    player.press(keys)
    for _ in 0..ticks {
      fresh = advice.advise(player.app.crossing)?.words
        else "Press r to try this crossing again, or n for the next river."
      expect player.advice() == fresh
      player.wait(1)
    }
  }
}

test "where the boldest will follow, she's told to hold in the shallows until the first does" {
  var player = Player.new(App.practice(2, 7))
  player.play([("a", 57), (" ", 100), ("w", 2)])
  for tick in 159..175 {
    if tick == 172 { player.press(" ") }
    expect player.advice() == "Hold (space) in the shallows until the boldest follow you."
    expect player.shows("99 waiting")
    player.wait(1)
  }

  expect not player.shows("99 waiting") and not player.shows("in the shallows")
  player.wait(27)
  player.press("wf")
  expect player.shows("Adults 82 1 0 Calves 13 3 0")
}

test "in the shallows, where holding would bring nobody in, she's told to swim back" {
  var player = Player.new(App.practice(2, 7))
  player.play([("a", 60), (" w", 10), (" d", 50), (" ", 0)])
  for _ in 0..=200 {
    expect player.advice() == "Nobody is following. Swim back (↓) to the herd."
    expect player.shows("99 waiting")
    player.wait(1)
  }
}

test "at a gap she's told to hold, and holding mends it and saves the calves" {
  var player = Player.new(App.practice(2, 7))
  player.play([("a", 57), (" ", 100), ("w", 76)])
  expect player.app.crossing.ticks == 233 and player.advice() == hold_at_gap
  player.play([(" ", 10)])
  expect player.advice() == hold_at_gap
  player.wait(1)
  expect player.advice().starts_with("Lead them on a slant")
  player.wait(19)
  player.press("wf")
  expect player.shows("Adults 82 0 1 Calves 15 1 0")
}

test "she's told to hold at a gap if that would take exactly 10 seconds, but not a tick more" {
  var player = Player.new(App.practice(2, 7))
  player.play([("a", 70), (" ", 50), ("w", 140)])
  expect first_to_stop_hesitating(player.app.crossing).0 == 101 and player.advice() == dont_wait
  player.wait(1)
  expect first_to_stop_hesitating(player.app.crossing).0 == 100 and player.advice() == hold_at_gap
}

test "she's told not to wait for a swimmer that the river is carrying away" {
  var player = Player.with_one_adrift()
  while player.app.crossing.ticks <= 410 {
    expect player.advice() == "Don't wait for those adrift (?). Make for the ramp (^)."
    player.wait(1)
  }

  player.press("f")
  expect player.shows("Adults 78") and player.shows("Calves 10")
}

test "if she waits for that swimmer anyway, she's never told to hold" {
  var player = Player.with_one_adrift()
  player.press(" ")
  for _ in 0..=59 {
    expect not player.advice().contains("Hold")
    player.wait(1)
  }
}

test "she's told not to wait for one that would be spent by the time it stopped hesitating" {
  var player = Player.new(App.practice(2, 7))
  player.play([("a", 80), (" ", 100), ("w", 15), (" ", 100), ("w", 63)])
  (ticks, strength_now, strength_then) = first_to_stop_hesitating(player.app.crossing)
  expect ticks == 61 and strength_now > 0 and strength_then == 0
  expect player.app.crossing.ticks == 358 and player.advice() == dont_wait
}

test "the line under the river offers f after she has washed up, too" {
  var player = Player.new(App.new(7))
  player.press("w")
  while player.app.crossing.cow().state != :swept {
    expect not player.shows("Press f")
    player.wait(1)
  }

  expect player.shows("It's up to the herd now. Press f to skip to the result.")
}
