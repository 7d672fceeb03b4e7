// The state of the game. This module knows nothing about the screen.
import ./crossing { Crossing }
import ./river { Stage }

pub type App {
  // The seed of the herd.
  pub readonly seed: u32,
  // Which of the rivers the herd has come to.
  pub readonly stage: Stage,
  pub crossing: Crossing,
  // The help is shown for as long as the game is paused.
  pub is_paused: Bool = false,
}

fn at_stage(stage: Stage, seed: u32) -> App {
  App { seed, stage, crossing: Crossing.new(river.route[stage], seed) }
}

pub fn App.new(seed: u32) -> App { App { ..at_stage(0, seed), is_paused: true } }

pub fn App.practice(stage: Stage, seed: u32) -> App {
  App { ..at_stage(stage, seed), is_paused: true }
}

pub fn App.retry(edit self) { self = at_stage(@stage, @seed) }

// After the last river, the migration starts again with a new herd.
pub fn App.move_on(edit self) {
  self = if @stage + 1 < river.route.size {
    at_stage(@stage + 1, @seed)
  } else {
    at_stage(0, @seed +% 1)
  }
}

test "moving on visits each river, and then brings a new herd" {
  var app = App.new(7)
  for name in ["Sand River", "Grumeti", "Mara"] {
    expect app.crossing.stream.name == name and app.seed == 7
    app.move_on()
  }

  expect app == at_stage(0, 8)
}

test "a retry is the same herd at the same river, before it rose" {
  var app = App.new(7)
  app.move_on()
  start = app
  for _ in 0..50 { app.crossing.tick() }

  app.retry()
  expect app == start
}
