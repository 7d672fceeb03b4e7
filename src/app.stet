// The state of the game. This module knows nothing about the screen.
import ./crossing { Crossing }
import ./river

pub data App { crossing: Crossing }

pub fn App.new(seed: Int) -> App { App { crossing: Crossing.new(river.mara, seed) } }
