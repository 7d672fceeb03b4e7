// The state of the game. This module knows nothing about the screen.

pub type App { pub readonly ticks: Size = 0 }

pub fn App.new() -> App { App {} }

pub fn App.tick(edit self) { @ticks += 1 }
