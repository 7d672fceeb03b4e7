// breakwater [--seed N] [--river sand|grumeti|mara]
//
// Runs the game on the terminal until the player quits.

// After a panic, the screen goes back to how it was before that tick, and so would never move
// again.
must only panic explicitly

import cli
import io
import screen_io { ScreenIo }
import terminal
import extra/term_ui as ui
import ./app { App }
import ./river { Stage }
import ./view

table RiverName | stage: Stage {
  sand          | 0
  grumeti       | 1
  mara          | 2
}

// Lead a herd of wildebeest across a river.
data Options {
  seed: u32?,         // play the herd with this number, and not a random one
  river: RiverName?,  // practice from this river on, with a fresh herd at each
}

Options is cli.Cli { seed as "--seed N", river as "--river" }

// How long the program has to finish after a signal such as SIGTERM.
const time_to_stop = 5s

// Takes over the terminal, runs the view until it ends, and then puts the terminal back.
fn run_on_screen(edit app: App) -> ui.Ending {
  (ending, received) = terminal.full_screen(time_to_stop, screen => with ScreenIo = screen.io() {
    ui.run(edit app, (edit draft, edit provider) => with ui.View = edit provider {
      view.show(edit draft)
    })
  })

  // If a signal stopped the program, it exits by that signal once main has returned.
  if received is some(signal) { Signals.exit_with_signal(signal) }
  ending
}

fn main() -> u8 {
  options = cli.read<Options>("breakwater") catch e { return cli.report(e) }
  seed = options.seed else u32(Random.below(10_000))
  var app = if options.river is some(name) { App.practice(name.stage, seed) } else { App.new(seed) }
  ending = run_on_screen(edit app) catch e {
    return io.report(1, "breakwater: can't use the terminal: {e}")
  }

  match ending {
    :quit => 0
    :interrupted => 130  // as a shell reports Ctrl-C
  }
}
