// cub [--seed N]
//
// Runs the game on the terminal until the player quits.
import cli
import colors { ColorSupport }
import io
import screen_io { ScreenIo }
import terminal
import extra/term_ui as ui
import ./app { App }
import ./view

// What the Cub Saw: a bear foraging game played over generations.
data Options {
  seed: u32?,  // play valley number N, and not a random one
}

Options is cli.Cli { seed as "--seed N" }

// How long the program has to finish after a signal such as SIGTERM.
const time_to_stop = 5s

// Rounded to 16 colors, most symbols would match their backgrounds. They can be read with none.
fn palette() -> ColorSupport {
  supported = terminal.palette(:output)
  if supported is :ansi16 { :no_color } else { supported }
}

// Takes over the terminal, runs the view until it ends, and then puts the terminal back.
fn run_on_screen(edit app: App) -> ui.Ending {
  (ending, received) = terminal.full_screen(time_to_stop, screen => with ScreenIo = screen.io() {
    ui.run(
      edit app,
      ui.Options { uses_mouse: false, palette: palette() },
      (edit draft, edit provider) => with ui.View = edit provider { view.show(edit draft) },
    )
  })

  // If a signal stopped the program, it exits by that signal once main has returned.
  if received is some(signal) { Signals.exit_with_signal(signal) }
  ending
}

fn main() -> u8 {
  options = cli.read<Options>("cub") catch e { return cli.report(e) }
  var app = App.new(options.seed else u32(Random.below(1_000_000)))
  app.prompt = :help
  ending = run_on_screen(edit app) catch e {
    return io.report(1, "cub: can't use the terminal: {e}")
  }

  match ending {
    :quit => 0
    :interrupted => 130  // as a shell reports Ctrl-C
  }
}
