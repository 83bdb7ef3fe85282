// shipflip
//
// Runs Before the Ship Flips on the terminal until the player quits.
import cli
import io
import screen_io { ScreenIo }
import terminal
import extra/term_ui as ui
import ./palette { Colors }
import ./storage
import ./view

// A puzzle game about stowing cargo before the ship flips. Press ? in the game for its rules.
data Options is cli.Cli {}

// How long the program has to finish after a signal such as SIGTERM.
const time_to_stop = 5s

const ui_options = ui.Options { uses_mouse: false, uses_alt: false }

// Runs the view until it ends. Returns how it did, and whether everything has been saved.
fn sitting() -> (ui.Ending, Bool) {
  var app = storage.open()
  supported = palette.Supported { colors: ScreenIo.palette() }
  ending = ui.run(
    edit app,
    ui_options,
    (edit draft, edit provider) => with ui.View = edit provider {
      with Colors = supported { view.show(edit draft) }
      storage.keep_up(edit draft)
    },
  )

  as_cleanup(() => storage.flush(edit app))
  (ending, not app.saving.is_failing)
}

// Takes over the terminal for a sitting, and then puts it back.
fn run_on_screen() -> ui.Ending {
  ((ending, is_saved), received) =
    terminal.full_screen(time_to_stop, screen => with ScreenIo = screen.io() { sitting() })
  if not is_saved { Log.line("shipflip: the logbook couldn't be saved") }

  // If a signal stopped the program, it exits by that signal once main has returned.
  if received is some(signal) { Signals.exit_with_signal(signal) }
  ending
}

pub fn main() -> u8 {
  _ = cli.read<Options>("shipflip") catch e { return cli.report(e) }
  ending = run_on_screen() catch e { return io.report(1, "shipflip: can't use the terminal: {e}") }

  match ending {
    :quit => 0
    :interrupted => 130  // as a shell reports Ctrl-C
  }
}
