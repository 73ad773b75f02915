// drowned-village
//
// Runs the game on the terminal until the player leaves.
import cli
import io
import screen_io { ScreenIo }
import terminal
import extra/term_ui as ui
import ./app { App }
import ./excavate { Number, StreetNumber, excavate }
import ./view

// Names From the Drowned Village, a puzzle about how words change.
data Options {
  village: Number = 1,       // which village to play; each has a language of its own
  street: StreetNumber = 1,  // the street to start at, from 1 to 6
  hard: Bool,                // leave out each street's last example, until a sign needs it
}

Options is cli.Cli

// How long the program has to finish after a signal such as SIGTERM.
const time_to_stop = 5s

// Takes over the terminal, runs the view until it ends, and then puts the terminal back.
fn run_on_screen(edit state: App) -> ui.Ending {
  (ending, received) = terminal.full_screen(time_to_stop, screen => with ScreenIo = screen.io() {
    ui.run(
      edit state,
      ui.Options { uses_mouse: false },
      (edit draft, edit provider) => with ui.View = edit provider { view.show(edit draft) },
    )
  })

  // If a signal stopped the program, it exits by that signal once main has returned.
  if received is some(signal) { Signals.exit_with_signal(signal) }
  ending
}

fn main() -> u8 {
  options = cli.read<Options>("drowned-village") catch e { return cli.report(e) }
  var state = App.new(options.village, excavate(options.village), options.street - 1, options.hard)
  ending = run_on_screen(edit state) catch e {
    return io.report(1, "drowned-village: can't use the terminal: {e}")
  }

  (village, street) = state.bookmark()
  mode = if state.is_hard { " --hard" } else { "" }
  Console.print("To carry on, run it with --village {village} --street {street}{mode}")

  match ending {
    :quit => 0
    :interrupted => 130  // as a shell reports Ctrl-C
  }
}
