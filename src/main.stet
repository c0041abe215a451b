// which-passage COMMENTARY --texts FILE --abbreviations FILE
import cli
import io
import screen_io { ScreenIo }
import terminal
import extra/term_ui as ui
import extra/tui
import ./desk { Desk }
import ./inputs { Failure, Inputs }
import ./review { Review }
import ./view { Screen }

// Links a commentary's citations to the passages that they mean.
data Options {
  commentary: cli.File,
  texts: List<cli.File>,    // verses, as in "John 3:16<tab>For God…"
  abbreviations: cli.File,  // lines such as "Jo. = John, Joel"
} where texts.size > 0, "--texts is required"

Options is cli.Cli { commentary as "COMMENTARY" }

// How long the program has to finish after a signal such as SIGTERM.
const time_to_stop = 5s

// No list takes the focus, but their selections should stand out as if they had it.
const theme = ui.Theme { inactive_selection: tui.Style { reverse: true } }

fn run_on_screen(edit state: Screen) -> ui.Ending {
  (ending, received) = terminal.full_screen(time_to_stop, screen => with ScreenIo = screen.io() {
    ui.run(
      edit state,
      ui.Options { theme, uses_alt: false },
      (edit draft, edit provider) => with ui.View = edit provider { view.show(edit draft) },
    )
  }) catch e {
    fail Failure { message: "can't use the terminal: {e}" }
  }

  // If a signal stopped the program, it exits by that signal once main has returned.
  if received is some(signal) { Signals.exit_with_signal(signal) }
  ending
}

fn run(options: Options) -> ui.Ending {
  sources = Inputs {
    commentary: options.commentary.path(),
    texts: options.texts.map(file => file.path()),
    abbreviations: options.abbreviations.path(),
  }

  var state = Screen { desk: Desk.new(Review.new(Frozen.of(sources.load()))) }
  run_on_screen(edit state)
}

fn main() -> u8 {
  options = cli.read<Options>("which-passage") catch e { return cli.report(e) }
  ending = run(options) catch e {
    return match e {
      Failure(failure) => io.report(1, "which-passage: {failure.message}")
      io.Error(error) => io.report(1, "which-passage: {error}")
    }
  }

  match ending {
    :quit => 0
    :interrupted => 130  // as a shell reports Ctrl-C
  }
}
