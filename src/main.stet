// which-passage COMMENTARY --texts FILE --abbreviations FILE --out FOLDER
import cli
import io
import screen_io { ScreenIo }
import terminal
import extra/term_ui as ui
import extra/tui
import ./desk { Desk }
import ./inputs { Failure, Inputs }
import ./output
import ./view { Screen }

// The inputs are only read: nothing is written but the output folder and its three files.
claim never uses files except [files.read, output.reserve, output.save]

// Links a commentary's citations to the passages that they mean.
data Options {
  commentary: cli.File,
  texts: List<cli.File>,    // verses, as in "John 3:16<tab>For God…"
  abbreviations: cli.File,  // lines such as "Jo. = John, Joel"
  out: cli.File,            // where the decisions, links and index are kept
  drop_stale: Bool,         // forget decisions that no longer fit the inputs
} where texts.size > 0, "--texts is required"

Options is cli.Cli { commentary as "COMMENTARY", out as "--out FOLDER" }

// How long the program has to finish after a signal such as SIGTERM.
const time_to_stop = 5s

// No list takes the focus, but their selections should stand out as if they had it.
const theme = ui.Theme { inactive_selection: tui.Style { reverse: true } }

const save_interval = 1s

data State { screen: Screen, saved_revision: Int = 0 }

fn save_changes(folder: Path, edit state: State) {
  if state.saved_revision == state.screen.desk.revision { return }
  output.save(folder, state.screen.desk.queue)
  state.saved_revision = state.screen.desk.revision
}

// If a save fails, the review stays open, so that the work isn't lost while the disk is seen to.
fn autosave(folder: Path, edit state: State) {
  wants_to_quit = replace(edit state.screen.wants_to_quit, false)
  if not ui.every("save", save_interval) and not wants_to_quit { return }
  save_changes(folder, edit state) catch e {
    state.screen.warning = "Not saved: {e}. Ctrl-C quits anyway."
    return
  }

  state.screen.warning = none
  if wants_to_quit { ui.quit() }
}

fn run_on_screen(folder: Path, edit state: State) -> ui.Ending {
  (ending, received) = terminal.full_screen(time_to_stop, screen => with ScreenIo = screen.io() {
    ui.run(
      edit state,
      ui.Options { theme, uses_alt: false },
      (edit draft, edit provider) => with ui.View = edit provider {
        view.show(edit draft.screen)
        autosave(folder, edit draft)
      },
    )
  }) catch e {
    fail Failure { message: "can't use the terminal: {e}" }
  }

  // If a signal stopped the program, it exits by that signal once main has returned.
  if received is some(signal) { Signals.exit_with_signal(signal) }
  ending
}

fn run(options: Options) -> ui.Ending {
  sources = Inputs {
    commentary: options.commentary.path(),
    texts: options.texts.map(file => file.path()),
    abbreviations: options.abbreviations.path(),
  }

  work = Frozen.of(sources.load())
  folder = options.out.path()
  _lock = output.reserve(folder, sources)
  queue = output.load(folder, work, drops_stale: options.drop_stale)

  // This brings the results up to date with the inputs, and finds a folder that can't be written
  // before any work depends on it.
  output.save(folder, queue)

  var state = State { screen: Screen { desk: Desk.new(queue) } }
  ending = run_on_screen(folder, edit state)
  save_changes(folder, edit state) catch e {
    fail Failure { message: "the latest work wasn't saved in full: {e}" }
  }

  Console.print(view.progress(state.screen.desk.queue))
  ending
}

fn main() -> u8 {
  options = cli.read<Options>("which-passage") catch e { return cli.report(e) }
  ending = run(options) catch e {
    return match e {
      Failure(failure) => io.report(1, "which-passage: {failure.message}")
      io.Error(error) => io.report(1, "which-passage: {error}")
    }
  }

  match ending {
    :quit => 0
    :interrupted => 130  // as a shell reports Ctrl-C
  }
}
