// restale OLD NEW EXISTING
//
// Takes a translator through the messages whose source wording has changed.
import cli
import io
import screen_io { ScreenIo }
import terminal
import extra/term_ui as ui
import ./app { App }
import ./catalog { Catalog }
import ./review { Review }
import ./view

// Reviews the translations that a new release has left behind.
data Options {
  old_sources: cli.File,  // the source text that was translated
  new_sources: cli.File,  // the source text of the new release
  existing: cli.File,     // the translations of OLD
}

Options is cli.Cli {
  old_sources as "OLD", new_sources as "NEW", existing as "EXISTING"
}

// How long the program has to finish after a signal such as SIGTERM.
const time_to_stop = 5s

type Failure { message: LogLine }

fn load_catalog(file: cli.File) -> Catalog {
  contents = io.read(file.path()) catch e { fail Failure { message: "can't read {e}" } }
  catalog.parse(contents) catch e {
    fail Failure { message: "{file} isn't a JSON object of ids and texts: {e}" }
  }
}

// Takes over the terminal, runs the view until it ends, and then puts the terminal back.
fn run_on_screen(edit app: App) -> ui.Ending {
  (ending, received) = terminal.full_screen(time_to_stop, screen => with ScreenIo = screen.io() {
    // The mouse is left to the terminal, so that she can select text to copy. `ui.run` would copy
    // the whole review twice for each key.
    options = ui.Options { uses_mouse: false, uses_alt: false }
    ui.run_without_undo(options, (edit provider) => with ui.View = edit provider {
      view.show(edit app)
    })
  }) catch e {
    fail Failure { message: "can't use the terminal: {e}" }
  }

  // If a signal stopped the program, it exits by that signal once main has returned.
  if received is some(signal) { Signals.exit_with_signal(signal) }
  ending
}

fn run(options: Options) -> u8 {
  old_sources = load_catalog(options.old_sources)
  new_sources = load_catalog(options.new_sources)
  existing = load_catalog(options.existing)
  var app = App.new(Review.new(old_sources, new_sources, existing))
  match run_on_screen(edit app) {
    :quit => 0
    :interrupted => 130  // as a shell reports Ctrl-C
  }
}

fn main() -> u8 {
  options = cli.read<Options>("restale") catch e { return cli.report(e) }
  run(options) catch failure { io.report(1, "restale: {failure.message}") }
}
