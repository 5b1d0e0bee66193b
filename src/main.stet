// restale OLD NEW EXISTING OUT [--plurals FORMS] [--export FILE]
//
// Takes a translator through the messages whose source wording has changed.
import cli
import io
import json
import screen_io { ScreenIo }
import system
import terminal
import extra/term_ui as ui
import ./app { App }
import ./catalog { Document }
import ./command_line { Options }
import ./exporting
import ./plurals
import ./release { Release }
import ./review { Review }
import ./saved { Saved }
import ./saving { SaveFile }
import ./view

// The saved review and the export are all that's ever written.
claim never uses files except [files.read, SaveFile.save, exporting.export]

// How long the program has to finish after a signal such as SIGTERM.
const time_to_stop = 5s

type Failure { message: LogLine }

fn load_catalog(file: cli.File) -> Document {
  contents = io.read(file.path()) catch e { fail Failure { message: "can't read {e}" } }
  catalog.parse(contents) catch e {
    fail Failure { message: "{file} isn't a JSON object of ids and texts: {e}" }
  }
}

fn load_saved(file: cli.File) -> (Saved, SaveFile) {
  contents = io.read(file.path()) catch e {
    if e.reason is :missing { return (Saved.empty(), SaveFile.new(file.path(), none)) }
    fail Failure { message: "can't read {e}" }
  }

  earlier = saved.decode(contents) catch e {
    fail Failure { message: "{file} exists and isn't a saved review, so it's left alone: {e}" }
  }

  (earlier, SaveFile.new(file.path(), contents))
}

// Takes over the terminal, runs the view until it ends, and then puts the terminal back.
fn run_on_screen(edit app: App, edit file: SaveFile) -> ui.Ending {
  (ending, received) = terminal.full_screen(time_to_stop, screen => with ScreenIo = screen.io() {
    // The mouse is left to the terminal, so that she can select text to copy. `ui.run` would copy
    // the whole review twice for each key.
    options = ui.Options { uses_mouse: false }
    ui.run_without_undo(options, (edit provider) => with ui.View = edit provider {
      view.show(edit app)
      saving.handle_events(edit app, edit file)
    })
  }) catch e {
    fail Failure { message: "can't use the terminal: {e}" }
  }

  // If a signal stopped the program, it exits by that signal once main has returned.
  if received is some(signal) { Signals.exit_with_signal(signal) }
  ending
}

// Saves her decisions however the screen ended, and says how things stand.
fn finish(review: Review, edit file: SaveFile) {
  claim if succeeds { not file.is_behind(review) }

  // An earlier save isn't enough, since the file may have changed after it.
  claim before saving.summary(_, _) { SaveFile.save returned _ }

  // Even with no decisions, she's told that a save which had failed has now been made.
  has_news = review.has_changed() or file.is_behind(review)
  file.save_on_leaving(review) catch e {
    Console.print(json.pretty(json.encode(review.new_approvals())))
    fail Failure { message: "can't save, so what you approved is printed above: {e}" }
  }

  if has_news {
    Console.print(saving.summary(review, file))
  } else {
    Console.print("No changes. {review.describe_waiting()}")
  }
}

fn run_export(release: Release, target: cli.File, options: Options) {
  counts = exporting.export(release, target, options) catch e {
    match e {
      exporting.Refusal(refusal) => fail Failure { message: "{refusal}" }
      io.Error(failure) => fail Failure { message: "can't export: {failure}" }
    }
  }

  if release.warning is some(warning) { Log.line("restale: {system.unquoted_line(warning)}") }
  Console.print("{counts.describe()} {release.review.describe_waiting()}")
}

fn run(options: Options) -> u8 {
  old_sources = load_catalog(options.old_sources)
  new_sources = load_catalog(options.new_sources)
  existing = load_catalog(options.existing)
  var (earlier, file) = load_saved(options.out)
  if options.plurals is some(list) { earlier.plurals = plurals.parse(list) }
  release = Release.new(old_sources, new_sources, existing, earlier) catch clash {
    fail Failure {
      message: "{options.new_sources} gives {clash.id} twice: as one of your plural forms, and as something else",
    }
  }

  if options.export is some(target) {
    run_export(release, target, options)
    return 0
  }

  var app = App.new(release.review, release.hints)
  if release.warning is some(warning) { app.notice = :problem(warning) }
  ending = run_on_screen(edit app, edit file)
  finish(app.review, edit file)
  match ending {
    :quit => 0
    :interrupted => 130  // as a shell reports Ctrl-C
  }
}

fn main() -> u8 {
  options = cli.read<Options>("restale") catch e { return cli.report(e) }
  run(options) catch failure { io.report(1, "restale: {failure.message}") }
}
