// restale OLD NEW EXISTING OUT [--plurals FORMS] [--export FILE]
//
// Takes a translator through the messages whose source wording has changed.
import cli
import file_details
import io
import json
import screen_io { ScreenIo }
import system
import terminal
import extra/term_ui as ui
import ./app { App }
import ./catalog { Document }
import ./plurals
import ./release { Release }
import ./review { Review }
import ./saved { Saved }
import ./saving { SaveFile }
import ./view

// Reviews the translations that a new release has left behind.
data Options {
  old_sources: cli.File,  // the source text that was translated
  new_sources: cli.File,  // the source text of the new release
  existing: cli.File,     // the translations of OLD
  out: cli.File,          // where to save the review, and to resume it from
  plurals: FormList?,     // your language's plural forms, such as one,few,many,other
  export: cli.File?,      // write just the approved translations to FILE, instead of reviewing
}

type FormList = Text
  where plurals.parse(it) is not none,
    "takes forms from zero, one, two, few, many and other, joined by commas, and needs other"

Options is cli.Cli {
  old_sources as "OLD", new_sources as "NEW", existing as "EXISTING", out as "OUT"
  plurals as "--plurals FORMS", export as "--export FILE"
}

// The saved review and the export are all that's ever written.
claim never uses files except [files.read, SaveFile.save, export]

// How long the program has to finish after a signal such as SIGTERM.
const time_to_stop = 5s

type Failure { message: LogLine }

fn load_catalog(file: cli.File) -> Document {
  contents = io.read(file.path()) catch e { fail Failure { message: "can't read {e}" } }
  catalog.parse(contents) catch e {
    fail Failure { message: "{file} isn't a JSON object of ids and texts: {e}" }
  }
}

fn load_saved(file: cli.File) -> (Saved, SaveFile) {
  contents = io.read(file.path()) catch e {
    if e.reason is :missing { return (Saved.empty(), SaveFile.new(file.path(), none)) }
    fail Failure { message: "can't read {e}" }
  }

  earlier = saved.decode(contents) catch e {
    fail Failure { message: "{file} exists and isn't a saved review, so it's left alone: {e}" }
  }

  (earlier, SaveFile.new(file.path(), contents))
}

// Takes over the terminal, runs the view until it ends, and then puts the terminal back.
fn run_on_screen(edit app: App, edit file: SaveFile) -> ui.Ending {
  (ending, received) = terminal.full_screen(time_to_stop, screen => with ScreenIo = screen.io() {
    // The mouse is left to the terminal, so that she can select text to copy. `ui.run` would copy
    // the whole review twice for each key.
    options = ui.Options { uses_mouse: false }
    ui.run_without_undo(options, (edit provider) => with ui.View = edit provider {
      view.show(edit app)
      saving.handle_events(edit app, edit file)
    })
  }) catch e {
    fail Failure { message: "can't use the terminal: {e}" }
  }

  // If a signal stopped the program, it exits by that signal once main has returned.
  if received is some(signal) { Signals.exit_with_signal(signal) }
  ending
}

// Saves her decisions however the screen ended, and says how things stand.
fn finish(review: Review, edit file: SaveFile) {
  claim if succeeds { not file.is_behind(review) }

  // An earlier save isn't enough, since the file may have changed after it.
  claim before saving.summary(_, _) { SaveFile.save returned _ }

  // Even with no decisions, she's told that a save which had failed has now been made.
  has_news = review.has_changed() or file.is_behind(review)
  file.save_on_leaving(review) catch e {
    Console.print(json.pretty(json.encode(review.new_approvals())))
    fail Failure { message: "can't save, so what you approved is printed above: {e}" }
  }

  if has_news {
    Console.print(saving.summary(review, file))
  } else {
    Console.print("No changes. {review.describe_waiting()}")
  }
}

fn export(release: Release, target: cli.File, options: Options) {
  // It writes the approved translations, and not over a file that was loaded or a review.
  claim never uses files except [files.read, io.save]
  claim before io.save(path, contents, _) {
    contents == release.shape.export(release.review.approved_catalog()).encode(release.locale)
      and io.is_same_file(path, options.old_sources.path()) returned false
      and io.is_same_file(path, options.new_sources.path()) returned false
      and io.is_same_file(path, options.existing.path()) returned false
      and io.is_same_file(path, options.out.path()) returned false
      and leads_into(path, options.out.path()) returned false
      and holds_review(path) returned false
  }

  approved = release.review.approved_catalog()
  exported = release.shape.export(approved)
  encoded = exported.encode(release.locale)
  {
    for input in [options.old_sources, options.new_sources, options.existing, options.out] {
      if io.is_same_file(target.path(), input.path()) {
        fail Failure { message: "the export would overwrite {input}" }
      }
    }

    // `is_same_file` is false for a review that hasn't been saved yet.
    if leads_into(target.path(), options.out.path()) {
      fail Failure { message: "the export would take the place of {options.out}" }
    }

    if holds_review(target.path()) {
      fail Failure { message: "{target} is a saved review, so the export won't replace it" }
    }

    io.save(target.path(), encoded)
  } catch io.Error(e) {
    fail Failure { message: "can't export: {e}" }
  }

  count = exported.texts().size
  var report = "Exported {count.with_noun("translation", "translations")}"
  if count < approved.size {
    report.add(", and held back {(approved.size - count).with_commas()} in unfinished lists")
  }

  if release.warning is some(warning) { Log.line("restale: {system.unquoted_line(warning)}") }
  Console.print("{report}. {release.review.describe_waiting()}")
}

// `is_within` alone doesn't follow a link to a file that's missing, though a save does.
fn leads_into(path: Path, place: Path) -> Bool {
  io.is_within(destination(path), destination(place))
}

// The file that a save to `path` would write. A link that a save wouldn't follow stands for itself.
fn destination(path: Path) -> Path {
  file_details.resolve_link(path) catch io.Error { reason: :denied, .. } { path }
}

// A device or a pipe isn't read, since that could wait forever.
fn holds_review(path: Path) -> Bool {
  io.stat(path)?.kind == :file and saved.is_review(io.read(path))
}

fn run(options: Options) -> u8 {
  old_sources = load_catalog(options.old_sources)
  new_sources = load_catalog(options.new_sources)
  existing = load_catalog(options.existing)
  var (earlier, file) = load_saved(options.out)
  if options.plurals is some(list) { earlier.plurals = plurals.parse(list) }
  release = Release.new(old_sources, new_sources, existing, earlier) catch clash {
    fail Failure {
      message: "{options.new_sources} gives {clash.id} twice: as one of your plural forms, and as something else",
    }
  }

  if options.export is some(target) {
    export(release, target, options)
    return 0
  }

  var app = App.new(release.review, release.hints)
  if release.warning is some(warning) { app.notice = :problem(warning) }
  ending = run_on_screen(edit app, edit file)
  finish(app.review, edit file)
  match ending {
    :quit => 0
    :interrupted => 130  // as a shell reports Ctrl-C
  }
}

fn main() -> u8 {
  options = cli.read<Options>("restale") catch e { return cli.report(e) }
  run(options) catch failure { io.report(1, "restale: {failure.message}") }
}
