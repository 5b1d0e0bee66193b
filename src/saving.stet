// Keeps the translation file up to date with her decisions.
import io
import extra/term_ui as ui
import ./app { App }
import ./review { Review }

const autosave_interval = 1s

// How long to wait for another session that's saving the same file.
const max_wait = 5s

// How this session's latest save went. `revision` is that of the review which it saved.
type LastSave = not_tried | made(revision: Int) | failed

pub type SaveFile {
  path: Path,
  // What the file may hold, if nobody else has changed it. A save that fails may still have
  // replaced it, and then there are two possibilities.
  own_contents: List<List<u8>>,
  last_save: LastSave = :not_tried,
}

// `contents` is what was read from the file, or none if it's missing.
pub fn SaveFile.new(take path: Path, take contents: List<u8>?) -> SaveFile {
  SaveFile { path, own_contents: if take contents is some(bytes) { [bytes] } else { [] } }
}

// Whether a save is due, because the review has changed or the last one failed.
pub fn SaveFile.is_behind(self, review: Review) -> Bool {
  match @last_save {
    :not_tried => review.has_changed()
    :made(revision) => revision != review.revision
    :failed => true
  }
}

// Fails with `changed` instead of overwriting what someone else has written.
pub fn SaveFile.save(edit self, review: Review) {
  // A save that fails leaves the file behind, so that it's tried again.
  claim if succeeds {
    @last_save == :made(review.revision) and not @is_behind(review)
  }

  claim if fails { @is_behind(review) }
  claim before io.update(path, _, _, _) { path == old @path }

  // It succeeds only by writing the file, or by finding that it still holds the last save.
  claim if succeeds {
    io.update returned _ or any io.read(path, _) returned found {
      path == @path and @own_contents.has(found) and old @last_save == :made(review.revision)
    }
  }

  if @last_save == :made(review.revision) and @is_untouched() { return }
  contents = review.to_saved().encode().into_bytes()
  var own = replace(edit @own_contents, [])
  io.update(@path, wait: max_wait, f: found => {
    if found is some(bytes) {
      if not own.any(known => known == bytes) { fail io.error(@path, :changed) }
      own.retain(known => known == bytes)
    }

    own.push_unique(contents)
    contents
  }) catch e {
    @own_contents = own
    @last_save = :failed
    fail e
  }

  @own_contents = [contents]
  @last_save = :made(review.revision)
}

// Every way of leaving comes here. An earlier save isn't enough, since the file may have changed
// after it. But if she has only looked, the file is left alone, whatever has happened to it.
pub fn SaveFile.save_on_leaving(edit self, review: Review) {
  claim if succeeds { not @is_behind(review) }

  has_only_looked = @last_save is :not_tried and not review.has_changed()
  if not has_only_looked { @save(review) }
}

// If the file can't be read, trying to save it will say why.
fn SaveFile.is_untouched(self) -> Bool {
  found = io.read(@path) catch _ { return false }
  @own_contents.has(found)
}

// The part of the view that saves, by itself and at a key.
pub fn handle_events(edit app: App, edit file: SaveFile) {
  claim before summary(_, _) { SaveFile.save returned _ }

  if file.is_behind(app.review) and ui.every("autosave", autosave_interval) {
    _ = try_save(edit app, edit file)
  }

  if app.draft is not none { return }
  if ui.is_pressed(:char('s'), help: "save") and try_save(edit app, edit file) {
    app.notice = :saved(summary(app.review, file))
  }

  if ui.is_pressed(:char('q'), help: "quit") {
    file.save_on_leaving(app.review) catch e { return show_failure(edit app, e) }
    app.save_problem = none
    ui.quit()
  }
}

fn try_save(edit app: App, edit file: SaveFile) -> Bool {
  file.save(app.review) catch e {
    show_failure(edit app, e)
    return false
  }

  app.save_problem = none
  true
}

fn show_failure(edit app: App, failure: io.Error) {
  app.save_problem = "Not saved: {failure}. Ctrl-C leaves, and prints what you approved."
  if app.notice is some(:saved(_)) { app.notice = none }
}

pub fn summary(review: Review, file: SaveFile) -> Text {
  "Saved {file.path.display()}. {review.describe_waiting()}"
}
