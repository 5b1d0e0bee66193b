// Writes the approved translations to a file that the application can load.
import cli
import file_details
import io
import ./command_line { Options }
import ./release { Release }
import ./saved

// Why an export may not be written to its target.
pub type Refusal =
  | overwrites(input: cli.File)
  | takes_place_of(out: cli.File)
  | is_review(target: cli.File)

pub Refusal is Shown {
  fn text(self) -> LogLine {
    match self {
      :overwrites(input) => "the export would overwrite {input}"
      :takes_place_of(out) => "the export would take the place of {out}"
      :is_review(target) => "{target} is a saved review, so the export won't replace it"
    }
  }
}

// How many approved translations were written, and how many weren't, since their lists have gaps.
pub data Counts { exported: Size, held_back: Int }

pub fn export(release: Release, target: cli.File, options: Options) -> Counts {
  // It writes the approved translations, and not over a file that was loaded or a review.
  claim never uses files except [files.read, io.save]
  claim before io.save(path, contents, _) {
    contents == release.shape.export(release.review.approved_catalog()).encode(release.locale)
      and io.is_same_file(path, options.old_sources.path()) returned false
      and io.is_same_file(path, options.new_sources.path()) returned false
      and io.is_same_file(path, options.existing.path()) returned false
      and io.is_same_file(path, options.out.path()) returned false
      and leads_into(path, options.out.path()) returned false
      and holds_review(path) returned false
  }

  approved = release.review.approved_catalog()
  exported = release.shape.export(approved)
  encoded = exported.encode(release.locale)

  // The target is checked last, so that a review has little time to appear there.
  check_target(target, options)
  io.save(target.path(), encoded)
  count = exported.texts().size
  Counts { exported: count, held_back: approved.size - count }
}

pub fn Counts.describe(self) -> Text {
  written = "Exported {@exported.with_noun("translation", "translations")}"
  if @held_back == 0 { return "{written}." }
  "{written}, and held back {@held_back.with_commas()} in unfinished lists."
}

fn check_target(target: cli.File, options: Options) {
  for input in [options.old_sources, options.new_sources, options.existing, options.out] {
    if io.is_same_file(target.path(), input.path()) { fail Refusal.overwrites(input) }
  }

  // `is_same_file` is false for a review that hasn't been saved yet.
  if leads_into(target.path(), options.out.path()) { fail Refusal.takes_place_of(options.out) }
  if holds_review(target.path()) { fail Refusal.is_review(target) }
}

// `is_within` alone doesn't follow a link to a file that's missing, though a save does.
fn leads_into(path: Path, place: Path) -> Bool {
  io.is_within(destination(path), destination(place))
}

// The file that a save to `path` would write. A link that a save wouldn't follow stands for itself.
fn destination(path: Path) -> Path {
  file_details.resolve_link(path) catch io.Error { reason: :denied, .. } { path }
}

// A device or a pipe isn't read, since that could wait forever.
fn holds_review(path: Path) -> Bool {
  io.stat(path)?.kind == :file and saved.is_review(io.read(path))
}
