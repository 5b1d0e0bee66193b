// What the command line takes.
import cli
import ./plurals

// Reviews the translations that a new release has left behind.
pub data Options {
  old_sources: cli.File,  // the source text that was translated
  new_sources: cli.File,  // the source text of the new release
  existing: cli.File,     // the translations of OLD
  out: cli.File,          // where to save the review, and to resume it from
  plurals: FormList?,     // your language's plural forms, such as one,few,many,other
  export: cli.File?,      // write just the approved translations to FILE, instead of reviewing
}

type FormList = Text
  where plurals.parse(it) is not none,
    "takes forms from zero, one, two, few, many and other, joined by commas, and needs other"

pub Options is cli.Cli {
  old_sources as "OLD", new_sources as "NEW", existing as "EXISTING", out as "OUT"
  plurals as "--plurals FORMS", export as "--export FILE"
}
