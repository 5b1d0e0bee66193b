// Puts the three catalogs and the saved review together, for her language.
import ./catalog { Document, Hints }
import ./plurals
import ./review { Review }
import ./saved { Saved }
import ./shape { Shape }

pub data Release {
  review: Review,
  hints: Hints,
  shape: Shape,   // that of the export
  locale: Text?,  // as JSON
}

// Her plural forms are those of `saved`.
pub fn Release.new(
  take old_sources: Document,
  take new_sources: Document,
  existing: Document,
  saved: Saved,
) -> Release {
  old_wordings = plurals.old_wordings(old_sources, new_sources.texts, saved.plurals)
  Document { shape, texts, hints, .. } = if saved.plurals is some(hers) {
    plurals.expand(new_sources, hers)
  } else {
    new_sources
  }

  review = Review.new(old_wordings, texts, existing.texts, saved)
  Release { review, hints, shape, locale: existing.locale }
}
