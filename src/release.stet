// Puts the three catalogs and the saved review together, for her language.
import ./catalog { Document, Hint, Hints }
import ./plurals
import ./renames
import ./review { Review }
import ./saved { Saved }
import ./shape { Route, Shape, text_at }

pub data Release {
  review: Review,
  hints: Hints,
  shape: Shape,   // that of the export
  locale: Text?,  // as JSON
  warning: Text?,
}

// Her plural forms are those of `saved`.
pub fn Release.new(
  take old_sources: Document,
  take new_sources: Document,
  existing: Document,
  saved: Saved,
) -> Release {
  // Each form that she needs has a place in the export, and a message that's approved or counted.
  claim if succeeds and saved.plurals is some(hers) {
    every route: Route {
      plurals.covers(result.shape, old new_sources.shape, route, hers)
        and if text_at(result.shape, route) is some(id) {
          result.review.messages.any(message => message.id == id)
        }
    }
  }

  warning = if saved.plurals is none { plurals_warning(new_sources, existing) } else { none }
  renamed = renames.find(
    plurals.contents(old_sources, saved.plurals),
    plurals.contents(new_sources, saved.plurals),
  )
  old_wordings = plurals.old_wordings(old_sources, new_sources.texts, saved.plurals)
  var Document { shape, texts, hints, .. } = if saved.plurals is some(hers) {
    plurals.expand(new_sources, hers)
  } else {
    new_sources
  }

  for id, old_id in renamed { hints.get_or_insert(id, Hint {}).renamed_from = old_id }
  review = Review.new(old_wordings, texts, existing.texts, saved, renamed)
  Release { review, hints, shape, locale: existing.locale, warning }
}

fn plurals_warning(new_sources: Document, existing: Document) -> Text? {
  id = try plurals.find_extra_form(new_sources, existing.texts)
  "Your plural form {id} isn't in the new source, so it's left out. Give your language's forms "
    + "with --plurals."
}
