// Puts the three catalogs and the saved review together, for her language.
import ./catalog { Catalog, Document, Hint, Hints }
import ./histories { saved_history }
import ./message { Message }
import ./plurals
import ./renames
import ./review { Review }
import ./saved { Saved }
import ./shape { Route, Shape, text_at }

pub data Release {
  review: Review,
  hints: Hints,
  shape: Shape,   // that of the export
  locale: Text?,  // as JSON
  warning: Text?,
}

// Her plural forms are those of `saved`.
pub fn Release.new(
  take old_sources: Document,
  take new_sources: Document,
  existing: Document,
  saved: Saved,
) -> Release {
  // Each form that she needs has a place in the export, and a message that's approved or counted.
  claim if succeeds and saved.plurals is some(her_forms) {
    every route: Route {
      plurals.covers(result.shape, old new_sources.shape, route, her_forms)
        and if text_at(result.shape, route) is some(id) {
          result.review.messages.any(message => message.id == id)
        }
    }
  }

  // A message that has a translation, existing or saved, keeps it and gets none from another id.
  claim if succeeds {
    every message in result.review.messages {
      if is_translated(message.id, existing.texts, saved) {
        has_just_those_of(message, message.id, existing.texts, saved)
      }
    }
  }

  // A message has another id's translations only if it was renamed from that id. If it was, and the
  // files have nothing for its new id, it has them all.
  claim if succeeds {
    before = plurals.contents(old old_sources, saved.plurals)
    after = plurals.contents(old new_sources, saved.plurals)
    every message in result.review.messages {
      (has_just_those_of(message, message.id, existing.texts, saved) or any old_id, _ in before {
        renames.is_rename(old_id, message.id, before, after)
          and has_just_those_of(message, old_id, existing.texts, saved)
      })
        and every old_id, _ in before {
          if renames.is_rename(old_id, message.id, before, after)
              and not existing.texts.has(message.id)
              and saved_history(saved, message.id).is_empty() {
            has_just_those_of(message, old_id, existing.texts, saved)
          }
        }
    }
  }

  warning = if saved.plurals is none { plurals_warning(new_sources, existing) } else { none }
  renamed = renames.find(
    plurals.contents(old_sources, saved.plurals),
    plurals.contents(new_sources, saved.plurals),
  )
  old_wordings = plurals.old_wordings(old_sources, new_sources.texts, saved.plurals)
  var Document { shape, texts, hints, .. } = if saved.plurals is some(her_forms) {
    plurals.expand(new_sources, her_forms)
  } else {
    new_sources
  }

  for id, old_id in renamed { hints.get_or_insert(id, Hint {}).renamed_from = old_id }
  review = Review.new(old_wordings, texts, existing.texts, saved, renamed)
  prove every message in review.messages {
    id = histories.origin(old_wordings, existing.texts, saved, renamed, message.id)
    has_just_those_of(message, id, existing.texts, saved)
  }

  prove every message in review.messages {
    has_just_those_of(message, message.id, existing.texts, saved)
      or (renamed.get(message.id) is some(old_id)
        and has_just_those_of(message, old_id, existing.texts, saved))
  }

  Release { review, hints, shape, locale: existing.locale, warning }
}

spec fn is_translated(id: Str, existing: Catalog, saved: Saved) -> Bool {
  not saved_history(saved, id).is_empty() or (existing.get(id) else "") != ""
}

// The message has the translations that the files give `id`, and no others.
spec fn has_just_those_of(message: Message, id: Str, existing: Catalog, saved: Saved) -> Bool {
  known = saved_history(saved, id)
  text = existing.get(id) else ""
  (every translation in known { message.history.has(translation) })
    and (text == "" or message.history.any(found => found.text == text))
    and every found in message.history { known.has(found) or existing.get(id) == found.text }
}

fn plurals_warning(new_sources: Document, existing: Document) -> Text? {
  id = try plurals.find_extra_form(new_sources, existing.texts)
  "Your plural form {id} isn't in the new source, so it's left out. Give your language's forms "
    + "with --plurals."
}
