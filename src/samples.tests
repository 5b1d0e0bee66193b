// A small release, which several modules' tests share.
import ./catalog
import ./release { Release }
import ./review { Review }
import ./saved { Saved }

// Two ids went with the wording of "delete", so it isn't renamed, and has an exact match to borrow.
pub const old_json = `
  {
    "save": "Save",
    "trial": "Your trial ends in 14 days.",
    "greeting": "Hello, {name}!",
    "colour": "Pick a colour",
    "gone": "Delete this file?",
    "gone_too": "Delete this file?"
  }
  `

pub const new_json = `
  {
    "save": "Save",
    "trial": "Your trial ends in 30 days.",
    "greeting": "Welcome back, {user}!",
    "colour": "Pick a color",
    "delete": "Delete this file?"
  }
  `

pub const french_json = `
  {
    "save": "Enregistrer",
    "trial": "Votre essai se termine dans 14 jours.",
    "greeting": "Bonjour, {name} !",
    "colour": "Choisissez une couleur",
    "gone": "Supprimer ce fichier ?"
  }
  `

pub fn texts_of(contents: Str) -> catalog.Catalog { catalog.parse(contents).texts }

pub fn review_of(
  old_sources: Str,
  new_sources: Str,
  existing: Str,
  saved: Saved = Saved.empty(),
) -> Review {
  Release.new(
    catalog.parse(old_sources),
    catalog.parse(new_sources),
    catalog.parse(existing),
    saved,
  ).review
}

pub fn french_review() -> Review { review_of(old_json, new_json, french_json) }

// Saves `review`, and starts another session on that file.
pub fn resumed(review: Review, old_sources: Str, new_sources: Str, existing: Str) -> Review {
  review_of(old_sources, new_sources, existing, saved.decode(review.to_saved().encode()))
}
