// A small release, which several modules' tests share.
import ./catalog
import ./review { Review }

pub const old_json = `
  {
    "save": "Save",
    "trial": "Your trial ends in 14 days.",
    "greeting": "Hello, {name}!",
    "colour": "Pick a colour",
    "gone": "Delete this file?"
  }
  `

pub const new_json = `
  {
    "save": "Save",
    "trial": "Your trial ends in 30 days.",
    "greeting": "Welcome back, {user}!",
    "colour": "Pick a color",
    "delete": "Delete this file?"
  }
  `

pub const french_json = `
  {
    "save": "Enregistrer",
    "trial": "Votre essai se termine dans 14 jours.",
    "greeting": "Bonjour, {name} !",
    "colour": "Choisissez une couleur",
    "gone": "Supprimer ce fichier ?"
  }
  `

pub fn review_of(old_sources: Str, new_sources: Str, existing: Str) -> Review {
  Review.new(catalog.parse(old_sources), catalog.parse(new_sources), catalog.parse(existing))
}

pub fn french_review() -> Review { review_of(old_json, new_json, french_json) }
