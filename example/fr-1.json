{
  "button.save": "Enregistrer",
  "trial.ends": "Votre essai gratuit se termine dans 14 jours.",
  "greeting": "Bonjour, {name} !",
  "theme.pick": "Choisissez une couleur pour ce projet",
  "file.delete": "Supprimer ce fichier ? Cette action est irréversible.",
  "folder.delete": "Supprimer ce dossier ? Cette action est irréversible.",
  "plan.price": "Passez à l'offre supérieure pour 4,99 $ par mois",
  "upload.limit": "Les fichiers peuvent atteindre 500 Mo.",
  "inbox.count": "{count, plural, one {# nouveau message} other {# nouveaux messages}}",
  "share.sent": "{sender} a partagé {fichier} avec vous"
}
