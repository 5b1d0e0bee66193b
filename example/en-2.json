{
  "button.save": "Save",
  "trial.ends": "Your free trial ends in 30 days.",
  "greeting": "Hello again, {user}!",
  "theme.pick": "Pick a color for this project",
  "trash.confirm": "Delete this file? You can't undo this.",
  "folder.delete": "Delete this folder and its files? You can't undo this.",
  "plan.price": "Upgrade for $6.50 a month",
  "upload.limit": "Files can be up to 2 GB.",
  "inbox.count": "{count, plural, one {# unread message} other {# unread messages}}",
  "share.sent": "{sender} shared {file} with you",
  "sync.offline": "You're offline. Changes will sync later."
}
