{
  "button.save": "Save",
  "trial.ends": "Your free trial ends in 14 days.",
  "greeting": "Hello, {name}!",
  "theme.pick": "Pick a colour for this project",
  "file.delete": "Delete this file? You can't undo this.",
  "folder.delete": "Delete this folder? You can't undo this.",
  "plan.price": "Upgrade for $4.99 a month",
  "upload.limit": "Files can be up to 500 MB.",
  "inbox.count": "{count, plural, one {# new message} other {# new messages}}",
  "share.sent": "{sender} shared {file} with you"
}
