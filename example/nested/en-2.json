{
  "file": {
    "save": "Save",
    "@save": {"description": "A verb, on a button"},
    "count_one": "{{count}} file",
    "count_other": "{{count}} files"
  },
  "tips": ["Drag a file", "Press Enter"]
}
