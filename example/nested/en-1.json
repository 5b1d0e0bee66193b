{
  "file": {"save": "Save", "count_one": "{{count}} file", "count_other": "{{count}} files"},
  "tips": ["Drag a file"]
}
