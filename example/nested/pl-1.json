{
  "@@locale": "pl",
  "file.save": "Zapisz",
  "file.count_one": "{{count}} plik",
  "file.count_few": "{{count}} pliki",
  "file.count_other": "{{count}} pliku",
  "tips": ["Przeciągnij plik"]
}
