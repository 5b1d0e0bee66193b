table Piece | text: Str           | words: Str {
  plain     | "file"              | "file"
  elided    | "l’été"             | "l’été"
  quoted    | "'a'"               | "a"
  amount    | "$1,000.50."        | "1,000.50"
  chinese   | "文件"              | "文 件"
  dash      | "—"                 | ""
  braced    | `x{total, number}y` | "x y"
  variable  | `{ $count }`        | ""
  unescaped | `{{- name}}`        | ""
  tripled   | `{{{name}}}`        | ""
  printf    | "%(count)d"         | ""
  choice    | `{n, plural, =1 {one file} other {{n} files}}` | "one file files"
}

test "a message's words are just those of its pieces" (pieces: List<Piece>) {
  message = pieces.map(piece => piece.text).join(each(" ", "\n", "\u{a0}", " / "))
  expect split(message) == pieces.flat_map(piece => piece.words.words().list())
}

test "every kana is a word of its own, at full or half width" {
  for (first, last) in [(0x3041, 0x30ff), (0xff66, 0xff9d)] {
    for code in first..=last {
      kana = Char.of(u32(code)) else panic("these aren't surrogates")
      if unicode.is_letter(kana) { expect split("A{kana}1") == ["A", "{kana}", "1"] }
    }
  }
}

test "a long-vowel mark isn't part of the Latin word after it" {
  expect split("ユーザーID") == ["ユ", "ー", "ザ", "ー", "ID"]
}
