expect tidy("  Gate \t key\n") == "Gate key"

table Piece    | typed: Str     | pasted: Str {
  letter       | "e"            | "e"
  capital      | "E"            | "E"
  space        | " "            | "\u{a0}"
  accent       | "é"            | "e\u{301}"
  two_accents  | "ệ"            | "e\u{302}\u{323}"
  hangul       | "한"           | "\u{1112}\u{1161}\u{11ab}"
  soft_hyphen  | ""             | "\u{ad}"
  may_break    | ""             | "\u{200b}"
  must_join    | ""             | "\u{2060}"
  // These do change what's drawn, so they have to stay.
  fraction     | "½"            | "½"
  joined_emoji | "👩\u{200d}🚒" | "👩\u{200d}🚒"
}

test "pasted words are tidied to just what would be typed for them" (pieces: List<Piece>) {
  (typed, pasted) = (pieces.map(it => it.typed).join(""), pieces.map(it => it.pasted).join(""))
  expect tidy(pasted) == typed.words().list().join(" ")
}
