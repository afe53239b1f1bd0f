table Invisible      | text: Str {
  nothing            | ""
  soft_hyphen        | "\u{AD}"
  zero_width_space   | "\u{200B}"
  joiner             | "\u{200D}"
  direction_mark     | "\u{200E}"
  hangul_filler      | "\u{3164}"
  variation_selector | "\u{FE0F}"
  control            | "\u{1}"
}

table Space | text: Str {
  plain     | " "
  doubled   | "  "
  tab       | "\t"
  no_break  | "\u{A0}"
  thin      | "\u{2009}"
}

data Disguise {
  before: Invisible,
  after: Invisible,
  space: Space,
  is_upper: Bool,
  is_decomposed: Bool,
}

// Changes how a word is encoded, and what's around it, but not how it reads.
fn Disguise.apply(self, word: Str) -> Text {
  cased = if @is_upper { unicode.upper(word) } else { Text(word) }
  encoded = if @is_decomposed { unicode.nfd(cased) } else { cased }
  var disguised = Text(@before.text)
  for letter in encoded.chars { disguised.add("{letter}{@after.text}") }
  disguised + @space.text
}

test "a name is recognized in any disguise, and isn't taken for another" (
  first: Disguise,
  last: Disguise,
) {
  disguised = first.apply("Zoë") + last.apply("Lee")
  expect looks_same(disguised, "Zoë Lee")
  for other in ["Zoe Lee", "ZoëLee", "Zoë Le", "Zoë"] { expect not looks_same(disguised, other) }
}
