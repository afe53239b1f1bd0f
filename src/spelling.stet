// Tells whether two names, of people or of topics, would be taken for the same one, and what a
// person's name may be made of.
import unicode

// Ignores case, the kind and amount of space between words, and characters that don't show.
pub fn looks_same(a: Str, b: Str) -> Bool { as_read(a) == as_read(b) }

fn as_read(name: Str) -> Text {
  var shown = ""
  for letter in name.chars {
    is_control = unicode.category(letter) is :control and not letter.is_space()
    if not is_control and not unicode.is_default_ignorable(letter) { shown.push_char(letter) }
  }

  // NFKC turns a no-break space, or any other kind, into a plain one.
  unicode.name_key(unicode.nfkc(shown).words().list().join(" "))
}

// Returns the first character that has no place in a person's name. A symbol may be blank, and a
// control may reorder the letters, so either could disguise a colleague's name from `looks_same`.
pub fn stray_character(name: Str) -> Char? {
  for character in name.chars {
    is_joiner = character is '\u{200C}' | '\u{200D}'  // Persian and Indic names need these.
    if not is_joiner and not suits_a_name(unicode.category(character)) { return character }
  }

  none
}

fn suits_a_name(category: unicode.Category) -> Bool {
  match category {
    :uppercase_letter | :lowercase_letter | :titlecase_letter => true
    :modifier_letter | :other_letter => true
    :nonspacing_mark | :spacing_mark | :enclosing_mark => true
    :decimal_number | :space_separator => true
    :connector_punctuation | :dash_punctuation | :open_punctuation | :close_punctuation => true
    :initial_punctuation | :final_punctuation | :other_punctuation => true
    else => false
  }
}
