// Tells whether two names, of people or of topics, would be taken for the same one.
import unicode

// Ignores case, the kind and amount of space between words, and characters that don't show.
pub fn looks_same(a: Str, b: Str) -> Bool { as_read(a) == as_read(b) }

fn as_read(name: Str) -> Text {
  var shown = ""
  for letter in name.chars {
    is_control = unicode.category(letter) is :control and not letter.is_space()
    if not is_control and not unicode.is_default_ignorable(letter) { shown.push_char(letter) }
  }

  // NFKC turns a no-break space, or any other kind, into a plain one.
  unicode.name_key(unicode.nfkc(shown).words().list().join(" "))
}
