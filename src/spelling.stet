// Tells whether two names, of people or of topics, would be taken for the same one.
import unicode

pub fn looks_same(a: Str, b: Str) -> Bool { unicode.name_key(a) == unicode.name_key(b) }
