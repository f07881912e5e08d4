// How the names of posts and groups are compared.
import unicode

// What's left of a name for someone who reads it. That has no capitals, no characters that show
// nothing, and one space between words. Two names are the same if their readings are.
pub fn reading(name: Str) -> Text {
  var shown = ""
  for c in name.chars {
    if not shows_nothing(c) { shown.push_char(c) }
  }

  unicode.name_key(unicode.words(shown).join(" "))
}

// Whether it reads as digits and nothing else.
pub fn is_number(name: Str) -> Bool {
  shown = reading(name)
  not shown.is_empty() and shown.chars.all(unicode.is_digit)
}

fn shows_nothing(c: Char) -> Bool {
  unicode.is_default_ignorable(c) or (unicode.category(c) is :control and not c.is_space())
}
