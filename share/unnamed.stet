// What a survey calls a group that nobody has named, as in "Unnamed 1".
import ./naming { is_number, reading }

const word = "Unnamed"

pub fn name(number: Int) -> Text { "{word} {number}" }

// The number in what `name` gave.
pub fn number_in(full_name: Str) -> Text {
  Text(full_name.strip_prefix("{word} ") else panic("that isn't an unnamed group's name"))
}

// Whether it reads as an unnamed group's name. This isn't part of GroupName, since an earlier
// release may have saved such a name.
pub fn is_reserved(typed: Str) -> Bool {
  shown = reading(typed)
  shown.strip_prefix("{reading(word)} ") is some(rest) and is_number(rest)
}
