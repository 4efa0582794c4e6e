// What areas, places and employees are called. A name has one spelling, and is safe in a URL.

pub type Name = Text
  where is_name(it), "must be 1 to 40 lower-case letters, digits, dots, dashes or underscores"

const name_characters = ascii_set_where(c => c is 'a'..='z' | '0'..='9' | '.' | '-' | '_')

fn is_name(text: Str) -> Bool {
  1 <= text.size <= 40 and text[0] != '.' and text.bytes.all(c => name_characters.has(c))
}

expect ["ann.lee", "room-2b", "a".repeat(40)].all(text => is_name(text))
expect not ["", "Ann", "a b", "a/b", "..", "a".repeat(41)].any(text => is_name(text))
