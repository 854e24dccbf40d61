// How an article's name is shown to a person, so that they can type it back exactly.
import json
import unicode

// The unsafe characters are those that a table drops or replaces.
fn needs_quotes(name: Str) -> Bool {
  name.starts_with(`"`)
    or unicode.trim(name) != name
    or name.chars.any(character => character.is_unsafe_to_print())
}

fn escaped(character: Char) -> Text {
  if character is '"' | '\\' { return "\\{character}" }
  if not character.is_unsafe_to_print() { return "{character}" }

  // As in JSON, a character that's too high for four digits is written as a surrogate pair.
  "{character}".to_utf16().map(unit => "\\u{Int(unit).hex(4)}").join("")
}

pub fn shown(name: Str) -> Text {
  if needs_quotes(name) { "\"{name.chars.map(escaped).join("")}\"" } else { name }
}

// Returns none if the text begins with a quote, but isn't a JSON string.
pub fn read(typed: Str) -> Text? {
  if not typed.starts_with(`"`) { return typed }
  json.decode_strict<Text>(typed) catch _ { return none }
}
