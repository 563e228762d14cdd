// Writes a run's ids and inputs so that a reviewer can't take them for others, or for the report's
// own words. What's in quotes is a JSON string.
import json
import unicode

// A case's id, or an input's name.
pub fn name(text: Str) -> Text {
  claim if every c in text.char_list() { c is 'a'..='z' | 'A'..='Z' | '0'..='9' | '-' | '_' } {
    result == text
  }

  if text.char_list().any(c => c is ' ' | ',' or is_unclear(c)) { quoted(text) } else { text }
}

pub fn names(texts: [Text]) -> Text { texts.map(text => name(text)).join(", ") }

// An input's value, which is empty if it's blank.
pub fn value(text: Str) -> Text {
  if text.is_empty() { return "blank" }

  is_like_wording = text == "blank"
    or text.words().has("or")
    or text.starts_with("at least")
    or text.starts_with("at most")
  if is_like_wording or text.char_list().any(c => is_unclear(c)) { quoted(text) } else { text }
}

fn is_unclear(c: Char) -> Bool { c is ';' | '"' | '\\' or is_hidden(c) }

// It can't be seen, or passes for a plain space.
fn is_hidden(c: Char) -> Bool {
  c is not ' '..='~' and (not unicode.is_printable(c) or unicode.is_default_ignorable(c))
}

fn quoted(text: Str) -> Text {
  var written = ""
  for c in json.quote(text).chars {
    if is_hidden(c) {
      for unit in "{c}".to_utf16() { written += "\\u{unit.hex(4)}" }
    } else {
      written.push_char(c)
    }
  }

  written
}
