// Mends the faults that one event's data can put in a server's JSON. Such a page can't just be
// refused, since the server would only send it again.
import json

const word_bytes = ascii_set_where(c => c is 'a'..='z' | 'A'..='Z' | '0'..='9' | '+' | '-' | '.')

// Escapes the control bytes in texts, and turns each NaN or infinity into null, and whatever isn't
// valid text into U+FFFD. It closes nothing, so a page that was cut short still isn't JSON.
pub fn mend(page: [u8]) -> List<u8> {
  var mended = List<u8>(), rest = page
  while rest.first() is some(first) {
    token = rest[..token_size(rest)]
    rest = rest[token.size..]
    if first == '"' {
      add_text(edit mended, token)
    } else if is_non_number(token) {
      mended.extend("null")
    } else {
      mended.extend(token)
    }
  }

  json.make_strict(mended.utf8_lossy(), :null)
}

// A token is a quoted text, a comment, a word or number, or else one byte. `make_strict` drops the
// comments, so a quote in one doesn't begin a text.
fn token_size(rest: [u8]) -> Int {
  if rest.starts_with(`"`) {
    var at = 1
    while at < rest.size and rest[at] != '"' {
      at += if rest[at] == '\\' { 2 } else { 1 }
    }

    return min(at + 1, rest.size)
  }

  if rest.starts_with("//") { return rest.find_or_end('\n') }
  if rest.starts_with("/*") {
    return rest[2..].find_bytes("*/").map(at => at + 4) else rest.size
  }

  max(rest.skip(0, word_bytes), 1)
}

fn is_non_number(token: [u8]) -> Bool {
  word = token.strip_prefix("-") else token.strip_prefix("+") else token
  ["nan", "inf", "infinity"].any(name => word.equals_no_case_ascii(name))
}

fn add_text(edit mended: List<u8>, text: [u8]) {
  var is_escaped = false
  for byte in text {
    if byte >= ' ' {
      mended.push(byte)
    } else if is_escaped {
      mended.extend("ufffd")  // There's no telling what a backslash means before a control byte.
    } else {
      mended.extend("\\u{byte.hex(4)}")
    }

    is_escaped = byte == '\\' and not is_escaped
  }
}
