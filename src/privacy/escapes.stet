// Decodes what's left in a text that was pasted from a link or a web page.
import html

const escape_starts = ascii_set("%&")
const name_bytes = ascii_set_where(byte => byte is '#' | '0'..='9' | 'a'..='z' | 'A'..='Z')

// What an escape stands for, and the bytes that it takes.
data Escape { text: Text, size: Size }

// The one character that `rest` begins by escaping, which takes up to four `%XX`.
fn percent_escape(rest: Str) -> Escape? {
  var bytes = List<u8>()
  for triple in rest.bytes.first_items(12).chunks(3) {
    ['%', _, _] = triple else break
    bytes.push(u8(triple[1..].parse_digits(16) else break))
  }

  (char, size) = try bytes.decode_char(0)
  Escape { text: "{char}", size: 3 * size }
}

// The character that a name such as "#39" or "#x27" stands for.
fn numbered_char(name: Str) -> Char? {
  digits = (try name.strip_prefix("#")).lower_ascii()
  code = try if digits.strip_prefix("x") is some(hex) {
    hex.parse_digits(16)
  } else {
    digits.parse_digits(10)
  }

  Char.of(try u32.of(code))
}

fn html_reference(rest: Str) -> Escape? {
  end = rest.bytes.skip(1, name_bytes)
  if rest.get(end) != some(';') { return none }
  name = rest[1..end]
  if name is not "nbsp" | "amp" | "apos" and numbered_char(name) is none { return none }
  Escape { text: html.unescape(rest[..end + 1]), size: end + 1 }
}

// Decodes percent escapes, HTML's numeric references, &nbsp;, &amp; and &apos;. That's done in one
// pass, so what an escape stands for never begins another. A malformed one is plain text.
pub fn decode(text: Str) -> Text {
  var decoded = "", rest = text
  while rest.find_in(escape_starts) is some(at) {
    decoded.add(rest[..at])
    rest = rest[at..]
    found = if rest[0] == '%' { percent_escape(rest) } else { html_reference(rest) }
    escape = found else Escape { text: rest[..1], size: 1 }
    decoded.add(escape.text)
    rest = rest[escape.size..]
  }

  decoded + rest
}

test "decoding never lengthens a text, and leaves one with no escapes as it is" (pieces: List<u8>) {
  alphabet = ["%", "&", "#", ";", "x", "0", "2", "9", "C3", "A9", "amp", "é"]
  text = pieces.map(piece => Text(alphabet[Int(piece) % alphabet.size])).join("")
  expect decode(text).size <= text.size
  if not text.has('%') and not text.has(';') { expect decode(text) == text }
}
