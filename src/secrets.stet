// Finds secrets in what the store has said, so that the rest of it can be printed.
import html
import json
import web
import ./cookies
import ./plan { Step }
import ./template { text_of }

// A longer secret is known by its beginning.
const max_secret_bytes = 800

// An escape such as &#x00000021; has twelve bytes for one, and a secret may be escaped twice.
const max_escaped_bytes = max_secret_bytes * 12 * 12

const longest_html_escape = "&CounterClockwiseContourIntegral;"

// A shorter cookie, such as items_in_cart=1, isn't a secret. This counts just its value.
const min_cookie_bytes = 8

pub type Secrets { known: Set<List<u8>> = Set(), sizes: Set<Size> = Set() }

pub fn Secrets.new() -> Secrets { Secrets {} }

// A header drops the spaces around a value, so the store may repeat it without them.
pub fn Secrets.add(edit self, secret: Str) {
  bytes = secret.trim().first_bytes(max_secret_bytes).bytes
  if bytes.is_empty() { return }
  @known.add(copy bytes)
  @sizes.add(bytes.size)
}

// Adds a reply's cookies, and what its step keeps if that's a sign-in step.
pub fn Secrets.add_from(edit self, step: Step, response: web.Response) {
  for header in response.headers.all("set-cookie") {
    written = cookies.value_in(header) else continue
    if written.size < min_cookie_bytes { continue }

    // The store may speak of a cookie as it was before it was quoted or escaped.
    value = written.trim_chars("\"")
    @add(value)
    if value.percent_decode() is some(decoded) { @add(decoded) }
  }

  if not step.sign_in { return }
  for _, value in step.kept_from(response.body) { @add(text_of(value)) }
}

pub fn Secrets.appear_in(self, text: Str) -> Bool { @covered_bytes(text, text.size).has(true) }

// Returns the first `size` bytes of `text`, with *** for each stretch that's part of a secret, even
// of one that runs past the cut.
pub fn Secrets.hide(self, text: Str, size: Size) -> Text {
  is_covered = @covered_bytes(text, size)
  var shown = List<u8>()
  for at in 0..size {
    if not is_covered[at] {
      shown.push(text[at])
    } else if at == 0 or not is_covered[at - 1] {
      shown.extend("***")
    }
  }

  shown.into_text() else panic("a secret covers whole characters")
}

// Returns whether each of the first `size` bytes is part of a secret.
fn Secrets.covered_bytes(self, text: Str, size: Size) -> List<Bool> {
  var is_covered = List.filled(size, false)
  for reading in readings_of(text.first_bytes(size + max_escaped_bytes)) {
    for start, source in reading.sources {
      if source >= size { break }

      // There are far fewer sizes than secrets, of which each account has some.
      for length in @sizes {
        if reading.bytes.slice(start, start + length) is some(bytes) and @known.has(bytes) {
          for at in source..min(reading.sources[start + length], size) { is_covered[at] = true }
        }
      }
    }
  }

  is_covered
}

// A text with some of its escapes undone. `sources` has where each byte came from in the original
// text, and then that text's size.
data Reading { bytes: List<u8>, sources: List<Size> }

// HTML reads a few numbers as other characters, such as &#128; as €. A store may not mean that, so
// `html_by_code` takes each number for a code point.
type Escaping = json | url | form | html | html_by_code

// Returns the text as it's written, and with each one or two kinds of escaping undone.
fn readings_of(text: Str) -> List<Reading> {
  written = Reading { bytes: copy text.bytes, sources: List.filled_by(text.size + 1, at => at) }
  var readings: List<Reading> = [written]
  for outer in Escaping.all {
    once = written.without(outer)
    readings.push_unique(once)
    for inner in Escaping.all { readings.push_unique(once.without(inner)) }
  }

  readings
}

fn Reading.without(self, escaping: Escaping) -> Reading {
  var bytes = List<u8>(), sources = List<Size>(), at = 0
  while at < @bytes.size {
    (meaning, size) = escape_at(@bytes[at..], escaping) else (copy @bytes[at..at + 1], 1)
    bytes.extend(meaning)
    sources.grow_by(meaning.size, @sources[at])
    at += size
  }

  sources.push(@sources[at])
  Reading { bytes, sources }
}

// If `text` begins with an escape, returns what it stands for, and its size.
fn escape_at(text: [u8], escaping: Escaping) -> (List<u8>, Int)? {
  match (escaping, text[0]) {
    (:json, '\\') => {
      is_pair = text.first_items(4).lower_ascii() is ['\\', 'u', 'd', '8' | '9' | 'a' | 'b']
      size = if is_pair { 12 } else if text.starts_with(`\u`) { 6 } else { 2 }
      escape = try text.slice(0, size)?.utf8()
      ((try json.try_decode<Text>("\"{escape}\"")).into_bytes(), size)
    }
    (:url | :form, '%') => (try (try text.slice(0, 3)).percent_decode(), 3)
    (:form, '+') => (copy " ".bytes, 1)
    (:html | :html_by_code, '&') => {
      size = (try text.first_items(longest_html_escape.size).find(';')) + 1
      escape = try text[..size].utf8()
      meaning = if escaping is :html_by_code and char_numbered(escape) is some(char) {
        "{char}"
      } else {
        html.unescape(escape)
      }

      // A few references stand for two characters.
      is_one_reference = meaning != escape and escape.count("&") == 1 and meaning.char_count() <= 2
      if is_one_reference { (meaning.into_bytes(), size) } else { none }
    }
    else => none
  }
}

// Reads a reference such as &#33; or &#x21;.
fn char_numbered(reference: Str) -> Char? {
  number = (try reference.strip_prefix("&#")).trim_suffix(";").lower_ascii()
  code = if number.strip_prefix("x") is some(hex) {
    hex.parse_digits(16)
  } else {
    number.parse_digits(10)
  }

  Char.of(try u32.of(try code))
}
