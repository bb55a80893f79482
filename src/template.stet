// Carries values, such as a cart's id, from the store's replies into later requests. A template is
// a text in which ${name} stands for a value.
import json

// A text or a number. It stays JSON, so that a number keeps its type and all of its digits.
pub type Value = json.RawJson

pub type Values = Map<Text, Value>

pub fn text_of(value: Value) -> Text { json.try_decode<Text>(value.text()) else value.json() }

// Returns the text or number at a place such as "cart.id" or "items.0.sku".
pub fn value_at(reply: json.Doc, place: Str) -> Value? {
  var node = reply.root()
  for part in place.split('.') {
    node = if node.value() is :list(_) { node.item(try part.to_int()) } else { node.at(part) }
  }

  match node.value() {
    :text(text) if not text.is_empty() => json.encode_raw(text)
    :number(digits) => json.RawJson.read_json(digits)
    else => none
  }
}

// Splits a template at its first ${name}, into the text before it, the name and the rest.
fn cut_at_name(template: Str) -> (Str, Str, Str)? {
  (before, opened) = template.cut_text("$\{")
  (name, rest) = (try opened).cut('}')
  (before, name, try rest)
}

pub fn names_in(template: Str) -> List<Text> {
  var names = List<Text>(), rest = template
  while cut_at_name(rest) is some((_, name, after)) {
    names.push(name)
    rest = after
  }

  names
}

// Where a template is used, which decides how its values are escaped.
pub type Use = path | header | body

pub data MissingValue { name: Text }

pub fn fill(template: Str, use: Use, values: Values) -> Text {
  fill_with(template, use, values, name => fail MissingValue { name })
}

// Fills in the values that it has, and leaves each other ${name} as it is.
pub fn fill_path_in_part(template: Str, values: Values) -> Text {
  fill_with(template, :path, values, name => "$\{{name}\}")
}

fn fill_with<E>(
  template: Str,
  use: Use,
  values: Values,
  if_missing: fn(Str) -> Text fails E,
) -> Text fails E {
  var filled = "", rest = template
  while cut_at_name(rest) is some((before, name, after)) {
    filled.add(before)
    rest = after
    match values.get(name) {
      none => filled.add(if_missing(name))
      some(value) if use is :body and is_whole_json_value(before, after) => {
        // The value replaces the quotes too, so that a number goes back as a number.
        _ = filled.pop()
        filled.add(value.text())
        rest = after[1..]
      }
      some(value) => filled.add(escape(text_of(value), use))
    }
  }

  filled + rest
}

// Whether a name is alone in a JSON string that isn't an object's key.
fn is_whole_json_value(before: Str, after: Str) -> Bool {
  opens = before.ends_with(`"`) and not before.ends_with(`\"`)
  opens and after.starts_with(`"`) and not after[1..].trim_start().starts_with(":")
}

fn escape(text: Str, use: Use) -> Text {
  match use {
    :path => text.percent_encode()
    :header => text
    :body => {
      quoted = json.quote(text)
      quoted[1..quoted.size - 1]
    }
  }
}
