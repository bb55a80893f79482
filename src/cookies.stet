// Keeps the cookies that a store's replies set. They go by name alone.
import time

pub type Jar { cookies: Map<Text, Text> = Map() }

pub fn Jar.new() -> Jar {
  claim result.header() is none

  Jar {}
}

// Takes in one Set-Cookie header, unless it's malformed.
pub fn Jar.receive(edit self, header: Str, now: Moment) {
  (cookie, attributes) = header.cut(';')
  (name, value) = name_and_value(cookie) else return
  if name.is_empty() or has_control(name) or has_control(value) { return }

  if has_expired(attributes else "", now) {
    @cookies.retain((kept, _) => kept != name)
  } else {
    @cookies[name] = value
  }
}

// Returns the Cookie header's value, or none if there are no cookies.
pub fn Jar.header(self) -> Text? {
  if @cookies.is_empty() { return none }
  @cookies.map((name, value) => "{name}={value}").join("; ")
}

// Returns the value in a Set-Cookie header, whether or not a jar would keep it.
pub fn value_in(header: Str) -> Str? { name_and_value(header.cut(';').0)?.1 }

fn name_and_value(text: Str) -> (Str, Str)? {
  (name, value) = text.cut('=')
  (name.trim(), (try value).trim())
}

fn has_control(text: Str) -> Bool { text.bytes.any(byte => byte is 0..=31 | 127) }

// As in a browser, an attribute that can't be read is ignored, and of the rest the last counts.
fn has_expired(attributes: Str, now: Moment) -> Bool {
  var by_age: Bool? = none, by_date = false
  for attribute in attributes.split(';') {
    (name, value) = name_and_value(attribute) else continue
    if name.equals_no_case_ascii("max-age") { by_age = is_zero_or_less(value) else by_age }
    if name.equals_no_case_ascii("expires") and parse_date(value) is some(date) {
      by_date = date <= now
    }
  }

  by_age else by_date
}

// Returns none unless it's a whole number, which may be too long for an Int.
fn is_zero_or_less(number: Str) -> Bool? {
  digits = number.trim_prefix("-").bytes
  if digits.is_empty() or not digits.all(digit => digit.is_digit()) { return none }
  number.starts_with("-") or digits.all(digit => digit == '0')
}

const date_separators = ascii_set(" \t,-/")

// Finds a date's parts by their shapes, much as RFC 6265 says to. `time.parse_http` refuses some
// forms that stores use to remove a cookie, and takes the year 70 for 2070.
fn parse_date(text: Str) -> Moment? {
  parts = text.split_in(date_separators).list()
  [day, year, ..] = parts.filter_map(part => part.parse_digits(10)) else return none
  century = if year < 70 { 2000 } else if year < 100 { 1900 } else { 0 }
  month = try time.month_names.find_where(name => {
    parts.any(part => part.first_bytes(3).equals_no_case_ascii(name.first_bytes(3)))
  })

  clock = try parts.first_where(part => part.has(':'))
  [hour, minute, second] = clock.split(':').filter_map(part => part.to_int()) else return none
  date = try time.Date.of(century + year, month + 1, day)
  date.at(try time.TimeOfDay.of(hour, minute, second))
}
