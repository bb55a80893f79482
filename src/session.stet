// What one shopper carries from request to request.
import json
import web
import ./cookies { Jar }
import ./plan { Step, visit_name }
import ./template { Values, value_at }

pub type Session {
  pub readonly listed: Values,  // what goes on the cleanup list with an order
  jar: Jar,
}

pub fn Session.new(visit: Str) -> Session {
  claim result.cookie_header() is none

  Session { listed: Map.of_pairs([(visit_name, json.encode_raw(visit))]), jar: Jar() }
}

// Returns the session for canceling an order that was listed with these values.
pub fn Session.for_order(self, take listed: Values) -> Session { Session { ..self, listed } }

pub fn Session.has(self, name: Str) -> Bool { @listed.has(name) }

pub fn Session.cookie_header(self) -> Text? { @jar.header() }

// Takes a reply's cookies, and the values that its step keeps.
pub fn Session.keep(edit self, step: Step, sent: web.SendResult) {
  :response(response) = sent else return
  for header in response.headers.all("set-cookie") { @jar.receive(header, Clock.now()) }

  if step.keep.is_empty() { return }
  reply = json.parse(response.body) catch _ { return }  // `classify` reports what's missing.
  for name, place in step.keep {
    if value_at(reply, place) is some(value) { @listed[name] = value }
  }
}
