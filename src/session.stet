// What one shopper carries from request to request.
import json
import web
import ./accounts { Accounts }
import ./cookies { Jar }
import ./plan { Step, visit_name }
import ./template { Values }

pub type Session {
  pub readonly account: Text?,
  pub readonly listed: Values,  // what goes on the cleanup list with an order
  secrets: Values,              // what may only be sent to the store
  jar: Jar,
}
  claim every method { @account == old @account }

pub fn Session.new(visit: Str, account: Text?, accounts: Accounts) -> Session {
  claim result.account == account and result.cookie_header() is none
  claim every name, _ in result.listed { name == "visit" }

  secrets: Values = match account {
    some(id) => accounts.values_of(id) else panic("a session's account was supplied")
    none => Map()
  }

  listed: Values = Map.of_pairs([(visit_name, json.encode_raw(visit))])
  Session { account, listed, secrets, jar: Jar() }
}

// Returns the session for canceling an order that was listed with these values.
pub fn Session.for_order(self, take listed: Values) -> Session { Session { ..self, listed } }

pub fn Session.has(self, name: Str) -> Bool { @listed.has(name) or @secrets.has(name) }

// A secret replaces a listed value of the same name, such as a stale token in an older list.
pub fn Session.values_with_secrets(self) -> Values {
  var values = @listed
  for name, value in @secrets { values[name] = value }
  values
}

pub fn Session.cookie_header(self) -> Text? { @jar.header() }

// Takes a reply's cookies, and the values that its step keeps.
pub fn Session.keep(edit self, step: Step, sent: web.SendResult) {
  // Nothing from a sign-in step is listed, and from another step just what it keeps.
  claim every name: Text {
    if step.sign_in or not step.keep.has(name) {
      identical(@listed.get(name), (old @listed).get(name))
    }
  }

  :response(response) = sent else return
  for header in response.headers.all("set-cookie") { @jar.receive(header, Clock.now()) }

  // `classify` reports what's missing.
  for name, value in step.kept_from(response.body) {
    if step.sign_in { @secrets[name] = value } else { @listed[name] = value }
  }
}
