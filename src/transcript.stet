// Remembers a trial's latest request, so that a failure can be shown without sending it again.
import json
import unicode
import web { SendResult }
import ./accounts { Accounts }
import ./plan { Step, visit_name }
import ./secrets { Secrets }
import ./session { Session }
import ./template { Values, fill_path_in_part, names_in, text_of }

const max_reply_chars = 200

// A request as it may be printed, with the beginning of its reply if a whole one came.
pub data Exchange { method: Text, path: Text, reply: Text? }

// `values` are those that the session doesn't treat as secrets.
data Noted { step: Step, sent: SendResult, account: Text?, values: Values }

pub type Transcript {
  latest: Noted? = none,
  secrets: Secrets,  // They outlast their sessions, since the store may still repeat an old one.
}

pub fn Transcript.new(accounts: Accounts) -> Transcript {
  var secrets = Secrets()
  accounts.add_secrets_to(edit secrets)
  Transcript { secrets }
}

pub fn Transcript.note(edit self, step: Step, sent: SendResult, session: Session) {
  claim @latest is some(noted) and identical(noted.step, step) and identical(noted.sent, sent)

  if sent is :response(response) { @secrets.add_from(step, response) }
  @latest = Noted { step, sent, account: session.account, values: session.listed }
}

// Returns none if the latest request couldn't be written.
pub fn Transcript.latest_exchange(self, accounts: Accounts) -> Exchange? {
  claim (result is not none) == (@latest is some(noted) and noted.sent is not :invalid(_))
  claim if result is some(exchange) {
    @latest is some(noted) and (exchange.reply is not none) == (noted.sent is :response(_))
  }

  // A sign-in that wasn't refused may have a token anywhere in its reply, so none of that is shown.
  claim if @latest is some(noted)
      and noted.step.sign_in
      and noted.sent is :response(response)
      and response.status < 400 {
    result?.reply == if response.body.is_empty() { "(empty)" } else { "***" }
  }

  // Whatever the store answers, it can't add a line to the report.
  claim if result?.reply is some(reply) { not reply.has('\n') and not reply.has('\r') }

  noted = try @latest
  if noted.sent is :invalid(_) { return none }

  Exchange {
    method: noted.step.request.method,
    path: @path_of(noted, accounts),
    reply: if noted.sent is :response(response) {
      excerpt(noted.step, response, @secrets)
    } else {
      none
    },
  }
}

fn Transcript.path_of(self, noted: Noted, accounts: Accounts) -> Text {
  path = noted.step.request.path

  // The store chose what a step kept, and a cart's id may be its cookie too.
  var shown = noted.values
  shown.retain((name, value) => {
    name == visit_name or names_in(path).has(name) and not @secrets.appear_in(text_of(value))
  })

  if noted.account is some(id) { shown[accounts.columns[0]] = json.encode_raw(id) }

  fill_path_in_part(path, shown).cut('#').0  // A fragment isn't sent.
}

fn excerpt(step: Step, response: web.Response, secrets: Secrets) -> Text {
  if response.body.is_empty() { return "(empty)" }
  if step.sign_in and response.status < 400 { return "***" }

  text = response.body.utf8_lossy()
  size = unicode.char_indices(text).get(max_reply_chars)?.0 else text.size
  on_one_line(secrets.hide(text, size) + if size < text.size { "..." } else { "" })
}

fn on_one_line(text: Str) -> Text {
  claim not result.has('\n') and not result.has('\r')

  var line = ""
  for char in text.chars {
    line.push_char(if is_control(char) { ' ' } else { char })
  }

  line
}

// The last two are Unicode's separators, at which some readers break a line.
fn is_control(char: Char) -> Bool { Int(char) is 0..=0x1f | 0x7f..=0x9f | 0x2028 | 0x2029 }
