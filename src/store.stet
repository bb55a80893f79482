// Sends the plan's requests to the store under test.
import error
import web
import ./plan { Request }
import ./session { Session }
import ./template { fill }

pub type Store { api: web.Client, pub readonly address: Text }

pub fn Store.new(url: Url, timeout: Duration) -> Store {
  // A failure is counted and not hidden by a retry, and the plan sets a request's time limit.
  claim if succeeds {
    result.api.retry is none
      and result.api.max_rate is none
      and result.api.network is none
      and result.api.timeout == timeout
  }

  site = web.site(url)
  address = site.address_of("/") else panic("a site has an address")
  if Str(url).contains("?") { fail error.other("the store's URL can't have a query") }

  Store { api: web.Client { site, timeout }, address: address.trim_suffix("/") }
}

// A request that can't be written with the session's values is :invalid.
pub fn Store.send(self, request: Request, session: Session) -> web.SendResult {
  // Whatever its method, the client may not send a request again and report only the second try.
  claim before web.Client.send(_, _, call) { call.effect is :once }
  claim web.Client.send.calls.size <= 1

  @fill_and_send(request, session) catch missing { :invalid("{missing.name} has no value") }
}

fn Store.fill_and_send(self, request: Request, session: Session) -> web.SendResult {
  values = session.values_with_secrets()
  path = @api.site.path_to(@address + fill(request.path, :path, values)) else {
    // This is printed, so a path that has a secret is shown as the plan has it.
    shown = fill(request.path, :path, session.listed) catch _ { request.path }
    return :invalid("{shown} isn't a valid path")
  }

  var headers = request.headers.map((name, value) => (name, fill(value, :header, values)))
  if refusal_of(headers) is some(reason) { return :invalid(reason) }
  if session.cookie_header() is some(cookies) { headers.push(("cookie", cookies)) }

  body = if request.body is some(template) { fill(template.text(), :body, values) } else { "" }
  @api.send(path, web.Request {
    method: request.method,
    headers: headers.map(header => (header.0[..], header.1[..])),
    body: if request.body is none { :empty } else { :bytes("application/json", body) },
    effect: :once,
    credential_headers: web.allow_credential_headers(),
  })
}

pub fn has_timed_out(sent: web.SendResult) -> Bool {
  sent is :timed_out | :not_sent(:timed_out) | :truncated(_, :timed_out | :stalled | :out_of_time)
}

// Of the headers that the client takes for credentials, a plan may only have Authorization.
fn refusal_of(headers: [(Text, Text)]) -> Text? {
  for (name, value) in headers {
    if name.equals_no_case_ascii("authorization") { continue }
    web.Request { headers: [(name[..], value[..])] }.check() catch reason { return "{reason}" }
  }

  none
}
