import csv
import web { Http }
import ./accounts { Accounts }

// Sends a request with this header. Returns the result, and the value that the store got.
fn send_header(name: Text) -> (web.SendResult, Text?) {
  request = Request { path: "/", headers: Map.of_pairs([(name, Text(`Bearer ${visit}`))]) }
  var http = web.FakeHttp { replies: [web.reply(200)] }
  sent = with Http = edit http {
    Store("http://store.example", 1s).send(request, Session("v1", none, Accounts.empty()))
  }

  (sent, http.sent.first()?.header(name))
}

test "a request may have an Authorization header, and no other credential" {
  expect send_header(each("Authorization", "authorization")) is (:response(_), some("Bearer v1"))
  expect send_header(each("Cookie", "Proxy-Authorization", "DPoP", "Host")) is (:invalid(_), none)
}

test "whatever a secret has in it or after it, a refusal doesn't quote it" (
  inside: Text,
  after: Text,
) {
  var file = csv.Writer.for_programs(',')
  file.write_row(["id", "key"])
  file.write_row(["ann", "hunter2{inside}"])
  session = Session("v1", "ann", accounts.parse(file.take_text()))

  text = `${key}` + after
  request = each(
    Request { path: "/{text}" },
    Request { path: "/?{text}" },
    Request { path: "/", headers: Map.of_pairs([(Text("Authorization"), text)]) },
  )
  with Http = web.FakeHttp { replies: [web.reply(200)] } {
    // It may quote the plan's own text, which isn't secret.
    reason = Store("http://store.example", 1s).send(request, session).describe()
    expect reason.count("hunter2") <= after.count("hunter2")
  }
}
