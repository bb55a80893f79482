import web { Http }
import ./accounts { Accounts }

// Sends a request with this header. Returns the result, and the value that the store got.
fn send_header(name: Text) -> (web.SendResult, Text?) {
  request = Request { path: "/", headers: Map.of_pairs([(name, Text(`Bearer ${visit}`))]) }
  var http = web.FakeHttp { replies: [web.reply(200)] }
  sent = with Http = edit http {
    Store("http://store.example", 1s).send(request, Session("v1", none, Accounts.empty()))
  }

  (sent, http.sent.first()?.header(name))
}

test "a request may have an Authorization header, and no other credential" {
  expect send_header(each("Authorization", "authorization")) is (:response(_), some("Bearer v1"))
  expect send_header(each("Cookie", "Proxy-Authorization", "DPoP", "Host")) is (:invalid(_), none)
}
