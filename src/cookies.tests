import web

fn noon() -> Moment {
  time.parse("2027-01-08T12:00:00Z") else panic("that's a time")
}

// The Cookie header that follows these Set-Cookie headers.
fn sent_after(headers: [Str]) -> Text? {
  var jar = Jar()
  for header in headers { jar.receive(header, noon()) }
  jar.header()
}

expect sent_after([]) is none
expect sent_after(["a=1; Path=/x; Secure", "A=2", "a=3; Domain=other.test"]) == "a=3; A=2"
expect sent_after([` a = "x y" ; HttpOnly`, "b=c==", "empty="]) == `a="x y"; b=c==; empty=`

test "a Max-Age of 0 or less removes a cookie, as does a past Expires with no Max-Age" {
  attributes = each(
    "Max-Age=0",
    "max-age = -1",
    "Max-Age=-99999999999999999999",
    "Max-Age=60; Max-Age=00; Max-Age=soon",
    "Max-Age=0; Expires=Fri, 31 Dec 9999 23:59:59 GMT",
    "Expires=Fri, 08 Jan 2027 11:59:59 GMT",
    "EXPIRES=Thu, 01-Jan-1970 00:00:01 GMT; Max-Age=",
    "expires=Thursday, 01-Jan-70 00:00:01 GMT",
    "Expires=Thu, 01 Jan 1970 00:00:00 -0000",
    "Expires=Sun Nov  6 08:49:37 1994",
  )
  expect sent_after(["a=1", "b=2", "c=3", "a=gone; {attributes}"]) == "b=2; c=3"
}

test "no other attribute removes a cookie" {
  attributes = each(
    "Max-Age=1",
    "Max-Age=99999999999999999999",
    "Max-Age=-",
    "Max-Age",
    "Max-Age=60; Expires=Thu, 01 Jan 1970 00:00:00 GMT",
    "Expires=Thu, 01 Jan 1970 00:00:00 GMT; Max-Age=60",
    "Expires=Fri, 08 Jan 2027 12:00:01 GMT",
    "Expires=Tue, 01-Jan-69 00:00:00 GMT",
    "Expires=Mon, 31 Feb 1970 00:00:00 GMT",
    "Expires=0",
    "Path=/Max-Age=0",
  )
  expect sent_after(["a=1", "a=2; {attributes}"]) == "a=2"
}

test "a malformed cookie is ignored" {
  expect sent_after(["a=1", each("", "a", "=2", "a; Max-Age=0", "; a=2", "a=\u{7f}")]) == "a=1"
}

test "no cookie can keep a later request from being sent" (name: Text, value: Text, date: Text) {
  header = sent_after(["{name}={value}; Expires={date}"]) else return
  credential_headers = web.allow_credential_headers()
  web.Request { headers: [("cookie", header[..])], credential_headers }.check()
}

test "every HTTP date is read" (seconds: u32) {
  moment = Moment.from_seconds(seconds)
  expect parse_date(time.format_http(moment)) == moment
}
