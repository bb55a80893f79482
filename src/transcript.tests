// These tests run the real main, and read what it says about a trial that has failed.
import sim
import server/scenarios {
  CommandResult, FakeResponse, PeerRequest, Peers, peer_address, run_command, set_peer, write_file,
}
import ./main
import ./support/samples { plan_text, with_changes }

// Gives each step's requests these replies in turn, and then the last one again. A step with none
// succeeds.
shared data ScriptedStore {
  replies: Map<Text, List<FakeResponse>> = Map(),
  requests: Map<Text, Int> = Map(),  // by the last part of the path
}

ScriptedStore is Peers {
  fn respond(edit self, request: PeerRequest) -> FakeResponse {
    name = request.route.last() else panic("a route has a method")
    @requests.increment(name)
    number = @requests[name]
    replies = @replies.get(name) else return FakeResponse { body: "\{\"id\": \"c{number}\"\}" }
    replies[min(number, replies.size) - 1]
  }
}

with scenarios
with Peers = ScriptedStore {}

const shop = `
  {"steps": [
    {"name": "cart", "target_ms": 200, "keep": {"cart": "id"},
     "request": {"method": "POST", "path": "/carts"}},
    {"name": "add", "target_ms": 200, "request": {"method": "POST", "path": "/carts/${cart}/items"}},
    {"name": "checkout", "target_ms": 200, "keep": {"order": "id"},
     "request": {"method": "POST", "path": "/orders"}}
  ]}
  `

const aborted = "Aborted: the trial visit failed at"
const nothing_found = "Best passing rate: none\nFirst step to suffer: none seen\n"
const nothing_left = "Canceled 0 test orders.\nNothing is left to clean up.\n"

// `changes` are to the plan with the steps above, and `more` follows the store's address.
fn search(changes: Str = `{}`, more: Str = "", is_down: Bool = false) -> CommandResult {
  sim.set_max_delay(0ms)
  store = peer_address("store")
  plan = with_changes(plan_text(shop), changes)
  var run = CommandResult {}
  scenarios.run(main.main, autostart: false, files: [("plan.json", plan)], () => {
    write_file("accounts.csv", accounts_file)
    if is_down { set_peer("store", :down) }
    run = run_command("search plan.json --store {store}{more}")
  })

  run
}

// The report's lines above its findings.
fn failure_in(run: CommandResult) -> List<Text> {
  lines = run.stdout.cut_text("\n{nothing_found}").0.split('\n').map(line => Text(line))
  expect lines[0].starts_with(aborted) and run.stderr == ""
  lines
}

fn only_step(request: Str, keep: Str = `{}`) -> Text {
  step = "\"name\": \"browse\", \"target_ms\": 200, \"request\": {request}, \"keep\": {keep}"
  "\{\"cancel\": null, \"steps\": [\{{step}\}]\}"
}

const refused = "not sent, because the connection failed: connection refused"

test "the request is shown even if the store can't be reached" {
  (request, keep, line) = each(
    (`{"path": "/products"}`, `{}`, "GET /products"),
    (`{"method": "POST", "path": "/orders"}`, `{"order": "id"}`, "POST /orders"),
    (`{"path": "/search?q=red%20hat&page=2"}`, `{}`, "GET /search?q=red%20hat&page=2"),
    (`{"path": "/search?q=hat#top"}`, `{}`, "GET /search?q=hat"),
  )
  run = search(only_step(request, keep), each("", "/shop"), is_down: true)
  untracked = if keep == `{}` { "No step keeps an order, so no orders were tracked.\n" } else { "" }
  expect run == CommandResult {
    exit_code: 3,
    stdout: "{aborted} step browse: {refused}\n  Request: {line}\n"
      + "{nothing_found}{untracked}{nothing_left}",
  }
}

test "a request that can't be written isn't shown" {
  run = search(only_step(`{"path": "/a/../b"}`))
  expect run.exit_code == 3
    and failure_in(run) == ["{aborted} step browse: /a/../b isn't a valid path"]
}

test "an earlier request isn't shown in place of one that can't be written" {
  Peers.replies["items"] = [FakeResponse { status: 500 }]
  Peers.replies["carts"] =
    ["c1", "c2", ".."].map(id => FakeResponse { body: "\{\"id\": \"{id}\"\}" })
  expect failure_in(search()) == ["{aborted} step add: /carts/../items isn't a valid path"]
}

test "the request is the last visit's, with its values as they're sent" {
  busy = FakeResponse { status: 500, body: "busy" }
  Peers.replies["items"] = [busy, busy, FakeResponse { delay_ms: 60_000 }]
  is_escaped = each(false, true)
  if is_escaped {
    Peers.replies["carts"] = [FakeResponse { body: `{"id": "é/#\n"}` }]
  }

  cart = if is_escaped { "%C3%A9%2F%23%0A" } else { "c3" }
  expect failure_in(search())
    == ["{aborted} step add: timed out", "  Request: POST /carts/{cart}/items"]
  expect Peers.requests == Map.of_pairs([("carts", 3), ("items", 3)])
}

test "nothing is added if a trial visit succeeds, or for a level, a recovery or a cancel" {
  (busy, fine) = (FakeResponse { status: 500, body: "busy" }, FakeResponse {})
  (name, replies, ending): (Str, List<FakeResponse>, Str) = each(
    ("items", [busy, busy, fine], "The plan's highest rate passed"),
    ("items", [fine, busy], "Aborted on heavy errors."),
    ("items", List.filled(15, fine) + [busy], "Aborted: the store didn't recover"),
    ("cancel", [busy], "Aborted: the trial visit's order couldn't be canceled."),
  )
  Peers.replies[name] = replies
  report = search().stdout
  expect report.contains(ending)
    and not report.contains("Request:")
    and not report.contains("Reply:")
}

// ## The reply

test "the store's reason is shown under the request" {
  Peers.replies["items"] = [
    FakeResponse { status: 422, body: `{"error": "quantity must be at least 1"}` },
  ]
  expect search() == CommandResult {
    exit_code: 3,
    stdout: """
      Aborted: the trial visit failed at step add: status 422
        Request: POST /carts/c3/items
        Reply: \{"error": "quantity must be at least 1"\}
      {nothing_found}{nothing_left}
      """,
  }

  expect Peers.requests == Map.of_pairs([("carts", 3), ("items", 3)])
}

test "a 200 that lacks what its step keeps is shown, even after visits that got further" {
  no_id = FakeResponse { body: `{"cart_id": 7}` }
  cart = FakeResponse { body: `{"id": "c1"}` }
  Peers.replies["carts"] = [each(no_id, cart), no_id]
  Peers.replies["items"] = [FakeResponse { status: 500 }]
  expect failure_in(search()) == [
    "{aborted} step cart: the reply has no id",
    "  Request: POST /carts",
    `  Reply: {"cart_id": 7}`,
  ]
}

test "a checkout's reply is shown, and its order is still listed" {
  Peers.replies["orders"] = [FakeResponse { status: 500, body: "oops" }]
  run = search()
  expect failure_in(run)[1..] == ["  Request: POST /orders", "  Reply: oops"]
  expect run.exit_code == 4 and run.stdout.contains("3 unconfirmed")
}

test "a reply that isn't whole has no line" {
  sent: SendResult = each(
    :truncated(500, :ended_early),
    :truncated(200, :stalled),
    :lost(:no_response),
    :not_sent(:too_many),
  )
  var transcript = Transcript(Accounts.empty())
  transcript.note(samples.sample_plan().steps[0], sent, Session("v1", none, Accounts.empty()))
  expect transcript.latest_exchange(Accounts.empty())
    == Exchange { method: "POST", path: "/carts", reply: none }
}

// Returns the lines under the request's, when every add gets this body.
fn reply_lines(body: [u8]) -> List<Text> {
  Peers.replies["items"] = [FakeResponse { status: 500, binary_body: copy body }]
  copy failure_in(search())[2..]
}

test "the reply's line has 200 characters, with spaces for control characters" {
  (body, shown): (Text, Text) = each(
    ("é".repeat(200), "é".repeat(200)),
    ("é".repeat(201), "é".repeat(200) + "..."),
    ("😀".repeat(201), "😀".repeat(200) + "..."),
    ("a\r\nb", "a  b"),
    ("\u{0}\t\u{1b}[2J\u{7f}\u{85}\u{9f}\u{2028}\u{2029}\u{a0}", "   [2J     \u{a0}"),
    ("\n", " "),
    ("", "(empty)"),
  )
  expect reply_lines(body) == ["  Reply: {shown}"]
}

test "bytes that aren't UTF-8 become U+FFFD" {
  expect reply_lines([0xff, 'a', 0xc3]) == ["  Reply: \u{fffd}a\u{fffd}"]
}

test "whatever the store answers, its reply takes one short line" (piece: List<u8>, copies: u8) {
  body = concat(List.filled(copies, piece[..]))
  chars = body.utf8_lossy().char_list()
  shown = chars.first_items(200).map(char => {
    if char < ' ' or '\u{7f}' <= char < '\u{a0}' or "\u{2028}\u{2029}".contains("{char}") {
      " "
    } else {
      "{char}"
    }
  })

  ending = if chars.is_empty() { "(empty)" } else if chars.size > 200 { "..." } else { "" }
  expect reply_lines(body) == ["  Reply: {shown.join("")}{ending}"]
}

// ## Secrets

const accounts_file = """
  email,password
  ann@x,pw ann
  bob@x,pw bob
  cy@x,pw/é cy
  dee@x,pw dee
  eve@x,correct horse!
  fay@x,Z
  """

const signing_in = `
  {"steps.login":
     {"name": "login", "sign_in": true, "target_ms": 200, "keep": {"token": "token", "key": "key"},
      "request": {"method": "POST", "path": "/login?as=${email}&pw=${password}"}},
   "steps.add.request.path": "/carts/${cart}/items?t=${token}"}
  `

// The last trial visit is cy's.
fn search_signed_in() -> CommandResult { search(signing_in, " --accounts accounts.csv") }

fn logged_in(number: Int) -> FakeResponse {
  FakeResponse {
    headers: [("set-cookie", "sid=session-{number}; HttpOnly")],
    body: "\{\"token\": \"token-{number}\", \"key\": 900{number}\}",
  }
}

test "a path has the account's id, and the names of its secrets" {
  Peers.replies["login"] = [FakeResponse { status: 401 }]
  expect failure_in(search_signed_in())[1] == `  Request: POST /login?as=cy%40x&pw=${password}`
}

// A change that adds a sign-in step, which keeps nothing.
fn login_at(path: Str) -> Text {
  request = "\"request\": \{\"method\": \"POST\", \"path\": \"{path}\"\}"
  "\{\"steps.login\": \{\"name\": \"login\", \"sign_in\": true, \"target_ms\": 200, {request}\}\}"
}

test "a sign-in that can't reach the store is shown without its password or its fragment" {
  changes = login_at(`/login?as=${email}&pw=${password}#top`)
  run = search(changes, " --accounts accounts.csv", is_down: true)
  expect run.exit_code == 3
    and failure_in(run)
      == ["{aborted} step login: {refused}", `  Request: POST /login?as=cy%40x&pw=${password}`]
}

test "an invalid path that has a secret is shown as the plan has it" {
  path = `/login/${visit}/${email}/${password}/..`
  run = search(login_at(path), " --accounts accounts.csv")
  expect run.exit_code == 3
    and failure_in(run) == ["{aborted} step login: {path} isn't a valid path"]
}

test "a kept value is filled in unless it holds a secret" {
  (id, shown) =
    each(("c3", "c3"), ("session-1", `${cart}`), ("of-token-1", `${cart}`), ("pw dee", `${cart}`))
  Peers.replies["login"] = [logged_in(1)]
  Peers.replies["carts"] = [FakeResponse { body: "\{\"id\": \"{id}\"\}" }]
  Peers.replies["items"] = [FakeResponse { status: 500 }]
  expect failure_in(search_signed_in())[1] == "  Request: POST /carts/{shown}" + `/items?t=${token}`
}

test "the visit's id is filled in, whatever the secrets are" {
  Peers.replies["a"] = [FakeResponse { status: 500, headers: [("set-cookie", "seen=-trial-2")] }]
  expect failure_in(search(only_step(`{"path": "/a?by=${visit}"}`)))[1].ends_with("-trial-2")
}

test "a reply's secrets are hidden, whichever visit or account they belong to" {
  secret = each(
    `pw/é cy`,
    `pw\/\u00e9 cy`,
    "pw%2F%C3%A9%20cy",
    "pw ann",
    "pw dee",
    "token-3",
    "token-1",
    "9003",
    "session-3",
    "session-2",
  )
  Peers.replies["login"] = [1, 2, 3].map(number => logged_in(number))
  Peers.replies["items"] = [FakeResponse { status: 403, body: "cy@x can't use {secret} for c3" }]
  expect failure_in(search_signed_in())[2] == "  Reply: cy@x can't use *** for c3"
}

test "a cookie is hidden in the reply that sets, replaces or removes it" {
  Peers.replies["carts"] = [
    FakeResponse { headers: [("set-cookie", `sid="s%3Aold"`)], body: `{"id": "c3"}` },
  ]
  (cookie, repeated) = each(
    ("other=fresh-one", "fresh-one"),
    ("sid=fresh-one", "s%3Aold"),
    ("sid=; Max-Age=0", "s:old"),
  )
  Peers.replies["items"] = [
    FakeResponse { status: 401, headers: [("set-cookie", cookie)], body: "<{repeated}>" },
  ]
  expect failure_in(search())[2] == "  Reply: <***>"
}

test "a cookie's value of under 8 bytes isn't a secret" {
  headers =
    ["items_in_cart=1", "a=abcdefg", "b=stuvwxyz"].map(cookie => (Text("set-cookie"), Text(cookie)))
  Peers.replies["carts"] = [FakeResponse { headers, body: `{"id": "c13"}` }]
  Peers.replies["items"] = [FakeResponse { status: 422, body: "at least 1, abcdefg, stuvwxyz" }]
  expect failure_in(search())[1..]
    == ["  Request: POST /carts/c13/items", "  Reply: at least 1, abcdefg, ***"]
}

test "a column, or what a sign-in keeps, is a secret however short, even if it's a cookie too" {
  Peers.replies["login"] = [
    FakeResponse { headers: [("set-cookie", "t=T")], body: `{"token": "T", "key": 7}` },
  ]
  Peers.replies["items"] = [FakeResponse { status: 422, body: "T, 7 and Z" }]
  expect failure_in(search_signed_in())[2] == "  Reply: ***, *** and ***"
}

test "a cart's id that's also a cookie is still listed, and shown in an invalid path" {
  Peers.replies["carts"] = [
    FakeResponse { headers: [("set-cookie", "cart=9f8e7d6c")], body: `{"id": "9f8e7d6c"}` },
  ]
  if each(true, false) {
    expect failure_in(search(`{"steps.add.request.path": "/carts/${cart}/a b"}`))
      == ["{aborted} step add: /carts/9f8e7d6c/a b isn't a valid path"]
  } else {
    Peers.replies["orders"] = [FakeResponse { status: 500 }]
    store = peer_address("store")
    scenarios.run(main.main, autostart: false, files: [("plan.json", plan_text(shop))], () => {
      _ = run_command("search plan.json --store {store}")
      expect scenarios.read_file("test-orders/cleanup.jsonl") is some(list)
        and list.count(`"cart":"9f8e7d6c"`) == 3
    })
  }
}

test "a refused sign-in's reply is shown, without what the step keeps" {
  (status, body, shown) = each(
    (401, `{"error": "invalid_credentials"}`, `{"error": "invalid_credentials"}`),
    (401, `{"error": "wrong password"}`, `{"error": "wrong password"}`),
    (403, `{"token": "t-1", "key": 77}`, `{"token": "***", "key": ***}`),
    (400, `{"token": "t\u002d1"}`, `{"token": "***"}`),
  )
  Peers.replies["login"] = [FakeResponse { status, body }]
  expect failure_in(search_signed_in())[2] == "  Reply: {shown}"
}

test "a sign-in's reply is hidden whole if its status is below 400, whatever it holds" {
  status = each(200, 302)
  body = each(
    `{"access_token": "eyJh.bGci", "user": "cy", "expires_in": 3600}`,
    `{"data": {"tokens": ["Bearer eyJh.bGci"]}}`,
    `{"token": "eyJh.bGci", "token": "eyJh.bGci", "key": 7}`,
    `Notice: undefined index {"token": "abc12345"}`,
    `{"access": "JWT abc12345"}`,
    `{"access": "abc12345"}`,
    `eyJh.bGci`,
    `{"error": "wrong password", "state": "locked"}`,
    `<p>Please sign in</p>`,
    "",
  )
  Peers.replies["login"] = [FakeResponse { status, body }]
  expect failure_in(search_signed_in())[2]
    == if body.is_empty() { "  Reply: (empty)" } else { "  Reply: ***" }
}

test "a password is hidden if a form's escapes are escaped again" {
  (body, shown) = each(
    (`{"got":"p=correct\u002Bhorse%21"}`, `{"got":"p=***"}`),
    ("next=correct%2Bhorse%2521", "next=***"),
  )
  Peers.replies["login"] = [FakeResponse { status: 400, body }]
  expect failure_in(search_signed_in())[2] == "  Reply: {shown}"
}

test "no part of a secret shows at the cut" {
  padding = "é".repeat(each(193..=200))
  Peers.replies["login"] = [FakeResponse { status: 401, body: "{padding}pw/é cy" }]
  ending = match padding.char_count() {
    193 => "***"
    200 => "..."
    else => "***..."
  }

  expect failure_in(search_signed_in())[2] == "  Reply: {padding}{ending}"
}
