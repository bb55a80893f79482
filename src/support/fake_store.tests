// A store for the tests that run the whole command.
import net
import sim
import tls { Tls }
import server/scenarios { FakeResponse, PeerRequest, Peers }
import ./fake_members { Members }

// For this stretch of time, the store takes `delay` longer over a step's requests.
pub data Slowdown {
  step: Text,
  from: Duration = 0s,
  until: Duration = 1h,
  delay: Duration = 300ms,
  origin: Moment? = none,  // what `from` and `until` count from, if not the first level's start
}

fn Slowdown.covers(self, at: Moment, level_start: Moment?) -> Bool {
  (@origin else level_start) is some(origin) and @from <= at - origin < @until
}

pub shared data FakeStore {
  has_members: Bool = false,  // Its customers have to sign in.
  members: Members = Members {},
  checkout_response: FakeResponse? = none,  // given in place of taking an order
  checkout_time: Duration = 0s,  // Checkouts take this long each, and wait in one line.
  slow_visits: List<Text> = [],  // Their carts take a second. They're named without the run's id.
  slowdowns: List<Slowdown> = [],
  level_start: Moment? = none,  // when the first level's first visit browsed or signed in
  busy_until: Moment = Moment.epoch(),
  arrivals: Map<Text, Moment> = Map(),  // when each visit began
  cart_owners: Map<Text, Text> = Map(),
  checked_out: Set<Text> = Set(),
  orders_placed: Int = 0,
  order_carts: Map<Text, Text> = Map(),
  open_at_arrival: Map<Text, Size> = Map(),  // how many orders were open as each visit began
  open_orders: Set<Text> = Set(),
  last_preorder: Int = 100,  // Preorders have their own numbers.
  open_preorders: Set<Text> = Set(),
  cancel_statuses: Map<Text, List<Int>> = Map(),  // given to an order's cancels, the last one first
  cancel_answers: List<(Text, Int)> = [],         // each cancel's order, and the status that it got
  replies_due: List<Moment> = [],                 // when each request that's open will be answered
  most_open: Size = 0,
  sets_cookies: Map<Text, List<Text>> = Map(),  // by step
  cookies_seen: Map<Text, Set<Text>> = Map(),   // by step, each Cookie header, or "" for none
}

pub FakeStore is Peers {
  fn respond(edit self, request: PeerRequest) -> FakeResponse {
    if @has_members and @refusal_of(request) is some(status) { return @members.refuse(status) }

    match request.route {
      ["POST", "login"] => {
        if request.text_at("shopper").cut('-').1 == "1-0" {
          @level_start = @level_start else request.at
        }

        @finish("login", request, @members.log_in(request))
      }
      ["GET", "products", visit] => {
        if visit.cut('-').1 == "1-0" { @level_start = request.at }
        @finish("browse", request, FakeResponse {})
      }
      ["POST", "carts"] => @finish("cart", request, @open_cart(request))
      ["POST", "carts", cart, "items"] => {
        expect @cart_owners.get(cart) == request.header("x-shopper")  // It's their own cart.
        @finish("add", request, FakeResponse {})
      }
      ["POST", "verify"] => FakeResponse { body: `{"key": "secret-key"}` }
      ["GET", "shop", "find"] => FakeResponse { body: "<html>" }
      ["POST", "orders"] => @finish("checkout", request, @check_out(request))
      ["POST", "orders", order, "cancel"] => @finish("cancel", request, @cancel(order))
      ["POST", "preorders"] => {
        @last_preorder += 1
        @open_preorders.add("{@last_preorder}")
        FakeResponse { status: 201, body: "\{\"id\": {@last_preorder}\}" }
      }
      ["POST", "preorders", preorder, "cancel"] => FakeResponse {
        status: if @open_preorders.swap_remove(preorder) { 200 } else { 404 },
      }
      else => FakeResponse { status: 404 }
    }
  }
}

fn FakeStore.refusal_of(self, request: PeerRequest) -> Int? {
  if request.route is not ["POST", "verify" | "carts" | "orders", ..] { return none }
  email = @members.sender_of(request) else return 401
  if request.route is ["POST", "orders", order, "cancel"]
      and @members.order_owners.get(order) != email {
    return 403
  }

  if request.route is ["POST", "carts", _, "items"] {
    expect request.text_at("sku") == "secret-sku-{email}"
  }

  none
}

fn FakeStore.finish(
  edit self,
  step: Str,
  request: PeerRequest,
  take response: FakeResponse,
) -> FakeResponse {
  @cookies_seen.get_or_insert(step, Set()).add(request.header("cookie") else "")
  for cookie in @sets_cookies.get_or_insert(step, []) {
    response.headers.push(("Set-Cookie", cookie))
  }

  reply = @slowed(step, request, response)
  @replies_due.retain(due => due > request.at)
  @replies_due.push(request.at + Duration.from_ms(reply.delay_ms))
  @most_open = max(@most_open, @replies_due.size)
  reply
}

fn FakeStore.slowed(self, step: Str, request: PeerRequest, response: FakeResponse) -> FakeResponse {
  slowdown = @slowdowns.first_where(slowdown => {
    slowdown.step == step and slowdown.covers(request.at, @level_start)
  }) else return response

  FakeResponse { ..response, delay_ms: response.delay_ms + slowdown.delay.ms() }
}

fn FakeStore.open_cart(edit self, request: PeerRequest) -> FakeResponse {
  visit = request.text_at("shopper")
  expect not @arrivals.has(visit)  // Visits that shared an id would share a line of the list.
  @arrivals[visit] = request.at
  @open_at_arrival[visit] = @open_orders.size

  cart = "c/{@cart_owners.size}"  // The slash has to be escaped in a path.
  @cart_owners[cart] = visit
  delay_ms = if @slow_visits.any(name => visit.cut('-').1 == name) { 1000 } else { 0 }
  FakeResponse { status: 201, body: "\{\"cart\": \{\"id\": \"{cart}\"\}\}", delay_ms }
}

fn FakeStore.check_out(edit self, request: PeerRequest) -> FakeResponse {
  cart = request.text_at("cart")
  expect @cart_owners.get(cart) == request.text_at("shopper")
  expect @checked_out.add(cart)  // No order is placed twice.
  if @checkout_response is some(response) { return response }

  @orders_placed += 1
  @order_carts["{@orders_placed}"] = cart
  @open_orders.add("{@orders_placed}")
  if @members.sender_of(request) is some(email) {
    @members.order_owners["{@orders_placed}"] = email
  }

  @busy_until = max(@busy_until, request.at) + @checkout_time
  delay = @busy_until - request.at
  FakeResponse { status: 201, body: "\{\"id\": {@orders_placed}\}", delay_ms: delay.ms() }
}

fn FakeStore.cancel(edit self, order: Str) -> FakeResponse {
  status = @cancel_statuses.get_or_insert(order, []).pop()
    else if @open_orders.swap_remove(order) { 200 } else { 404 }
  @cancel_answers.push((order, status))
  FakeResponse { status }
}

// The TLS of a store that's too busy to finish any handshake from this time on.
pub data HangingTls { from: Moment }

pub HangingTls is Tls {
  fn connect(
    self,
    _connection: net.Conn,
    _name: net.Host,
    _protocols: [Str],
    _trust: tls.TrustStore?,
    _identity: tls.Identity?,
  ) -> Tls.connect {
    if Clock.now() >= @from { Sim.delay(60_000) }
    :secured
  }

  forward load_identity,
    identity_from_pem,
    identity_with_same_key,
    release,
    load_trust,
    any_trust,
    any_roots,
    any_name,
    plus_system_roots,
    client_versions,
    server_versions,
    optional_client_certificate,
    share_session,
    hello,
    accept,
    server_certificates,
    sign_handshake,
    peer_names,
    peer_certificate,
    peer_chain,
    agreed,
    export_keying_material,
    ending
}
