// A store for the tests that run the whole command.
import server/scenarios { FakeResponse, PeerRequest, Peers }

pub shared data FakeStore { open_orders: Set<Text> = Set() }

pub FakeStore is Peers {
  fn respond(edit self, request: PeerRequest) -> FakeResponse {
    match request.route {
      ["POST", "orders", order, "cancel"] => {
        FakeResponse { status: if @open_orders.swap_remove(order) { 200 } else { 404 } }
      }
      else => FakeResponse { status: 404 }
    }
  }
}
