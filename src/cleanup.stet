// Cancels the listed orders. One that can't be canceled stays on the list.
import random
import tasks
import ./journal { Orders }
import ./orders { Entry }
import ./plan { Plan, Request }
import ./store { Store }

const batch_size = 16
const rounds = 3
const pause_between_rounds = 5s

pub data Canceler {
  plan: read Plan,
  store: read Store,
  visit_prefix: Str,
  // The trial's order is new, so a 4xx means that the cancel is wrong, and not that it's gone.
  is_trial: Bool = false,
}

// Tries each order a few times, and returns how many it canceled.
pub fn Canceler.cancel_all(self) -> Int {
  var canceled = @cancel_once()
  for _ in 1..rounds {
    if @is_done() or tasks.sleep(pause_between_rounds) is not :woke { break }
    canceled += @cancel_once()
  }

  canceled
}

// Whether there's no order left that it should cancel.
pub fn Canceler.is_done(self) -> Bool { @plan.cancel is none or @remaining().is_empty() }

fn Canceler.remaining(self) -> List<Entry> { Orders.cancelable(@store.address, @visit_prefix) }

// Tries each order once, and returns how many it canceled.
pub fn Canceler.cancel_once(self) -> Int {
  // Nobody else's order is canceled.
  claim before Canceler.cancel(_, _, entry) {
    any Orders.cancelable(address, visit_prefix) returned own {
      address == @store.address
        and visit_prefix == @visit_prefix
        and any listed in own { identical(listed, entry) }
    }
  }

  request = @plan.cancel else return 0

  // In the list's order, a batch of stuck orders would end every pass at the same place.
  var shuffled = @remaining(), rng = random.new(Random.bytes(8).load_le64(0))
  rng.shuffle(edit shuffled)

  var canceled = 0
  for batch in shuffled.chunks(batch_size) {
    if tasks.is_canceled() { break }

    // A batch is finished even after Ctrl-C, or orders that it had canceled would stay listed.
    results = tasks.uncanceled(forever, () => tasks.map(batch, entry => @cancel(request, entry)))
    canceled += results.count(result => result is :canceled)

    // A store that has hung would make every other batch wait out the timeout too.
    if results.all(result => result is :no_answer) { break }
  }

  canceled
}

type CancelResult = canceled | refused | no_answer

fn Canceler.cancel(self, request: Request, entry: Entry) -> CancelResult {
  claim before Store.send(_, _, values) { identical(values, entry.values) }

  // An order leaves the list only once the store has confirmed its cancellation.
  claim before Orders.note(noted) {
    noted.visit == entry.visit
      and last Store.send(_, _, _) returned sent
      and sent.status() is some(status)
      and (200 <= status <= 299 or @plan.already_canceled_statuses.any(listed => listed == status))
      and (status < 400 or not @is_trial)
  }

  match @store.send(request, entry.values) {
    :response(response) if @confirms(response.status) => {
      // If this isn't saved, a later cleanup only cancels the order again.
      _ = Orders.note(Entry { state: :cleared, store: entry.store, visit: entry.visit })
      :canceled
    }
    :timed_out | :not_sent(:timed_out) | :canceled(_) => :no_answer
    else => :refused
  }
}

fn Canceler.confirms(self, status: u16) -> Bool {
  if @is_trial and status >= 400 { return false }
  200 <= status <= 299 or @plan.already_canceled_statuses.any(listed => listed == status)
}
