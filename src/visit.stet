// One shopper's way through the plan's steps.
import tasks
import web { SendResult }
import ./accounts { Accounts }
import ./journal/journal { Orders }
import ./orders { Entry }
import ./plan { Plan, Step, order_name }
import ./session { Session }
import ./statistics { Sample }
import ./store { Store, has_timed_out }
import ./template { Values }

// What all the visits of one run share. `run_id` begins each visit's id.
pub data Shoppers { plan: read Plan, store: read Store, accounts: read Accounts, run_id: Str }

pub type Event =
  | leaving(step: Size, due: MonotonicTime)              // A request is about to be sent.
  | exchanged(read Step, read SendResult, read Session)  // It has its result, sent or not.
  | ended(Sample)

// Why a request couldn't be sent. An exhausted worker has no file descriptor, port or memory left.
pub data Unsent { reason: Text, is_exhausted: Bool }

pub type Ending =
  | completed
  | failed(step: Size, reason: Text)
  | unsent(Unsent)  // The worker is at fault, and not the store.
  | interrupted

// The first step is due at `start`, and each later one when the step before it has ended. A step's
// pause puts that off. The visit stops at its first failure, since later steps build on it.
pub fn Shoppers.visit(
  self,
  name: Str,
  account: Text?,
  start: MonotonicTime,
  observe: fn(Event),
) -> Ending {
  // A step's due time doesn't depend on when the worker got to it.
  claim before sleep_until(due) {
    position = Shoppers.send.calls.size
    position < @plan.steps.size
      and if position == 0 {
        due == start + @plan.steps[0].pause_ms
      } else {
        last Shoppers.send returned (_, ended) and due == ended + @plan.steps[position].pause_ms
      }
  }

  // A visit is complete only if every step was sent, and succeeded.
  claim if result is :completed {
    Shoppers.send.calls.size == @plan.steps.size and every classify returned kind { kind is :ok }
  }

  claim (result is :unsent(_)) == (classify returned :unsent(_))

  // A visit has one new session, and its requests and its order are its own account's.
  claim Session.new.calls.size == 1 except [observe]
  claim before Store.send(_, _, sender) { sender.account == account } except [observe]
  claim before Orders.append(entry) {
    entry.account == account and has_no_secret(@plan, entry.values)
  } except [observe]

  // Its order is listed with its plan's checkout.
  claim before Orders.append(entry) { entry.checkout == @plan.checkout() } except [observe]

  id = "{@run_id}-{name}"
  var session = Session(id, account, @accounts)
  var due = start
  for position, step in @plan.steps {
    due += step.pause_ms
    if not sleep_until(due) { return :interrupted }

    (sent, ended) = @send(step, id, edit session, () => observe(:leaving(position, due)))
    observe(:exchanged(step, sent, session))
    delay = ended - due
    match classify(step, sent, session) {
      :ok => observe(:ended(Sample { step: position, delay, outcome: :ok }))
      :failed(outcome, reason) => {
        observe(:ended(Sample { step: position, delay, outcome }))
        return :failed(position, reason)
      }
      :unsent(reason) => {
        is_exhausted = sent is :not_sent(:too_many)
        return :unsent(Unsent { reason: "step {step.name}: {reason}", is_exhausted })
      }
      :interrupted => return :interrupted
    }

    due = ended
  }

  :completed
}

spec fn has_no_secret(plan: Plan, values: Values) -> Bool {
  every name, _ in values {
    name == "visit" or any step in plan.steps { not step.sign_in and step.keep.has(name) }
  }
}

// Claims name this, to tell the worker's readings of the clock from the HTTP client's.
pub fn read_clock() -> MonotonicTime {
  claim last Clock.monotonic returned now and result == now

  Clock.monotonic()
}

// Returns false if the task is canceled.
pub fn sleep_until(due: MonotonicTime) -> Bool {
  left = due - read_clock()
  if left > 0s { tasks.sleep(left) is :woke } else { not tasks.is_canceled() }
}

// Sends a step's request, and adds what it keeps to `session`. Returns the result, and when it
// came.
fn Shoppers.send(
  self,
  step: Step,
  id: Str,
  edit session: Session,
  on_leaving: fn(),
) -> (SendResult, MonotonicTime) {
  // A step that keeps an order's id can't go round the list.
  claim before Store.send(_, _, _) {
    not step.keep.has("order") or last journal.note returned true
  } except [on_leaving]

  // The time is read once the request has ended.
  claim after Store.send returned _ { read_clock returned _ } except [on_leaving]
  claim last read_clock returned now and result.1 == now except [on_leaving]

  if step.places_order() { return @place_order(step, id, edit session, on_leaving) }

  on_leaving()
  sent = @store.send(step.request, session)
  ended = read_clock()
  session.keep(step, sent)
  (sent, ended)
}

fn Shoppers.place_order(
  self,
  step: Step,
  id: Str,
  edit session: Session,
  on_leaving: fn(),
) -> (SendResult, MonotonicTime) {
  // The attempt is in the file before it's sent, so that a kill can't lose it.
  claim before Store.send(_, _, _) {
    last journal.note(entry) returned true
      and entry.visit == id
      and entry.account == (old session).account
      and entry.state is :unconfirmed
  } except [on_leaving]

  claim Store.send.calls.size <= 1 except [on_leaving]

  // If the reply had the order's id, the list is left with it.
  claim if session.listed.has(order_name) {
    after Store.send(_, _, _) returned _ {
      last journal.note(entry) returned _
        and entry.visit == id
        and entry.account == (old session).account
        and entry.state is not :cleared
        and identical(entry.values, session.listed)
    }
  } except [on_leaving]

  attempt = Entry {
    state: :unconfirmed,
    store: @store.address,
    visit: id,
    account: session.account,
    checkout: @plan.checkout(),
    values: session.listed,
  }

  if not journal.note(attempt) {
    _ = journal.note(Entry { ..attempt, state: :cleared })
    return (:invalid("the cleanup list can't be written"), read_clock())
  }

  // Only the reply has the order's id, so wait for it even if the level is stopped. The request's
  // own timeout still applies.
  on_leaving()
  sent = tasks.uncanceled(forever, () => @store.send(step.request, session))
  ended = read_clock()
  session.keep(step, sent)

  // If this isn't saved, the order is still listed in memory, and the search stops.
  state = order_state(sent, session.listed.has(order_name))
  _ = journal.note(Entry { ..attempt, state, values: session.listed })
  (sent, ended)
}

fn order_state(sent: SendResult, has_id: Bool) -> orders.State {
  // An order is only forgotten if the store gave no id, and is known not to have placed it.
  claim if result is :cleared { not has_id and sent.shows_not_done() }
  claim (result is :placed)
    == (has_id and sent is :response(response) and 200 <= response.status <= 299)

  // The id in an error's body may be an order's or the error's, so a person has to look.
  if has_id {
    return if sent is :response(response) and response.ok() { :placed } else { :unconfirmed }
  }

  if sent.shows_not_done() { :cleared } else { :unconfirmed }
}

pub type Result = ok | failed(statistics.Outcome, Text) | unsent(Text) | interrupted

pub fn classify(step: Step, sent: SendResult, session: Session) -> Result {
  // Running out of time is a timeout, whether in connecting, in waiting or partway through a reply.
  claim (result is :failed(:timeout, _))
    == (sent is :timed_out | :not_sent(:timed_out)
      or sent is :truncated(_, :timed_out | :stalled | :out_of_time))

  // The store's allowance for errors mustn't cover a request that the worker couldn't send.
  claim (result is :unsent(_))
    == (sent is :invalid(_) | :not_sent(:too_many | :denied | :tls_unavailable))

  claim (result is :ok)
    == (sent is :response(response)
      and 200 <= response.status <= 299
      and every name, _ in step.keep { session.has(name) })

  // Anything else is an error, unless the worker itself stopped the request.
  claim (result is :interrupted) == (sent is :canceled(_))
  claim result is not :failed(:ok, _)

  match sent {
    :response(response) => {
      if not response.ok() { return :failed(:error, "status {response.status}") }
      for name, place in step.keep {
        if not session.has(name) { return :failed(:error, "the reply has no {place}") }
      }

      :ok
    }
    _ if has_timed_out(sent) => :failed(:timeout, "timed out")
    :invalid(reason) => :unsent(reason)
    :not_sent(:too_many | :denied | :tls_unavailable) => :unsent(sent.describe())
    :canceled(_) => :interrupted
    else => :failed(:error, sent.describe())
  }
}
