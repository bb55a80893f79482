// Cancels the listed orders. One that can't be canceled stays on the list.
import random
import tasks
import web { SendResult }
import ./accounts { Accounts }
import ./journal/journal { Orders }
import ./orders { Entry, Runs }
import ./plan { Plan, Request }
import ./session { Session }
import ./store { Store, has_timed_out }
import ./visit { classify }

const batch_size = 16
const rounds = 3
const pause_between_rounds = 5s

pub data Canceler {
  plan: read Plan,
  store: read Store,
  accounts: read Accounts,
  runs: Runs,
  // If not, every 4xx is a refusal, even one that's in `already_canceled_statuses`.
  may_believe_4xx: Bool = true,
}

// What the cancels of one run have come to so far.
pub type Progress {
  pub readonly canceled: Int = 0,
  // A 4xx can't tell a wrong cancel from an order that has gone, so none is believed before this.
  pub readonly has_worked: Bool = false,
  doubted: Map<Text, Entry> = Map(),  // by visit, the orders whose listed 4xx isn't yet believed
  locked_out: Set<Text?> = Set(),     // the accounts whose latest sign-in failed
}
  claim every visit, entry in @doubted { entry.visit == visit }

pub fn Progress.new() -> Progress {
  claim not result.has_worked and result.doubted.is_empty()

  Progress {}
}

pub fn Progress.has_doubts(self) -> Bool { not @doubted.is_empty() }

// Tries each order a few times.
pub fn Canceler.cancel_all(self, edit progress: Progress) {
  @cancel_once(edit progress)
  for _ in 1..rounds {
    if @is_done() or tasks.sleep(pause_between_rounds) is not :woke { break }
    @cancel_once(edit progress)
  }
}

// Whether there's no order left that it should cancel.
pub fn Canceler.is_done(self) -> Bool { @plan.cancel is none or @orders_to_cancel().is_empty() }

// What can be done about a placed order.
type Standing =
  | to_cancel
  | of_another_plan  // To this plan's cancel, its id may mean somebody else's order.
  | lacks_account    // Its account wasn't supplied, so no later pass could do better.

fn Canceler.standing_of(self, entry: Entry) -> Standing {
  if entry.checkout is not none and entry.checkout != @plan.checkout() { return :of_another_plan }
  if entry.account is some(id) and not @accounts.has(id) { :lacks_account } else { :to_cancel }
}

// Every order that its runs have listed as placed at this store, whatever its standing.
fn Canceler.placed_orders(self) -> List<Entry> { Orders.cancelable(@store.address, @runs) }

fn Canceler.orders_to_cancel(self) -> List<Entry> {
  @placed_orders().filter(entry => @standing_of(entry) is :to_cancel)
}

// Counts the orders that are left because another plan placed them.
pub fn Canceler.skipped_count(self) -> Int {
  @placed_orders().count(entry => @standing_of(entry) is :of_another_plan)
}

// Counts the orders that are left because it couldn't sign in for them.
pub fn Canceler.locked_out_count(self, progress: Progress) -> Int {
  if @plan.cancel is none { return 0 }
  @placed_orders().count(entry => match @standing_of(entry) {
    :to_cancel => progress.locked_out.has(entry.account)
    :of_another_plan => false
    :lacks_account => true
  })
}

// Tries each order once.
pub fn Canceler.cancel_once(self, edit progress: Progress) {
  // Nobody else's order is canceled.
  claim before Canceler.cancel(_, _, entry, _, _) { @is_own(entry) }

  // Each cancel has the session of a sign-in that succeeded, for its order's own account.
  claim before Canceler.cancel(_, _, entry, session, _) {
    session.account == entry.account and is_signed_in(session)
  }

  // No order leaves the list in a run in which no cancel has worked.
  claim before Orders.append(_) { (old progress).has_worked or some_cancel_worked() }
  claim if progress.has_worked { (old progress).has_worked or some_cancel_worked() }

  // An order is only doubted after an answer to its own cancel.
  claim every visit, _ in progress.doubted {
    (old progress).doubted.has(visit) or was_doubted(visit)
  }

  request = @plan.cancel else return

  var entries = shuffled(@orders_to_cancel())
  prove every entry in entries { @is_own(entry) }

  sessions = @sign_in_all(entries, edit progress.locked_out)
  entries.retain(entry => sessions.has(entry.account))
  prove every entry in entries { @is_own(entry) }

  @cancel_in_batches(request, entries, sessions, edit progress)
  if progress.has_worked { progress.believe_doubted() }
}

// In the list's order, a batch of stuck orders would end every pass at the same place.
fn shuffled(take entries: List<Entry>) -> List<Entry> {
  claim is_permutation(result, old entries)

  var rng = random.new(Random.bytes(8).load_le64(0))
  rng.shuffle(edit entries)
  entries
}

// A batch has hung if none of its requests got an answer. The later ones are then given up on, as
// the store would make each of them wait out the timeout too.
type BatchEnd = answered | hung | interrupted

fn Canceler.cancel_in_batches(
  self,
  request: Request,
  entries: [Entry],
  sessions: Sessions,
  edit progress: Progress,
) {
  for batch in entries.chunks(batch_size) {
    invariant if progress.has_worked { (old progress).has_worked or some_cancel_worked() }
    invariant every visit, _ in progress.doubted {
      (old progress).doubted.has(visit) or was_doubted(visit)
    }

    match @cancel_batch(request, batch, sessions, edit progress) {
      :answered => {}
      :hung | :interrupted => break
    }
  }
}

fn Canceler.cancel_batch(
  self,
  request: Request,
  batch: [Entry],
  sessions: Sessions,
  edit progress: Progress,
) -> BatchEnd {
  claim if progress.has_worked { (old progress).has_worked or some_cancel_worked() }
  claim every visit, _ in progress.doubted {
    (old progress).doubted.has(visit) or was_doubted(visit)
  }

  if tasks.is_canceled() { return :interrupted }

  // A batch is finished even after Ctrl-C, or orders that it had canceled would stay listed.
  results = tasks.uncanceled(forever, () => {
    tasks.map(batch, entry => @cancel(request, entry, sessions[entry.account], progress.has_worked))
  })

  prove every result in results {
    if result is :canceled { some_cancel_worked() }
  }

  prove every position, result in results {
    if result is :doubted { was_doubted(batch[position].visit) }
  }

  for position, result in results { progress.add(batch[position], result) }
  if results.all(result => result is :no_answer) { :hung } else { :answered }
}

type Sessions = Map<Text?, Session>  // by account

// Signs in once for each account that has any of these orders.
fn Canceler.sign_in_all(self, entries: [Entry], edit locked_out: Set<Text?>) -> Sessions {
  claim are_signed_in(result)

  // They're shuffled again, or those with the most orders would tend to come first.
  var seen = Set<Text?>()
  one_each = shuffled(entries.filter(entry => seen.add(entry.account)))

  var sessions: Sessions = Map()
  for batch in one_each.chunks(batch_size) {
    invariant are_signed_in(sessions)

    match @sign_in_batch(batch, edit sessions, edit locked_out) {
      :answered => {}
      :hung => {
        // Those that are given up on count as locked out too.
        locked_out.extend(seen.keys().filter(account => not sessions.has(account)))
        break
      }
      :interrupted => break
    }
  }

  sessions
}

fn Canceler.sign_in_batch(
  self,
  batch: [Entry],
  edit sessions: Sessions,
  edit locked_out: Set<Text?>,
) -> BatchEnd {
  claim every account, session in sessions {
    (old sessions).get(account) is some(earlier) and identical(earlier, session)
      or session.account == account and is_signed_in(session)
  }

  results = tasks.map(batch, entry => @sign_in(entry.account, entry.visit))
  if tasks.is_canceled() { return :interrupted }

  prove every result in results {
    if result is :signed_in(session) { is_signed_in(session) }
  }

  for position, result in results {
    if result is :signed_in(session) {
      sessions[session.account] = session
      locked_out.swap_remove(session.account)
    } else {
      locked_out.add(batch[position].account)
    }
  }

  if results.all(result => result is :no_answer) { :hung } else { :answered }
}

spec fn are_signed_in(sessions: Sessions) -> Bool {
  every account, session in sessions { session.account == account and is_signed_in(session) }
}

spec fn is_signed_in(session: Session) -> Bool {
  any Canceler.sign_in returned :signed_in(given) { identical(given, session) }
}

type SignInResult = signed_in(Session) | refused | no_answer

fn Canceler.sign_in(self, account: Text?, visit: Str) -> SignInResult {
  claim before Store.send(_, request, sender) {
    sender.account == account
      and any step in @plan.steps { step.sign_in and identical(step.request, request) }
  }

  claim if result is :signed_in(session) {
    session.account == account and every classify returned kind { kind is :ok }
  }

  var session = Session(visit, account, @accounts)
  for step in @plan.steps {
    if not step.sign_in { break }

    sent = @store.send(step.request, session)
    session.keep(step, sent)
    match classify(step, sent, session) {
      :ok => {}
      :failed(:timeout, _) | :interrupted => return :no_answer
      :failed(_, _) | :unsent(_) => return :refused
    }
  }

  :signed_in(session)
}

pub spec fn some_cancel_worked() -> Bool {
  any Canceler.send_cancel returned sent { sent.status() is some(status) and status < 400 }
}

spec fn Canceler.is_own(self, entry: Entry) -> Bool {
  any Orders.cancelable(address, runs) returned own {
    address == @store.address
      and runs == @runs
      and (entry.checkout is none or entry.checkout == @plan.checkout())
      and any listed in own { identical(listed, entry) }
  }
}

spec fn was_doubted(visit: Str) -> Bool {
  any Canceler.cancel(_, _, entry, _, _) returned :doubted { entry.visit == visit }
}

// An order is `gone` if its listed 4xx was believed, and `doubted` if it wasn't.
type CancelResult = canceled | gone | doubted | refused | no_answer

fn Progress.add(edit self, entry: Entry, result: CancelResult) {
  if result is :canceled { @has_worked = true }
  if result is :doubted { @doubted[entry.visit] = entry }
  if result is :canceled | :gone {
    @canceled += 1
    _ = @doubted.swap_remove(entry.visit)
  }
}

fn Progress.believe_doubted(edit self) {
  claim before Orders.append(noted) { (old @doubted).has(noted.visit) }

  claim @doubted.is_empty()

  for _, entry in @doubted { clear(entry) }
  @canceled += @doubted.size
  @doubted = Map()
}

fn Canceler.cancel(
  self,
  request: Request,
  entry: Entry,
  session: Session,
  has_worked: Bool,
) -> CancelResult {
  claim before Store.send(_, _, sender) {
    identical(sender.listed, entry.values) and sender.account == session.account
  }

  // An order leaves the list only once the store has confirmed its cancellation.
  claim before Orders.append(noted) {
    noted.visit == entry.visit
      and last Store.send(_, _, _) returned sent
      and sent.status() is some(status)
      and (200 <= status <= 299 or @plan.already_canceled_statuses.any(listed => listed == status))
      and (status < 400 or has_worked and @may_believe_4xx)
  }

  claim if result is :canceled { some_cancel_worked() }
  claim if result is :doubted {
    last Store.send returned sent
      and sent.status() is some(status)
      and @plan.already_canceled_statuses.any(listed => listed == status)
      and @may_believe_4xx
  }

  // Running out of time is no answer, whether in connecting, in waiting or partway through a reply.
  claim last Store.send returned sent
    and (result is :no_answer)
      == (sent is :timed_out | :not_sent(:timed_out) | :canceled(_)
        or sent is :truncated(_, :timed_out | :stalled | :out_of_time))

  sent = @send_cancel(request, session.for_order(entry.values))
  match sent {
    :response(response) if @confirms(response.status) => {
      if response.status >= 400 and not has_worked { return :doubted }
      clear(entry)
      if response.status < 400 { :canceled } else { :gone }
    }
    :canceled(_) => :no_answer
    else => if has_timed_out(sent) { :no_answer } else { :refused }
  }
}

// Claims name this, to tell a cancel from a sign-in.
fn Canceler.send_cancel(self, request: Request, session: Session) -> SendResult {
  @store.send(request, session)
}

// If this isn't saved, a later cleanup only cancels the order again.
fn clear(entry: Entry) {
  _ = journal.note(Entry { ..entry, state: :cleared, values: Map() })
}

fn Canceler.confirms(self, status: u16) -> Bool {
  if status >= 400 and not @may_believe_4xx { return false }
  200 <= status <= 299 or @plan.already_canceled_statuses.any(listed => listed == status)
}
