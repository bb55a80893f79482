// capacity search PLAN --store URL [--accounts FILE] [--orders FOLDER]
// capacity cleanup PLAN --store URL [--accounts FILE] [--orders FOLDER]
import cli
import client
import codec
import io
import settings
import sockets
import system
import tasks
import web { Http }
import ./accounts { Accounts }
import ./cleanup { Canceler, Progress }
import ./conductor { conduct }
import ./journal/journal { Journal, Orders }
import ./orders { Book }
import ./plan { Plan }
import ./pool { Lender, Pool }
import ./report
import ./session { Session }
import ./store { Store }
import ./visit { Shoppers }

// Finds the highest rate of shoppers at which a test store meets its response targets.
data Options {
  command: Command,
  store: cli.Setting,   // the test store's address
  accounts: cli.File?,  // the customers to shop as: CSV with a header row, and their ids first
  orders: cli.File?,    // the folder for the cleanup list (default: test-orders)
}

type Command =
  | search(plan: cli.File)   // run the levels of load, and cancel the orders that they place
  | cleanup(plan: cli.File)  // cancel the orders that earlier runs left on the cleanup list

Options is cli.Cli {
  command as "COMMAND",
  store as "--store URL",
  accounts as "--accounts FILE",
  orders as "--orders FOLDER"
}

table Exit       | code: u8 {
  success        | 0
  nothing_passed | 1
  cannot_start   | 2
  aborted        | 3
  orders_left    | 4
}

data CannotStart { message: Text }

// No request goes round the code that lists orders, or the code that picks which to cancel.
claim never uses network except [Store.send]
claim never uses Store.send except [Shoppers.send, Canceler.sign_in, Canceler.cancel]
claim never uses Canceler.send_cancel except [Canceler.cancel]
claim never uses Canceler.cancel except [Canceler.cancel_once]
claim never uses cleanup.clear except [Canceler.cancel, Progress.believe_doubted]

// No entry goes round the code that undoes an edit of the list.
claim never uses Orders.append except [journal.note]

// A session's secrets are only read to send a request.
claim never uses Session.values_with_secrets except [Store.send]
claim never uses Session.cookie_header except [Store.send]

fn main() -> u8 {
  options = cli.read<Options>("capacity") catch e { return cli.report(e) }

  // A signal ends the load, and the orders are still canceled. A second Ctrl-C ends that too.
  (exit, received) = sockets.until_signal(
    [:int, :term, :hup],
    forever,
    () => run(options),
  ) catch e {
    return io.report(Exit.cannot_start.code, "capacity: {system.unquoted_line(e.message)}")
  }

  if received is some(signal) { Signals.exit_with_signal(signal) }
  exit.code
}

fn run(options: Options) -> Exit {
  // The pool mustn't ration connections to a slow store, since that would thin out the load.
  claim before client.new_pool(handshake_limit: is_rationed) { not is_rationed }

  plan_file = match options.command {
    :search(file) | :cleanup(file) => file
  }

  (plan, accounts) = read_inputs(plan_file.path(), options.accounts?.path())
  url = settings.parse_url(options.store.setting())
    else fail CannotStart { message: "--store must be an http or https URL" }
  store = Store(url, plan.timeout_ms) catch e { fail CannotStart { message: e.operator_message() } }
  folder: Path = options.orders?.path() else "test-orders"

  with Orders = open_journal(folder), Http = client.new_pool(handshake_limit: false, quiet: true) {
    match options.command {
      :search(_) => with Lender = Pool(accounts) { search_command(plan, store, accounts, folder) }
      :cleanup(_) => cleanup_command(plan, store, accounts, folder)
    }
  }
}

fn search_command(plan: Plan, store: Store, accounts: Accounts, folder: Path) -> Exit {
  // A search picks its orders by its own id. An empty one would match every run's.
  claim before conduct(shoppers, canceler, _) {
    canceler.runs == :only(shoppers.run_id) and shoppers.run_id.size == 12
  }

  // However it ends, it then cancels its orders, and its exit code says if any are left.
  claim after conduct returned _ { Canceler.cancel_all returned _ }
  claim last Orders.book returned book and (result is :orders_left) == not book.is_empty()

  run_id = codec.hex(Random.bytes(6))
  canceler = Canceler { plan, store, accounts, runs: :only(run_id) }
  var progress = Progress()
  findings = conduct(Shoppers { plan, store, accounts, run_id }, canceler, edit progress)
  Console.print(report.conclusion(plan, findings))

  // With no level to report, what's left may be the trial's order, whose 4xx is never believed.
  last_canceler = Canceler { ..canceler, may_believe_4xx: not findings.levels.is_empty() }
  tasks.uncanceled(forever, () => last_canceler.cancel_all(edit progress))
  journal.save()

  left = Orders.book()
  report_cleanup(canceler, progress, left, folder)
  if not left.is_empty() { return :orders_left }
  if findings.stop is not :finished(_) { return :aborted }
  if findings.levels.any(level => level.verdict is :passed) { :success } else { :nothing_passed }
}

fn cleanup_command(plan: Plan, store: Store, accounts: Accounts, folder: Path) -> Exit {
  // The list isn't touched until the store has answered some cancel with a status below 400.
  claim before Orders.append(_) { cleanup.some_cancel_worked() }

  var progress = Progress()
  canceler = Canceler { plan, store, accounts, runs: :all }
  canceler.cancel_all(edit progress)
  journal.save()

  left = Orders.book()
  report_cleanup(canceler, progress, left, folder)
  if left.is_empty() { :success } else { :orders_left }
}

fn read_inputs(plan_path: Path, accounts_path: Path?) -> (Plan, Accounts) {
  source = io.read(plan_path) catch e { fail CannotStart { message: "{e.unquoted()}" } }
  supplied = if accounts_path is some(path) { read_accounts(path) } else { Accounts.empty() }
  parsed = plan.parse(source, supplied.columns) catch e {
    at_fault = if e.is_in_accounts and accounts_path is some(path) { path } else { plan_path }
    fail CannotStart { message: "{at_fault}: {e.message}" }
  }

  (parsed, supplied)
}

fn read_accounts(path: Path) -> Accounts {
  source = io.read_text(path) catch e { fail CannotStart { message: "{e.unquoted()}" } }
  accounts.parse(source) catch e { fail CannotStart { message: "{path}: {e.message}" } }
}

fn open_journal(folder: Path) -> Journal {
  Journal.open(folder) catch e {
    if e.reason is :busy {
      fail CannotStart { message: "another run is using {folder}" }
    }

    fail CannotStart { message: "{e.unquoted()}" }
  }
}

fn report_cleanup(canceler: Canceler, progress: Progress, left: Book, folder: Path) {
  skipped = canceler.skipped_count()
  locked_out = canceler.locked_out_count(progress)
  list_name = "{journal.list_path(folder)}"
  Console.print(
    report.cleanup_summary(progress, skipped, locked_out, left, list_name, Orders.failure())
  )
}
