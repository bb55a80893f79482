// Runs the real main against the fake store, on a simulated network, disk and clock. A file of such
// tests needs the two `with` lines below, which give each test a new store as `Peers`.
import sim
import server/scenarios {
  CommandResult, FakeResponse, HostProcess, Peers, peer_address, read_file, run_command,
  start_command, wait, write_file,
}
import /src/main
import ./fake_members { accounts_csv }
import ./fake_store { FakeStore }
import ./samples { plan_text, with_changes }

with scenarios
with Peers = FakeStore {}

// ## Plans

// `changes` are to the sample plan, as `samples.with_changes` takes them.
pub fn with_plan(changes: Str = `{}`, scene: fn()) { with_plan_text(plan_text(changes), scene) }

fn with_plan_text(plan: Str, scene: fn()) {
  sim.set_max_delay(0ms)
  _ = peer_address("store")
  scenarios.run(main.main, autostart: false, files: [("plan.json", plan)], scene)
}

pub fn change_plan(changes: Str) {
  write_file("plan.json", with_changes(read_file("plan.json") else panic("no plan"), changes))
}

pub fn pause_before(step: Str, pause: Duration) {
  change_plan("\{\"steps.{step}.pause_ms\": {pause.ms()}\}")
}

pub const wrong_cancel = `{"cancel.path": "/order/${order}/cancel"}`

// The level has 4 visits of warm-up and then 10 measured ones, half a second apart.
const one_level_plan = plan_text(`{"visits_per_minute": {"min": 120, "start": 120, "max": 120}}`)

pub fn with_one_level(changes: Str = `{}`, scene: fn()) {
  with_plan_text(with_changes(one_level_plan, changes), scene)
}

pub const one_busy_level = `
  {"visits_per_minute": {"min": 1200, "start": 1200, "max": 1200},
   "heavy_errors": {"min_requests": 999}}
  `

// A visit starts every 100 ms, and places its order 100 ms later.
pub const ten_a_second = `
  {"visits_per_minute": {"min": 600, "start": 600, "max": 600},
   "level": {"warm_up_s": 0, "measure_s": 5},
   "timeout_ms": 1000}
  `

// Visits are 50 ms apart, with no pauses, and each step's target is 150 ms. The level has 20 visits
// of warm-up, and 60 measured ones.
const short_level = `
  {"steps.cart.target_ms": 150,
   "steps.add.target_ms": 150,
   "steps.add.pause_ms": 0,
   "steps.checkout.target_ms": 150,
   "visits_per_minute": {"min": 1200, "start": 1200, "max": 1200},
   "level": {"warm_up_s": 1, "measure_s": 3},
   "timeout_ms": 5000}
  `

const browsing = `
  {"steps.browse": {"name": "browse", "target_ms": 150, "request": {"path": "/products/${visit}"}}}
  `

pub const signing_in = `
  {"steps.login":
     {"name": "login", "sign_in": true, "target_ms": 150, "keep": {"token": "token"},
      "request": {"method": "POST", "path": "/login",
                  "body": {"email": "${email}", "password": "${password}", "shopper": "${visit}"}}},
   "steps.cart.request.headers.Authorization": "Bearer ${token}",
   "steps.add.request.headers.Authorization": "Bearer ${token}",
   "steps.add.request.body": {"sku": "${sku}"},
   "steps.checkout.request.headers.Authorization": "Bearer ${token}",
   "cancel.headers.Authorization": "Bearer ${token}"}
  `

// These plans are constants, so that a simulation doesn't build its plan again for each fault.
const four_step_plan = with_changes(plan_text(short_level), browsing)
const member_plan = with_changes(plan_text(short_level), signing_in)

// A short level, whose steps are browse, cart, add and checkout.
pub fn with_four_steps(changes: Str = `{}`, scene: fn()) {
  with_plan_text(with_changes(four_step_plan, changes), scene)
}

// A short level, whose steps are login, cart, add and checkout.
pub fn with_members(members: [Text], changes: Str = `{}`, scene: fn()) {
  with_plan_text(with_changes(member_plan, changes), () => {
    Peers.has_members = true
    write_file("accounts.csv", accounts_csv(members))
    scene()
  })
}

pub fn emails(count: Size) -> List<Text> { List.filled_by(count, number => "user{number}") }

// For generated inputs.
pub type StepName = browse | cart | add | checkout
pub type Tenths = Int where 0 <= it <= 20

// ## Running the command

pub fn command_line(command: Str) -> Text {
  accounts = if Peers.has_members { " --accounts accounts.csv" } else { "" }
  "{command} plan.json --store {peer_address("store")}{accounts}"
}

pub fn run_capacity(command: Str) -> CommandResult { run_command(command_line(command)) }

// Runs a search, and does something else this long after it starts.
pub fn search_with(after: Duration, event: fn(HostProcess)) -> CommandResult {
  process = start_command(command_line("search"))
  wait(after)
  event(process)
  exit_code = process.wait_for_exit(1h) else panic("the search never ended")
  CommandResult { exit_code, stdout: process.stdout(), stderr: process.stderr() }
}

// ## The store

pub fn checkout_responds(status: Int, body: Str) {
  Peers.checkout_response = FakeResponse { status, body }
}

// When each visit of a level reached the store.
pub fn arrivals(level: Int) -> List<Moment> {
  Peers.arrivals.filter_map((visit, at) => {
    if visit.split('-').get(1) == "{level}" { at } else { none }
  })
}

pub fn logins() -> List<Text> { Peers.members.logins.map(login => login.email) }
