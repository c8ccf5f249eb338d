// Runs the real main on a simulated network, disk and clock, for the tests in scenes/.
import server/scenarios { send_sigterm, start }
import ./scenes/helpers/factories { FactoryFile }

pub const station_token = "test-token-for-stations"
pub const planner_token = "test-token-for-planners"
pub const flags: [Text] = ["--listen", "127.0.0.1:8090", "--factory", "factory.json"]

const tokens: [Text] = [
  "STATION_TOKENS=floor:{station_token}",
  "PLANNER_TOKENS=ann:{planner_token}",
]

// Runs a scene on a fresh server. Without `autostart`, the scene has to start it.
pub fn with_server(
  file: FactoryFile,
  program: concurrent fn() -> u8 = main,
  autostart: Bool = true,
  scene: fn(),
) {
  settings = flags + tokens
  scenarios.run(
    program,
    autostart,
    settings.map(it => it[..]),
    [("factory.json", file.text())],
    scene,
  )
}

pub fn write_factory(file: FactoryFile) { scenarios.write_file("factory.json", file.text()) }

pub fn restart_with(file: FactoryFile) {
  send_sigterm()
  write_factory(file)
  start([])
}

// The server's clocks only tick once a second, so its figures leave out the time that sending
// takes.
data WholeSeconds {}

WholeSeconds is Clock {
  forward monotonic

  fn now(self) -> Moment { Clock.now().round_down(1s) }
  fn monotonic_micros(self) -> Int { Clock.monotonic_micros() / 1_000_000 * 1_000_000 }
}

pub fn main_in_whole_seconds() -> u8 {
  with Clock = WholeSeconds {} { main() }
}

// The store rewrites its files as they grow, and every third of `erase_within`. That's normally
// eight hours, and here it's 20 s.
pub fn main_that_compacts() -> u8 {
  run(saved_state.Options { erase_within: 1m }) catch _ { return 1 }
  0
}
