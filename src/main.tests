// These tests run the real main on a simulated network, disk and clock.
import net
import random
import server/scenarios {
  checkpoint, kill, move_clock, power_loss, send_sigterm, set_disk_fault, start, wait,
}
import ./scenes/helpers/answers {
  expect_area_adds_up, expect_whole_shift, field, in_whole_seconds, shown_time, span_of, starting,
  stations_in,
}
import ./scenes/helpers/clients {
  ask, brief, connect, connect_all, etch_seconds, hang_up_at, live_lines, refusal, report,
  report_at, send,
}
import ./scenes/helpers/clocks {
  finish_first_shift, first_shift, on_first_day, set_clock, time_since, wait_for,
}
import ./scenes/helpers/factories {
  example_factory, FactoryFile, furnace_factory, plain_factory, Station,
}
import ./scenes/helpers/furnace {
  first_area_reports, lock_robot_and_etch, play_breakdown, play_change_of_shift, play_gridlock,
}

with scenarios

pub const station_token = "test-token-for-stations"
pub const planner_token = "test-token-for-planners"
pub const flags: [Text] = ["--listen", "127.0.0.1:8090", "--factory", "factory.json"]

const tokens: [Text] = [
  "STATION_TOKENS=floor:{station_token}",
  "PLANNER_TOKENS=ann:{planner_token}",
]

// Runs a scene on a fresh server. Without `autostart`, the scene has to start it.
pub fn with_server(
  file: FactoryFile,
  program: concurrent fn() -> u8 = main,
  autostart: Bool = true,
  scene: fn(),
) {
  settings = flags + tokens
  scenarios.run(
    program,
    autostart,
    settings.map(it => it[..]),
    [("factory.json", file.text())],
    scene,
  )
}

pub fn write_factory(file: FactoryFile) { scenarios.write_file("factory.json", file.text()) }

pub fn restart_with(file: FactoryFile) {
  send_sigterm()
  write_factory(file)
  start([])
}

// The server's clocks only tick once a second, so its figures leave out the time that sending
// takes.
data WholeSeconds {}

WholeSeconds is Clock {
  forward monotonic

  fn now(self) -> Moment { Clock.now().round_down(1s) }
  fn monotonic_micros(self) -> Int { Clock.monotonic_micros() / 1_000_000 * 1_000_000 }
}

pub fn main_in_whole_seconds() -> u8 {
  with Clock = WholeSeconds {} { main() }
}

// The store rewrites its files as they grow, and every third of `erase_within`. That's normally
// eight hours, and here it's 20 s.
pub fn main_that_compacts() -> u8 {
  run(saved_state.Options { erase_within: 1m }) catch _ { return 1 }
  0
}

test "a shutdown doesn't wait for an idle station" {
  with_server(plain_factory, () => {
    connect("etch")
    since = checkpoint()
    send_sigterm()
    expect since.exit_codes() == [0]
    expect checkpoint().at - since.at < 1000
  })
}

// The plain factory, with this station in place of wash.
fn replace_wash(station: Station) -> FactoryFile {
  FactoryFile { stations: plain_factory.stations[..3] + [station] }
}

test "a factory file that makes no sense stops the start, and the log says why" {
  (file, why) = each(
    (FactoryFile { ..plain_factory, time_zone: "Asia/Hsinchu" }, "no time zone"),
    (FactoryFile { ..plain_factory, shift_changes: [] }, "shift_changes is empty"),
    (
      FactoryFile { ..plain_factory, shift_changes: ["06:00", "14:00", "25:00"] },
      "shift_changes must be a time of day",
    ),
    (replace_wash(Station { name: "dry" }), "isn't a station"),
    (replace_wash(Station { name: "wash 2" }), "must be 1 to 64 letters"),
    (replace_wash(Station { name: "wash", area: "" }), "must be 1 to 64 letters"),
    (replace_wash(Station { name: "wash", area: "wet bench" }), "must be 1 to 64 letters"),
  )
  with_server(file, autostart: false, () => {
    outcome = scenarios.run_command(flags.join(" "))
    expect outcome.exit_code == 2 and outcome.stderr.contains(why)
  })
}

// ## Shifts

test "the time that the server is down is unknown, and confirmed reports are kept" {
  with_server(plain_factory, () => {
    connect("etch")
    report("etch", "BUSY")
    wait(7s)
    report("etch", "BROKEN")
    match each(0..3) {
      0 => kill()
      1 => power_loss()
      else => send_sigterm()
    }

    wait(10s)
    start([])
    expect live_lines().has("station etch unknown")
    finish_first_shift()
    expect_whole_shift(ask(first_shift))
    expect etch_seconds("busy") == 7 and etch_seconds("broken") == 0
  })
}

test "the shifts that the server missed are unknown throughout" {
  with_server(plain_factory, () => {
    send_sigterm()
    move_clock(24h * 10)
    start([])
    wait(6s)
    lines = ask("SHIFT 2027-03-06T12:00:00+08:00")
    expect_whole_shift(lines)
    expect field(lines, "station etch", "unknown") == 8h.ms()
    expect ask("SHIFT")[0].starts_with("shift 2027-03-11T14:00")
  })
}

// ## A changed factory file

test "stations keep their times when others are added, removed or moved in mid-shift" {
  with_server(plain_factory, () => {
    for station in ["etch", "wash"] { connect(station) }
    report("wash", "BROKEN")
    report("etch", "BUSY")
    wait(3s)
    restart_with(FactoryFile {
      stations: [Station { name: "etch", exits: ["oven"] }, Station { name: "oven" }],
    })

    expect send("washer", "STATION wash {station_token}") == "ERR no_such_station"
    expect send("etcher", "STATION etch {station_token}") == "OK"
    connect("oven")
    report("oven", "BUSY")
    report("etcher", "BLOCKED oven")
    wait(2s)
    for connection in ["etcher", "oven"] { scenarios.close(connection) }
    finish_first_shift()

    lines = ask(first_shift)
    expect_whole_shift(lines)
    expect lines.filter(it => it.starts_with("station ")).map(it => in_whole_seconds(it)) == [
      "station etch busy=3 broken=0 starved=0 blocked=2 unknown=28794 as_bottleneck=0 idle_caused=0",
      "station oven busy=2 broken=0 starved=0 blocked=0 unknown=28797 as_bottleneck=2 idle_caused=2",
      "station stocker busy=0 broken=0 starved=0 blocked=0 unknown=28800 as_bottleneck=0 idle_caused=0",
      "station robot busy=0 broken=0 starved=0 blocked=0 unknown=28800 as_bottleneck=0 idle_caused=0",
      "station wash busy=0 broken=3 starved=0 blocked=0 unknown=28796 as_bottleneck=3 idle_caused=0",
    ]
    expect ask("SHIFT").count(line => line.starts_with("station ")) == 2
  })
}

test "a gridlock keeps its stations' names when they're moved or removed in mid-shift" {
  with_server(plain_factory, () => {
    for station in ["robot", "etch"] {
      connect(station)
      report(station, "BLOCKED")
    }

    wait(1s)
    restart_with(FactoryFile {
      stations: [
        Station { name: "oven", exits: ["etch"] },
        Station { name: "etch", exits: ["oven"] },
      ],
    })

    for station in ["oven", "etch"] {
      expect send("new-{station}", "STATION {station} {station_token}\nBLOCKED") == "OK\nOK"
    }

    wait(6s)
    gridlocks = ask("SHIFT").filter(line => line.starts_with("gridlock "))
    expect gridlocks.map(line => line.words().list()[3..].join(" ")) == ["robot etch", "oven etch"]
  })
}

test "a new schedule begins when the running shift ends" {
  with_server(plain_factory, () => {
    restart_with(FactoryFile { ..plain_factory, shift_changes: ["07:00", "19:00"] })
    finish_first_shift()
    expect_whole_shift(ask(first_shift))
    expect in_whole_seconds(ask("SHIFT")[0])
      .starts_with("shift 2027-03-01T22:00:00 2027-03-02T07:00:00")
  })
}

// ## A wrong clock

// On a stalled disk, the server waits 1 s for the save, and then the store waits 5 s as it closes.
test "a shutdown is clean even if the time can't be saved" {
  with_server(plain_factory, () => {
    set_disk_fault(each(:full, :error, :slow(45s)))
    began = checkpoint()
    send_sigterm()
    expect began.exit_codes() == [0] and time_since(began) < 7s
  })
}

// ## Areas

// The plain factory, with more stations that are dealt out among this many areas.
fn factory_with_areas(area_count: Size, added_stations: Size) -> FactoryFile {
  added = List.filled_by(added_stations, n => Station { name: "s{n}", area: "a{n % area_count}" })
  FactoryFile { stations: added + plain_factory.stations }
}

test "a factory of 5,000 stations starts with 100 areas, but not with 101" {
  with_server(plain_factory, () => {
    restart_with(factory_with_areas(100, 4_996))
    expect ask("NOW").filter(line => line.starts_with("area "))
      == List.filled_by(100, n => "area a{n} no_bottleneck")

    send_sigterm()
    write_factory(factory_with_areas(101, 4_996))
    outcome = scenarios.run_command(flags.join(" "))
    expect outcome.exit_code == 2 and outcome.stderr.contains("100 areas at most")
  })
}

// ## Areas, when the factory file changes

test "a move shows live at once and in reports from the next shift, and a new station joins at once" {
  with_server(furnace_factory, main_in_whole_seconds, () => {
    play_breakdown()
    play_gridlock()
    play_change_of_shift()
    finished = first_area_reports()

    wait_for("22:01:00")
    kill()
    var changed = copy furnace_factory
    changed.stations[3] = Station { name: "wash", area: "clean" }
    changed.stations[4] = Station { name: "oven", area: "bake" }  // in place of the furnace
    write_factory(changed)
    start([])
    connect_all(["wash", "oven"])
    report_at("22:02:00", [("wash", "BUSY"), ("oven", "BUSY")])
    expect starting(ask("NOW"), "area ") == [
      "area transport no_bottleneck",
      "area wet no_bottleneck",
      "area clean bottleneck=wash",
      "area bake bottleneck=oven",
    ]

    hang_up_at("22:02:10", ["wash", "oven"])
    for name in ["busy", "as_bottleneck"] {
      expect field(ask("AREA wet SHIFT"), "station wash", name) == 30_000
    }

    expect field(ask("AREA diffusion SHIFT"), "station furnace", "busy") == 20_000
    expect brief("AREA bake SHIFT")[..2]
      == ["no_bottleneck 22:00:00 22:02:00", "bottleneck 22:02:00 22:02:10 oven idle_caused=0"]
    for query in ["AREA clean SHIFT", "AREA diffusion NOW", "AREA bake {first_shift}"] {
      expect refusal(query) == "no_such_area"
    }

    move_clock(8h)
    wait(6s)
    expect stations_in(ask("AREA clean SHIFT")) == ["wash"]
    expect stations_in(ask("AREA wet SHIFT")) == ["etch"]
    expect refusal("AREA diffusion SHIFT") == "no_such_area"
    expect first_area_reports() == finished
  })
}

test "a finished shift's area reports stay the same, whatever is done to the file" {
  with_server(furnace_factory, main_in_whole_seconds, () => {
    play_breakdown()
    play_gridlock()
    finish_first_shift()
    finished = first_area_reports()
    for file in [
      plain_factory,
      FactoryFile { ..furnace_factory, shift_changes: ["07:00", "19:00"] },
      FactoryFile { ..furnace_factory, time_zone: "Asia/Tokyo" },
    ] {
      restart_with(file)
      expect first_area_reports() == finished
    }

    for query in [first_shift, "AREA wet SHIFT"] { expect ask(query)[0].contains("+09:00") }
  })
}

test "an area keeps its gridlocks and who held it up, when stations are reordered or removed" {
  with_server(furnace_factory, main_in_whole_seconds, () => {
    play_breakdown()
    lock_robot_and_etch()
    hang_up_at("17:01:10", ["robot", "etch", "wash", "furnace"])
    restart_with(FactoryFile {
      stations: [
        Station { name: "etch", area: "diffusion" },
        Station { name: "furnace", area: "wet" },
      ],
    })

    wet = brief("AREA wet SHIFT")
    expect stations_in(wet) == ["etch", "wash"]
    expect starting(wet, "held_up_by ") == ["held_up_by etch idle=20", "held_up_by robot idle=20"]
    for area in ["transport", "wet"] {
      expect starting(brief("AREA {area} SHIFT"), "gridlock ")
        == ["gridlock 17:01:00 17:01:10 robot etch"]
    }

    expect starting(ask("AREA diffusion SHIFT"), "gridlock ").is_empty()
  })
}

// A factory of these stations and areas, in which each station passes boxes to the next.
fn ring_factory(entries: [(Text, Text?)]) -> FactoryFile {
  stations = List.filled_by(entries.size, at => {
    (name, area) = entries[at]
    Station { name, exits: [entries[(at + 1) % entries.size].0], area: some(area) }
  })

  FactoryFile { ..example_factory, stations }
}

test "however the file changes in a shift, each area keeps its stations and adds up" (seed: u32) {
  with_server(plain_factory, () => {
    var rng = random.new(u64(seed))
    var entered_with = Map<Text, Text?>()
    choices: [Text?] = [none, "wet", "wet", "dry"]
    for round in 0..4 {
      var names: List<Text> = ["a", "b", "c", "d", "e"]
      rng.shuffle(edit names)
      names.truncate(2 + rng.below(3))
      entries = names.map(name => (name, choices[rng.below(choices.size)]))
      restart_with(ring_factory(entries))
      for (name, area) in entries {
        _ = entered_with.get_or_insert(name, area)
        connect(name)
      }

      for _ in 0..10 {
        report(names[rng.below(names.size)], ["BUSY", "BROKEN", "STARVED", "BLOCKED"][rng.below(4)])
      }

      for name in names { scenarios.close(name) }
      if round == 3 { finish_first_shift() }
      for area in ["wet", "dry"] {
        members = entered_with.keys().filter(name => entered_with[name] == area).sorted()
        if members.is_empty() {
          expect refusal("AREA {area} {first_shift}") == "no_such_area"
        } else {
          lines = ask("AREA {area} {first_shift}")
          expect stations_in(lines).sorted() == members
          expect_area_adds_up(lines)
        }
      }
    }
  })
}

// ## Starts

const wrong_factory: FactoryFile = FactoryFile {
  stations: [Station { name: "other", area: "far" }, Station { name: "etch", area: "far" }],
}

// Another program has port 8091.
data TakenPort {}

TakenPort is Net {
  forward accept, connect, connect_public, read, write, write_pieces, peer_key
  forward write_counted, read_some, peek, write_some, wait_for_any, wait_for_close, bytes_written
  forward unacked_bytes, cancel_on_close, shutdown, cancel_holder, close, reset_on_close, is_open
  forward keep_open, attach_to_task

  fn listen(self, host: net.Host, port: net.Port) -> Net.listen {
    if port == 8091 { :failed(:in_use) } else { Net.listen(host, port) }
  }

  fn listen_as(self, host: net.Host, port: net.Port, mode: net.ListenMode) -> Net.listen {
    if port == 8091 { :failed(:in_use) } else { Net.listen_as(host, port, mode) }
  }
}

fn main_beside_taken_port() -> u8 {
  with Net = TakenPort {} { main_in_whole_seconds() }
}

fn start_on_taken_port(file: FactoryFile) {
  scenarios.write_file("wrong.json", file.text())
  outcome = scenarios.run_command("--listen 127.0.0.1:8091 --factory wrong.json")
  expect outcome.exit_code == 1 and outcome.stderr.contains("8091")
}

test "a start with the wrong file whose port is taken changes neither shift" {
  with_server(example_factory, main_beside_taken_port, () => {
    wait_for("21:59:58")
    send_sigterm()
    wait_for("22:00:01")
    start_on_taken_port(wrong_factory)
    wait_for("22:00:05")
    start([])
    wait(6s)
    expect ask(first_shift)[0].ends_with(" finished")
    for query in [first_shift, "SHIFT"] {
      expect stations_in(ask(query)) == ["stocker", "robot", "etch", "wash"]
      expect stations_in(ask("AREA wet {query}")) == ["etch", "wash"]
      expect refusal("AREA far {query}") == "no_such_area"
    }
  })
}

// Everything that a planner can read of the first two shifts, once the data in this folder has been
// started on at 22:00:10 and both have finished.
fn later_answers(folder: Str) -> List<Text> {
  set_clock("22:00:10")
  start(flags + ["--data", folder])
  var answers = ask("NOW")
  move_clock(8h)
  wait(6s)
  for query in [first_shift, "SHIFT 2027-03-01T22:00:00+08:00"] {
    for prefix in ["", "AREA transport ", "AREA wet "] { answers += ask("{prefix}{query}") }
  }

  send_sigterm()
  answers
}

test "whenever a start can't listen, and whatever its file says, it's as if it was never tried" {
  with_server(example_factory, main_beside_taken_port, () => {
    wait_for("21:59:57")
    expect send("etch", "STATION etch {station_token}\nBUSY") == "OK\nOK"
    report_at(each("21:59:58", "22:00:01"), [("etch", "BROKEN")])
    if each(false, true) { kill() } else { send_sigterm() }
    for name, contents in scenarios.main_host().edit_disk(disk => disk.files) {
      if name.strip_prefix("data/") is some(rest) { scenarios.write_file("copy/{rest}", contents) }
    }

    move_clock(each(-1h, 3s, 24h * 30))
    start_on_taken_port(
      each(
        example_factory,
        wrong_factory,
        FactoryFile { ..example_factory, shift_changes: ["07:00", "19:00"] },
        FactoryFile { ..example_factory, time_zone: "Asia/Tokyo" },
      )
    )
    expect later_answers("data") == later_answers("copy")
  })
}

// The local start and end of the shift that includes a time of day on 1 March.
fn hours_of_shift(time_of_day: Str) -> Text {
  words = ask("SHIFT {on_first_day(time_of_day)}")[0].words().map(word => Text(word))
  "{words[1][11..16]} to {words[2][11..16]}"
}

test "a shift that has just begun keeps its end, and a new schedule applies after it" {
  with_server(example_factory, autostart: false, () => {
    set_clock("13:59:57")
    start([])
    connect("etch")
    report_at("13:59:58", [("etch", "BUSY")])
    report_at("14:00:01", [("etch", "BROKEN")])
    if each(false, true) { kill() } else { send_sigterm() }
    write_factory(FactoryFile { ..example_factory, shift_changes: ["02:00", "14:00"] })
    start([])
    expect hours_of_shift("14:00:01") == "14:00 to 22:00"

    wait_for("22:00:06")
    expect hours_of_shift("14:00:01") == "14:00 to 22:00"
    expect hours_of_shift("22:00:00") == "22:00 to 02:00"
  })
}

test "a shift that begins while the server is stopped follows the new schedule" {
  with_server(example_factory, autostart: false, () => {
    set_clock("13:59:57")
    start([])
    connect("etch")
    report_at("13:59:58", [("etch", "BUSY")])
    wait_for("13:59:59")
    send_sigterm()
    write_factory(FactoryFile { ..example_factory, shift_changes: ["02:00", "14:00"] })
    wait_for("14:00:02")
    start([])
    expect hours_of_shift("14:00:01") == "14:00 to 02:00"
  })
}

fn draw_schedule(edit rng: random.Rng) -> FactoryFile {
  shift_changes = List.filled_by(1 + rng.below(5), _ => "{rng.below(24).zero_pad(2)}:00")
  zones = ["Asia/Taipei", "Asia/Kolkata", "America/New_York"]
  FactoryFile { ..example_factory, shift_changes, time_zone: zones[rng.below(zones.size)] }
}

test "however the schedule is changed, no start moves a shift that had begun by the last save" (
  seed: u32,
) {
  set_time_limit(120s)
  with_server(example_factory, main_in_whole_seconds, () => {
    var rng = random.new(u64(seed))
    var spans = Map<Moment, (Moment, Moment)>()
    for _ in 0..4 {
      // The time goes on to the very end of a shift, or through several that aren't counted yet.
      began = shown_time(ask("NOW"))
      to_end = span_of(ask("SHIFT {began}")).1 - began
      move_clock(min(if rng.below(2) == 0 { to_end } else { 1m * rng.below(1_380) }, 23h))
      now = shown_time(ask("NOW"))
      connect("etch")
      for moment in [began + (now - began) / 2, now] {
        spans[moment] = span_of(ask("SHIFT {moment}"))
      }

      match rng.below(3) {
        0 => kill()
        1 => power_loss()
        else => send_sigterm()
      }

      scenarios.close("etch")
      write_factory(draw_schedule(edit rng))
      move_clock(1h * rng.below(3))
      start([])
      for moment, span in spans { expect span_of(ask("SHIFT {moment}")) == span }
    }
  })
}
