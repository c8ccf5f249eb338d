// Stopping the server, the time that it's down, and starts that fail.
import net
import server/scenarios {
  checkpoint, kill, move_clock, power_loss, send_sigterm, set_disk_fault, start, wait,
}
import ../main {
  flags, main_in_whole_seconds, restart_with, station_token, with_server, write_factory,
}
import ./helpers/answers { expect_whole_shift, field, stations_in }
import ./helpers/clients {
  ask, connect, etch_seconds, live_lines, refusal, report, report_at, send,
}
import ./helpers/clocks { finish_first_shift, first_shift, set_clock, time_since, wait_for }
import ./helpers/factories { example_factory, FactoryFile, plain_factory, Station }

with scenarios

// ## Stops

test "a shutdown doesn't wait for an idle station" {
  with_server(plain_factory, () => {
    connect("etch")
    since = checkpoint()
    send_sigterm()
    expect since.exit_codes() == [0]
    expect checkpoint().at - since.at < 1000
  })
}

// On a stalled disk, the server waits 1 s for the save, and then the store waits 5 s as it closes.
test "a shutdown is clean even if the time can't be saved" {
  with_server(plain_factory, () => {
    set_disk_fault(each(:full, :error, :slow(45s)))
    began = checkpoint()
    send_sigterm()
    expect began.exit_codes() == [0] and time_since(began) < 7s
  })
}

test "the time that the server is down is unknown, and confirmed reports are kept" {
  with_server(plain_factory, () => {
    connect("etch")
    report("etch", "BUSY")
    wait(7s)
    report("etch", "BROKEN")
    match each(0..3) {
      0 => kill()
      1 => power_loss()
      else => send_sigterm()
    }

    wait(10s)
    start([])
    expect live_lines().has("station etch unknown")
    finish_first_shift()
    expect_whole_shift(ask(first_shift))
    expect etch_seconds("busy") == 7 and etch_seconds("broken") == 0
  })
}

test "the shifts that the server missed are unknown throughout" {
  with_server(plain_factory, () => {
    send_sigterm()
    move_clock(24h * 10)
    start([])
    wait(6s)
    lines = ask("SHIFT 2027-03-06T12:00:00+08:00")
    expect_whole_shift(lines)
    expect field(lines, "station etch", "unknown") == 8h.ms()
    expect ask("SHIFT")[0].starts_with("shift 2027-03-11T14:00")
  })
}

// ## A bad factory file

fn expect_bad_setting(why: Str) {
  outcome = scenarios.run_command(flags.join(" "))
  expect outcome.exit_code == 2 and outcome.stderr.contains(why)
}

// The plain factory, with this station in place of wash.
fn replace_wash(station: Station) -> FactoryFile {
  FactoryFile { stations: plain_factory.stations[..3] + [station] }
}

test "a factory file that makes no sense stops the start, and the log says why" {
  (file, why) = each(
    (FactoryFile { ..plain_factory, time_zone: "Asia/Hsinchu" }, "no time zone"),
    (FactoryFile { ..plain_factory, shift_changes: [] }, "shift_changes is empty"),
    (
      FactoryFile { ..plain_factory, shift_changes: ["06:00", "14:00", "25:00"] },
      "shift_changes must be a time of day",
    ),
    (replace_wash(Station { name: "dry" }), "isn't a station"),
    (replace_wash(Station { name: "wash 2" }), "must be 1 to 64 letters"),
    (replace_wash(Station { name: "wash", area: "" }), "must be 1 to 64 letters"),
    (replace_wash(Station { name: "wash", area: "wet bench" }), "must be 1 to 64 letters"),
  )
  with_server(file, autostart: false, () => expect_bad_setting(why))
}

test "the contact timeout may be from a second to a day" {
  (allowed, refused) = each((1, 0), (86_400, 86_401))
  with_server(FactoryFile { ..example_factory, contact_timeout_seconds: allowed }, () => {
    connect("etch")
    send_sigterm()
    write_factory(FactoryFile { ..example_factory, contact_timeout_seconds: refused })
    expect_bad_setting("contact_timeout_seconds must be 1 to 86400")
  })
}

test "a misspelled key in the factory file stops the start" {
  with_server(example_factory, autostart: false, () => {
    misspelled = example_factory.text().replace("contact_timeout_seconds", "contact_timeout")
    scenarios.write_file("factory.json", misspelled)
    expect_bad_setting("contact_timeout")
  })
}

// The plain factory, with more stations that are dealt out among this many areas.
fn factory_with_areas(area_count: Size, added_stations: Size) -> FactoryFile {
  added = List.filled_by(added_stations, n => Station { name: "s{n}", area: "a{n % area_count}" })
  FactoryFile { stations: added + plain_factory.stations }
}

test "a factory of 5,000 stations starts with 100 areas, but not with 101" {
  with_server(plain_factory, () => {
    restart_with(factory_with_areas(100, 4_996))
    expect ask("NOW").filter(line => line.starts_with("area "))
      == List.filled_by(100, n => "area a{n} no_bottleneck")

    send_sigterm()
    write_factory(factory_with_areas(101, 4_996))
    expect_bad_setting("100 areas at most")
  })
}

// ## A port or a data folder that's taken

const wrong_factory: FactoryFile = FactoryFile {
  stations: [Station { name: "other", area: "far" }, Station { name: "etch", area: "far" }],
}

// Another program has port 8091.
data TakenPort {}

TakenPort is Net {
  forward accept, connect, connect_public, read, write, write_pieces, peer_key
  forward write_counted, read_some, peek, write_some, wait_for_any, wait_for_close, bytes_written
  forward unacked_bytes, cancel_on_close, shutdown, cancel_holder, close, reset_on_close, is_open
  forward keep_open, attach_to_task

  fn listen(self, host: net.Host, port: net.Port) -> Net.listen {
    if port == 8091 { :failed(:in_use) } else { Net.listen(host, port) }
  }

  fn listen_as(self, host: net.Host, port: net.Port, mode: net.ListenMode) -> Net.listen {
    if port == 8091 { :failed(:in_use) } else { Net.listen_as(host, port, mode) }
  }
}

fn main_beside_taken_port() -> u8 {
  with Net = TakenPort {} { main_in_whole_seconds() }
}

fn start_on_taken_port(file: FactoryFile) {
  scenarios.write_file("wrong.json", file.text())
  outcome = scenarios.run_command("--listen 127.0.0.1:8091 --factory wrong.json")
  expect outcome.exit_code == 1 and outcome.stderr.contains("8091")
}

test "a start with the wrong file whose port is taken changes neither shift" {
  with_server(example_factory, main_beside_taken_port, () => {
    wait_for("21:59:58")
    send_sigterm()
    wait_for("22:00:01")
    start_on_taken_port(wrong_factory)
    wait_for("22:00:05")
    start([])
    wait(6s)
    expect ask(first_shift)[0].ends_with(" finished")
    for query in [first_shift, "SHIFT"] {
      expect stations_in(ask(query)) == ["stocker", "robot", "etch", "wash"]
      expect stations_in(ask("AREA wet {query}")) == ["etch", "wash"]
      expect refusal("AREA far {query}") == "no_such_area"
    }
  })
}

// Everything that a planner can read of the first two shifts, once the data in this folder has been
// started on at 22:00:10 and both have finished.
fn later_answers(folder: Str) -> List<Text> {
  set_clock("22:00:10")
  start(flags + ["--data", folder])
  var answers = ask("NOW")
  move_clock(8h)
  wait(6s)
  for query in [first_shift, "SHIFT 2027-03-01T22:00:00+08:00"] {
    for prefix in ["", "AREA transport ", "AREA wet "] { answers += ask("{prefix}{query}") }
  }

  send_sigterm()
  answers
}

test "whenever a start can't listen, and whatever its file says, it's as if it was never tried" {
  with_server(example_factory, main_beside_taken_port, () => {
    wait_for("21:59:57")
    expect send("etch", "STATION etch {station_token}\nBUSY") == "OK\nOK"
    report_at(each("21:59:58", "22:00:01"), [("etch", "BROKEN")])
    if each(false, true) { kill() } else { send_sigterm() }
    for name, contents in scenarios.main_host().edit_disk(disk => disk.files) {
      if name.strip_prefix("data/") is some(rest) { scenarios.write_file("copy/{rest}", contents) }
    }

    move_clock(each(-1h, 3s, 24h * 30))
    start_on_taken_port(
      each(
        example_factory,
        wrong_factory,
        FactoryFile { ..example_factory, shift_changes: ["07:00", "19:00"] },
        FactoryFile { ..example_factory, time_zone: "Asia/Tokyo" },
      )
    )
    expect later_answers("data") == later_answers("copy")
  })
}

test "a second server on the same data exits with 3, and the first goes on unharmed" {
  with_server(example_factory, main_in_whole_seconds, () => {
    connect("etch")
    report_at("17:00:01", [("etch", "BUSY")])
    expect scenarios.run_command("--listen 127.0.0.1:8091 --factory factory.json").exit_code == 3

    report_at("17:01:00", [("etch", "BROKEN")])
    expect ask("NOW").has("station etch broken spell=59.000")
  })
}
