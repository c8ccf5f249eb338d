// These tests run the real main on a simulated network, disk and clock.
import tasks
import server/scenarios { checkpoint, send_sigterm, set_disk_fault, wait, write_bytes }

with scenarios

// A robot takes boxes from the stocker to the etcher, and from there to the washer. A test begins
// at 17:00 on 1 March 2027, by this factory's clocks.
const factory_file = """
  \{"time_zone": "Asia/Taipei", "shift_changes": ["06:00", "14:00", "22:00"], "stations": [
    \{"name": "stocker", "exits": ["robot"]},
    \{"name": "robot", "exits": ["etch", "wash"]},
    \{"name": "etch", "exits": ["robot"]},
    \{"name": "wash"}
  ]}
  """

const flags: [Str] = ["--listen", "127.0.0.1:8090", "--factory", "factory.json"]

fn with_server(scenario: fn()) {
  scenarios.run(main, settings: flags, files: [("factory.json", factory_file)], scenario)
}

// Sends a line on the named connection, which stays open, and returns the reply. It takes about
// 110 ms.
fn send(connection: Str, line: Str) -> Text {
  write_bytes(connection, "{line}\n", 10s).bytes().utf8_lossy().trim_end()
}

// Connects a station, on a connection of the same name.
fn connect(station: Str) { expect send(station, "STATION {station}") == "OK" }

fn report(station: Str, line: Str) { expect send(station, line) == "OK" }

// Asks a planner's question on a new connection, and returns the lines before the closing OK.
fn ask(query: Str) -> List<Text> {
  lines = send("planner", "PLANNER\n{query}").lines().map(line => Text(line))
  scenarios.close("planner")
  expect lines.size >= 2 and lines.first() == "OK" and lines.last() == "OK"
  copy lines[1..lines.size - 1]
}

// Drops the fraction from each duration, since that only shows how long the test's sends took.
fn in_whole_seconds(line: Str) -> Text {
  line.split(' ').map(word => if word.has('=') { word.cut('.').0 } else { word }).join(" ")
}

// The live view, without its first line, which is the time.
fn live_lines() -> List<Text> { ask("NOW")[1..].map(line => in_whole_seconds(line)) }

test "a station reports each condition, and may name the neighbor that it waits on" {
  with_server(() => {
    connect("robot")
    for line in ["BUSY", "BROKEN\r", "STARVED", "BLOCKED", "STARVED stocker", "BLOCKED wash"] {
      report("robot", line)
    }
  })
}

test "a line that's refused closes the connection, and the lines after it aren't run" {
  with_server(() => {
    for (lines, expected) in [
      ("BUSY", "ERR bad_command"),
      ("PLANNER", "OK\nERR bad_command"),
      ("STATION oven", "ERR no_such_station"),
      ("STATION robot\nUNKNOWN", "OK\nERR bad_command"),
      ("STATION robot\nBUSY etch", "OK\nERR bad_command"),
      ("STATION robot\nSTARVED wash", "OK\nERR not_a_feeder"),
      ("STATION robot\nBLOCKED stocker", "OK\nERR not_an_exit"),
      ("STATION robot\nBLOCKED oven", "OK\nERR not_an_exit"),
    ] {
      reply = write_bytes(lines, "{lines}\nBUSY\n", 1s)
      expect reply.bytes().utf8_lossy() == "{expected}\n"
      expect reply.is_closed()
    }

    expect send("long", "x".repeat(513)) == "ERR too_long"
  })
}

test "a report that can't be saved doesn't get OK" {
  with_server(() => {
    connect("etch")
    set_disk_fault(:full)
    expect send("etch", "BUSY") == "ERR down"
  })
}

test "a shutdown doesn't wait for an idle station" {
  with_server(() => {
    connect("etch")
    since = checkpoint()
    send_sigterm()
    expect since.exit_codes() == [0]
    expect checkpoint().at - since.at < 1000
  })
}

test "a planner sees each station's condition, and which has the longest spell" {
  with_server(() => {
    for station in ["robot", "etch", "wash"] { connect(station) }
    report("etch", "BUSY")
    wait(5s)
    report("wash", "BUSY")
    report("robot", "BLOCKED etch")
    report("etch", "BROKEN")
    wait(2s)
    expect live_lines() == [
      "bottleneck etch",
      "station stocker unknown",
      "station robot blocked cause=station:etch",
      "station etch broken spell=7",
      "station wash busy spell=2",
    ]

    report("etch", "STARVED")
    expect live_lines().has("bottleneck wash")
  })
}

test "a station that's silent for 30 s is unknown, and one that repeats its report isn't" {
  with_server(() => {
    for station in ["etch", "wash"] {
      connect(station)
      report(station, "BUSY")
    }

    wait(29s)
    report("wash", "BUSY")
    expect live_lines().has("bottleneck etch")

    wait(1s)
    lines = live_lines()
    expect lines.has("station etch unknown") and lines.has("bottleneck wash")
  })
}

test "a station is unknown as soon as its connection ends" {
  with_server(() => {
    for station in ["etch", "wash"] {
      connect(station)
      report(station, "BUSY")
    }

    scenarios.close("etch")
    expect send("wash", "BLOCKED etch") == "ERR not_an_exit"
    expect live_lines().all(line => line.ends_with(" unknown"))
  })
}

test "a station's new connection replaces its old one, whose end then changes nothing" {
  with_server(() => {
    connect("etch")
    report("etch", "BUSY")
    expect send("rebooted", "STATION etch") == "OK"
    expect live_lines().has("station etch unknown")

    report("rebooted", "STARVED")
    expect send("etch", "BUSY") == "ERR replaced"
    expect live_lines().has("station etch starved cause=unknown")
  })
}

test "of several connections that claim one station at once, exactly one is heard" {
  with_server(() => {
    replies = simulate(only: [], () => {
      _ = tasks.map_index(3, i => send("etch-{i}", "STATION etch"))
      tasks.map_index(3, i => send("etch-{i}", "BLOCKED"))
    })

    expect replies.sorted() == ["ERR replaced", "ERR replaced", "OK"]
    expect live_lines().has("station etch blocked cause=unknown")
  })
}

test "a circle of blocked stations is shown as gridlock" {
  with_server(() => {
    for station in ["stocker", "robot", "etch"] {
      connect(station)
      report(station, "BLOCKED")
    }

    expect live_lines() == [
      "gridlock robot etch",
      "station stocker blocked cause=gridlock",
      "station robot blocked cause=gridlock",
      "station etch blocked cause=gridlock",
      "station wash unknown",
    ]

    report("robot", "BLOCKED wash")
    expect live_lines().all(line => not line.contains("gridlock"))
  })
}

test "times are shown by the factory's clocks" {
  with_server(() => {
    expect ask("NOW")[0].cut('.').0 == "now 2027-03-01T17:00:00"
    expect ask("NOW")[0].ends_with("+08:00")
  })
}

test "a factory file that makes no sense stops the start, and the log says why" {
  (right, wrong, why) = each(
    ("Asia/Taipei", "Asia/Hsinchu", "no time zone"),
    (`"06:00", "14:00", "22:00"`, "", "shift_changes is empty"),
    ("22:00", "25:00", "shift_changes must be a time of day"),
    (`"name": "wash"`, `"name": "dry"`, "isn't a station"),
    (`"name": "wash"`, `"name": "wash 2"`, "must be 1 to 64 letters"),
  )
  files: [(Str, [u8])] = [("factory.json", factory_file.replace(right, wrong))]
  scenarios.run(main, autostart: false, files: files, () => {
    outcome = scenarios.run_command(flags.join(" "))
    expect outcome.exit_code == 2 and outcome.stderr.contains(why)
  })
}
