// These tests run the real main on a simulated network, disk and clock.
import server/scenarios { checkpoint, send_sigterm, set_disk_fault, write_bytes }

with scenarios

// A robot takes boxes from the stocker to the etcher, and from there to the washer.
const factory_file = """
  \{"stations": [
    \{"name": "stocker", "exits": ["robot"]},
    \{"name": "robot", "exits": ["etch", "wash"]},
    \{"name": "etch", "exits": ["robot"]},
    \{"name": "wash"}
  ]}
  """

const flags: [Str] = ["--listen", "127.0.0.1:8090", "--factory", "factory.json"]

fn with_server(scenario: fn()) {
  scenarios.run(main, settings: flags, files: [("factory.json", factory_file)], scenario)
}

// Sends a line on the named connection, which stays open, and returns the reply. It takes 100 ms.
fn send(connection: Str, line: Str) -> Text {
  write_bytes(connection, "{line}\n", 10s).bytes().utf8_lossy().trim_end()
}

// Connects a station, on a connection of the same name.
fn connect(station: Str) { expect send(station, "STATION {station}") == "OK" }

fn report(station: Str, line: Str) { expect send(station, line) == "OK" }

test "a station reports each condition, and may name the neighbor that it waits on" {
  with_server(() => {
    connect("robot")
    for line in ["BUSY", "BROKEN\r", "STARVED", "BLOCKED", "STARVED stocker", "BLOCKED wash"] {
      report("robot", line)
    }
  })
}

test "a line that's refused closes the connection, and the lines after it aren't run" {
  with_server(() => {
    for (lines, expected) in [
      ("BUSY", "ERR bad_command"),
      ("STATION oven", "ERR no_such_station"),
      ("STATION robot\nUNKNOWN", "OK\nERR bad_command"),
      ("STATION robot\nBUSY etch", "OK\nERR bad_command"),
      ("STATION robot\nSTARVED wash", "OK\nERR not_a_feeder"),
      ("STATION robot\nBLOCKED stocker", "OK\nERR not_an_exit"),
      ("STATION robot\nBLOCKED oven", "OK\nERR not_an_exit"),
    ] {
      reply = write_bytes(lines, "{lines}\nBUSY\n", 1s)
      expect reply.bytes().utf8_lossy() == "{expected}\n"
      expect reply.is_closed()
    }

    expect send("long", "x".repeat(513)) == "ERR too_long"
  })
}

test "a report that can't be saved doesn't get OK" {
  with_server(() => {
    connect("etch")
    set_disk_fault(:full)
    expect send("etch", "BUSY") == "ERR down"
  })
}

test "a shutdown doesn't wait for an idle station" {
  with_server(() => {
    connect("etch")
    since = checkpoint()
    send_sigterm()
    expect since.exit_codes() == [0]
    expect checkpoint().at - since.at < 1000
  })
}
