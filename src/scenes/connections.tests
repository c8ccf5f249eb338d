// How connections end: by a hang-up, by silence, or by being replaced.
import net
import tasks
import server/scenarios { checkpoint, move_clock, set_disk_fault, wait, write_bytes }
import ../main { main_in_whole_seconds, planner_token, station_token, with_server }
import ./helpers/answers { field, spell, starting }
import ./helpers/clients {
  ask, brief, connect, etch_seconds, heard, live_lines, report, send, send_unanswered,
}
import ./helpers/clocks { is_about, machine_time, on_first_day, time_since, wait_for, wait_until }
import ./helpers/factories { example_factory, plain_factory }

with scenarios

// ## Hang-ups and silence

test "a station is unknown as soon as its connection ends" {
  with_server(plain_factory, () => {
    for station in ["etch", "wash"] {
      connect(station)
      report(station, "BUSY")
    }

    scenarios.close("etch")
    expect send("wash", "BLOCKED etch") == "ERR not_an_exit"
    expect live_lines().all(line => line.ends_with(" unknown"))
  })
}

test "a station that's silent for 30 s is unknown, and one that repeats its report isn't" {
  with_server(plain_factory, () => {
    for station in ["etch", "wash"] {
      connect(station)
      report(station, "BUSY")
    }

    wait(29s)
    report("wash", "BUSY")
    expect live_lines().has("bottleneck etch")

    wait(1s)
    lines = live_lines()
    expect lines.has("station etch unknown") and lines.has("bottleneck wash")
  })
}

// At 99%, the timeout of 30 s lasts 30.303 real seconds.
test "a silent station keeps its spell and its connection for the timeout, by the server's time" {
  with_server(plain_factory, () => {
    (error, timeout) = each((0s, 30s), (25h, 30s), (-1h, 30.303s))
    connect("etch")
    began = checkpoint()
    report("etch", "BUSY")
    move_clock(error)
    wait_until(began, timeout - 20ms)
    repeated = checkpoint()
    report("etch", "BUSY")
    expect spell(ask("NOW"), "etch") > 30s.ms()

    wait_until(repeated, timeout + 20ms)
    expect write_bytes("etch", "", 1ms).is_closed()
    wait(6s)
    expect is_about(field(ask("SHIFT"), "station etch", "busy"), 60s - 20ms)
  })
}

test "a station whose timeout is lengthened is still told of an error, and can't stall in mid-line" {
  with_server(plain_factory, () => {
    move_clock(-1h)
    connect("wash")
    _ = write_bytes("wash", "BU", 0s)
    began = checkpoint()
    connect("etch")
    wait_until(began, 30.2s)
    expect send("etch", "IDLE") == "ERR bad_command"
    expect write_bytes("wash", "", 1ms).is_closed()
  })
}

test "a station that has waited longer than the contact timeout for its OK has as long again to report" {
  with_server(plain_factory, () => {
    connect("etch")
    set_disk_fault(:slow(40s))
    send_unanswered("etch", "BUSY")
    set_disk_fault(:ok)
    expect heard("etch", 50s) == "OK\n"
    wait(29s)
    report("etch", "BUSY")
    wait(30.1s)
    expect write_bytes("etch", "", 1ms).is_closed()
  })
}

test "a planner's connection is closed after an hour of silence, with no error" {
  with_server(example_factory, () => {
    expect send("ann", "PLANNER {planner_token}") == "OK"
    wait(59m)
    live = send("ann", "NOW")
    expect live.starts_with("now 2027-03-01T17:59:") and live.ends_with("\nOK")

    for (pause, is_closed) in [(59m, false), (2m, true)] {
      wait(pause)
      reply = write_bytes("ann", "", 10ms)
      expect reply.bytes().is_empty() and reply.is_closed() == is_closed
    }
  })
}

// ## Connecting again

test "a station's new connection replaces its old one, whose end then changes nothing" {
  with_server(plain_factory, () => {
    connect("etch")
    report("etch", "BUSY")
    expect send("rebooted", "STATION etch {station_token}") == "OK"
    expect live_lines().has("station etch unknown")

    report("rebooted", "STARVED")
    expect send("etch", "BUSY") == "ERR replaced"
    expect live_lines().has("station etch starved cause=unknown")
  })
}

test "of several connections that claim one station at once, exactly one is heard" {
  with_server(plain_factory, () => {
    replies = simulate(only: [], () => {
      tasks.map_index(3, i => send("etch-{i}", "STATION etch {station_token}"))
    })

    expect replies.sorted() == ["OK", "OK\nERR replaced", "OK\nERR replaced"]
    report("etch-{replies.find_where(reply => reply == "OK") else panic("one is left")}", "BLOCKED")
    expect live_lines().has("station etch blocked cause=unknown")
  })
}

fn expect_replaced(connection: Str) {
  reply = write_bytes(connection, "", 10ms)
  expect reply.bytes() == "ERR replaced\n".bytes and reply.is_closed()
}

test "a station's old connection is told that it's replaced, and closed, without sending anything" {
  with_server(example_factory, main_in_whole_seconds, () => {
    expect send("first", "STATION etch {station_token}\nBUSY") == "OK\nOK"
    wait_for("17:00:05")
    expect send("second", "STATION etch guess") == "ERR bad_token"
    wait_for("17:00:06")
    expect ask("NOW").has("station etch busy spell=6.000") and heard("first") == ""

    wait_for("17:00:10")
    expect send("third", "STATION etch {station_token}\nBUSY") == "OK\nOK"
    expect_replaced("first")
    wait_for("17:00:30")
    expect ask("NOW").has("station etch busy spell=20.000")
  })
}

test "a sign-in that can't be saved still replaces the old connection" {
  with_server(example_factory, main_in_whole_seconds, () => {
    expect send("old", "STATION etch {station_token}\nBUSY") == "OK\nOK"
    wait_for("17:00:02")
    set_disk_fault(each(:full, :error))
    expect send("new", "STATION etch {station_token}") == "ERR down"
    expect_replaced("old")
    expect ask("NOW").has("station etch unknown")

    wait(10s)
    set_disk_fault(:ok)
    wait(11s)
    expect etch_seconds("busy") == 2
  })
}

test "a report that's being saved as its connection is replaced is counted, and may still get OK" {
  with_server(example_factory, main_in_whole_seconds, () => {
    (save_time, last_words) = each((2s, "OK\nERR replaced\n"), (10s, "ERR replaced\n"))
    expect send("old", "STATION etch {station_token}\nBUSY") == "OK\nOK"
    wait_for("17:00:11")
    set_disk_fault(:slow(save_time))
    send_unanswered("old", "BROKEN")
    set_disk_fault(:ok)

    wait_for("17:00:12")
    send_unanswered("new", "STATION etch {station_token}")
    time_left = on_first_day("17:00:17") - machine_time()
    reply = scenarios.write_bytes_until("old", "", time_left, it => it.is_closed())
    expect reply.bytes().utf8_lossy() == last_words and reply.is_closed()
    expect heard("new", 10s) == "OK\n"

    wait(6s)
    shift = ask("SHIFT")
    expect ["busy", "broken"].map(name => field(shift, "station etch", name)) == [11_000, 1_000]
    expect starting(brief("SHIFT"), "bottleneck ")
      == ["bottleneck 17:00:00 17:00:12 etch idle_caused=0"]
  })
}

// Etch signs in on a new connection at this time, and five seconds later the old one has to be
// closed. Returns what the old one was sent. Whatever it does, the new one is heard.
fn replace_etch_at(time_of_day: Str, old_sends: Str = "") -> Text {
  wait_for(time_of_day)
  began = checkpoint()
  _ = write_bytes("new", "STATION etch {station_token}\nBUSY\n", 0s)
  wait(10ms)
  var reply = write_bytes("old", old_sends, 0s)
  var last_words = reply.bytes()
  while not reply.is_closed() {
    reply = write_bytes("old", "", 100ms)
    last_words += reply.bytes()
    expect time_since(began) < 5s
  }

  set_disk_fault(:ok)
  wait(30s)
  expect heard("new") == "OK\nOK\n"
  before = spell(ask("NOW"), "etch")
  wait(6s)
  report("new", "BROKEN")
  expect spell(ask("NOW"), "etch") >= before + 6_000
  last_words.utf8_lossy()
}

test "whatever the disk and the old connection are doing, it's closed and the new one is unharmed" {
  with_server(example_factory, main_in_whole_seconds, () => {
    greeting = "STATION etch {station_token}\n"
    (answered, unanswered) = each(
      ("", greeting),
      (greeting, ""),
      (greeting + "BUSY\n", ""),
      (greeting + "BUSY\n", "STARV"),
      (greeting + "BUSY\n", "STARVED\n"),
      (greeting + "BUSY\n", "STARVED\nBLOCKED\n".repeat(5)),
    )
    _ = write_bytes("old", answered, 500ms)
    wait_for("17:00:01")
    set_disk_fault(each(:ok, :slow(1s), :slow(20s)))
    _ = write_bytes("old", unanswered, 0s)

    last_words = replace_etch_at("17:00:02", old_sends: each("", "ED\n", "BLOCKED\n"))

    expect last_words.replace("OK\n", "") == "ERR replaced\n"
    expect last_words.ends_with("ERR replaced\n")
  })
}

// A connection has no room for more after ten OKs, as if its client had long stopped reading.
data SmallBuffers {}

SmallBuffers is Net {
  forward listen, listen_as, accept, connect, connect_public, read, write_pieces, peer_key
  forward write_counted, read_some, peek, write_some, wait_for_any, wait_for_close, bytes_written
  forward unacked_bytes, cancel_on_close, shutdown, cancel_holder, close, reset_on_close, is_open
  forward keep_open, attach_to_task

  fn write(self, connection: net.Conn, bytes: [u8]) -> Net.write {
    if Net.bytes_written(connection) != 10 * "OK\n".size { return Net.write(connection, bytes) }
    if tasks.sleep(forever) is :canceled { :canceled } else { :timed_out }
  }
}

fn main_with_small_buffers() -> u8 {
  with Net = SmallBuffers {} { main.main() }
}

test "an old connection that has no room for its next OK, or for the error, is closed too" {
  with_server(example_factory, main_with_small_buffers, () => {
    expect send("old", "STATION etch {station_token}") == "OK"
    for _ in 0..9 { report("old", "BUSY") }
    if each(false, true) { send_unanswered("old", "BUSY") }
    expect replace_etch_at("17:00:05") == ""
  })
}
