// Which lines and tokens are accepted, and the errors that the others get.
import net
import server/scenarios { checkpoint, wait, write_bytes }
import ../main { main_in_whole_seconds, planner_token, station_token, with_server }
import ./helpers/clients { ask, connect, refusal, report, send }
import ./helpers/clocks { first_shift }
import ./helpers/factories { example_factory, furnace_factory, plain_factory, spare_factory }

with scenarios

test "a station reports each condition, and may name the neighbor that it waits on" {
  with_server(plain_factory, () => {
    connect("robot")
    for line in ["BUSY", "BROKEN\r", "STARVED", "BLOCKED", "STARVED stocker", "BLOCKED wash"] {
      report("robot", line)
    }
  })
}

test "a line that's refused closes the connection, and the lines after it aren't run" {
  with_server(plain_factory, () => {
    for (lines, expected) in [
      ("BUSY", "ERR bad_command"),
      ("PLANNER {planner_token}", "OK\nERR bad_command"),
      ("STATION oven {station_token}", "ERR no_such_station"),
      ("STATION robot {station_token}\nUNKNOWN", "OK\nERR bad_command"),
      ("STATION robot {station_token}\nBUSY etch", "OK\nERR bad_command"),
      ("STATION robot {station_token}\nSTARVED wash", "OK\nERR not_a_feeder"),
      ("STATION robot {station_token}\nBLOCKED stocker", "OK\nERR not_an_exit"),
      ("STATION robot {station_token}\nBLOCKED oven", "OK\nERR not_an_exit"),
    ] {
      reply = write_bytes(lines, "{lines}\nBUSY\n", 1s)
      expect reply.bytes().utf8_lossy() == "{expected}\n"
      expect reply.is_closed()
    }

    expect send("long", "x".repeat(513)) == "ERR too_long"
    expect write_bytes("binary", ['B', 0xff, '\n'], 1s).bytes() == "ERR bad_command\n".bytes
  })
}

test "a line of 512 bytes is taken, and a longer one ends the station's contact" {
  with_server(example_factory, () => {
    connect("etch")
    report("etch", "BUSY".pad_end(512))
    reply = write_bytes("etch", "BUSY".pad_end(513) + "\n", 1s)
    expect reply.bytes() == "ERR too_long\n".bytes and reply.is_closed()
    expect ask("NOW").has("station etch unknown")
  })
}

test "MAINTENANCE is refused with anything after it, in lower case, or from a planner" {
  with_server(spare_factory, main_in_whole_seconds, () => {
    connect("spare")
    expect send("spare", each("MAINTENANCE wash", "maintenance")) == "ERR bad_command"
    expect refusal("MAINTENANCE") == "bad_command"
  })
}

test "a question about an area is refused if it makes no sense, or comes from a station" {
  with_server(furnace_factory, main_in_whole_seconds, () => {
    for (query, expected) in [
      ("AREA", "bad_command"),
      ("AREA wet", "bad_command"),
      ("AREA wet NOW x", "bad_command"),
      ("AREA etch NOW", "no_such_area"),
      ("AREA w/t NOW", "no_such_area"),
      ("AREA Wet SHIFT", "no_such_area"),
      ("AREA wet {first_shift} x", "bad_command"),
      ("AREA nowhere SHIFT x", "bad_time"),
      ("AREA nowhere SHIFT 2020-01-01T00:00:00Z", "no_such_shift"),
    ] {
      expect refusal(query) == expected
    }

    connect("etch")
    expect send("etch", "AREA wet NOW") == "ERR bad_command"
  })
}

// ## Tokens

test "a client needs a token of its own kind, and without one can't displace a station" {
  with_server(plain_factory, () => {
    connect("etch")
    for greeting in [
      "STATION etch guess",
      "STATION oven guess",
      "STATION etch {planner_token}",
      "PLANNER {station_token}",
    ] {
      expect send(greeting, "{greeting}\nNOW") == "ERR bad_token"
    }

    report("etch", "BUSY")
    expect send("etch", "NOW") == "ERR bad_command"
  })
}

// Makes every client seem to come from one address on the Internet.
data PublicClients {}

PublicClients is Net {
  forward listen, listen_as, accept, connect, connect_public, read, write, write_pieces
  forward write_counted, read_some, peek, write_some, wait_for_any, wait_for_close, bytes_written
  forward unacked_bytes, cancel_on_close, shutdown, cancel_holder, close, reset_on_close, is_open
  forward keep_open, attach_to_task

  fn peer_key(self, _connection: net.Conn) -> net.PeerKey? {
    net.PeerKey { network: 1, subnet: 1, is_public: true }
  }
}

fn main_with_public_clients() -> u8 {
  with Net = PublicClients {} { main.main() }
}

test "after 30 wrong tokens, a public address is told to try later unless its token is long" {
  with_server(plain_factory, main_with_public_clients, () => {
    replies = List.filled_by(40, n => send("guesser-{n}", "PLANNER guess"))
    expect replies[..30].all(reply => reply == "ERR bad_token") and replies[39] == "ERR try_later"
    expect send("station", "STATION etch guess") == "ERR try_later"
    expect send("patient", "PLANNER {"x".repeat(16)}") == "ERR bad_token"
    connect("etch")
  })
}

test "a local address is never told to try later" {
  with_server(plain_factory, () => {
    for n in 0..40 {
      expect send("guesser-{n}", "PLANNER guess") == "ERR bad_token"
    }
  })
}

test "no token is logged or saved, even one that's sent in the wrong place" {
  with_server(plain_factory, () => {
    since = checkpoint()
    connect("etch")
    _ = ask("NOW")
    expect send("a", "PLANNER {station_token}") == "ERR bad_token"
    expect send("b", "STATION {planner_token} {station_token}") == "ERR no_such_station"
    expect send("etch", "BLOCKED {planner_token}") == "ERR not_an_exit"
    wait(6s)
    for token in [station_token, planner_token] {
      expect not since.was_logged(token) and scenarios.count_writes_containing(token) == 0
    }
  })
}
