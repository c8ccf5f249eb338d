// Handles one connection. A report gets its OK only once it's on disk.
import error
import net
import tasks
import server/auth_throttle
import server/config
import server/listener
import server/saved_state
import ./contacts { Contact }
import ./factory { Factory }
import ./layout { StationId }
import ./protocol { Refusal }
import ./replies
import ./shift_report
import ./timekeeping { ServerClock }

const max_line_size = 512
const planner_idle_timeout = 1h

// With the listener's half second for closing, these free a replaced connection's place within 5 s.
const last_reply_timeout = 3s
const dismissal_timeout = 1s

pub const options: listener.Options = listener.Options {
  shutdown_timeout: 4s,
  request_read_timeout: 30s,
  files_per_connection: 0,
  limits: tasks.Limits { cpu: :per_slice(10s), memory: 32 << 20 },
}

// Stations may only report, and planners may only read.
pub data Access { stations: config.Tokens, planners: config.Tokens }

// Any error closes the connection. So a client that speaks another protocol gets no second line,
// and a station whose report wasn't taken doesn't go on being counted by its previous one.
pub fn handle_connection(edit connection: listener.Connection, factory: Factory, access: Access) {
  serve(edit connection, factory, access) catch e {
    match e {
      Refusal(reason) => connection.send("ERR {reason.name}\n")
      error.Error(failure) => {
        Log.line("the store failed: {failure}")
        connection.send("ERR down\n")
      }
      listener.EndReason(reason) => fail reason
    }
  }
}

pub fn send_goodbye(socket: net.Conn, reason: listener.EndReason) {
  match reason {
    :full => _ = Net.write(socket, "ERR full\n")
    :too_long => _ = Net.write(socket, "ERR too_long\n")
    :draining | :idle | :stopped(_) | :closed | :aborted => {}
  }
}

fn serve(edit connection: listener.Connection, factory: Factory, access: Access) {
  // **Nobody reports or reads until a token of that kind has been accepted.**
  claim before serve_station(_, _, _) {
    any check_token(_, _, tokens) returned _ { identical(tokens, access.stations) }
  }

  claim before serve_planner(_, _) {
    any check_token(_, _, tokens) returned _ { identical(tokens, access.planners) }
  }

  claim never uses saved_state.Database.change
  claim never uses contacts.Unsaved except [serve_station, contacts.latest_floor]
  claim never uses contacts.latest_floor except [serve_planner]
  claim never uses saved_state.Database.state except [serve_station, serve_planner]

  match protocol.parse_greeting(next_line(edit connection)) {
    :station(name, token) => {
      check_token(connection.socket, token, access.stations)
      station = factory.layout.find(name) else fail Refusal.no_such_station
      serve_station(edit connection, factory, station)
    }
    :planner(token) => {
      check_token(connection.socket, token, access.planners)
      serve_planner(edit connection, factory)
    }
  }
}

fn check_token(socket: net.Conn, token: Str, tokens: config.Tokens) {
  claim if succeeds {
    any auth_throttle.verify_token_text(_, given, known) returned outcome {
      outcome is :valid(_) and given == token and identical(known, tokens)
    }
  }

  match auth_throttle.verify_token_text(socket, token, tokens) {
    :valid(_) => {}
    :invalid => fail Refusal.bad_token
    :try_later => fail Refusal.try_later
  }
}

fn next_line(edit connection: listener.Connection) -> List<u8> {
  connection.mark_idle()  // A shutdown doesn't wait for a connection that is between requests.
  connection.read_line(max_line_size)
}

// ## Stations

// Once the station has signed in again, this connection is no longer heard. It has a short while to
// answer a line that it had already read, and then stops waiting, for the disk or for a client that
// doesn't read. However its reports end from then on, it's dismissed.
fn serve_station(edit connection: listener.Connection, factory: Factory, station: StationId) {
  contact = Contact(station)
  tasks.cancel_when(
    () => take_reports_until_replaced(edit connection, factory, contact),
    () => {
      _ = contact.replacement().wait_until(forever, () => contact.is_replaced())
      _ = tasks.sleep(last_reply_timeout)
    },
  ) catch e {
    if not contact.is_replaced() { fail e }
  }

  dismiss(edit connection)
}

// This ends by failing, since otherwise the listener would keep the connection's place for up to
// eight seconds while its client went on sending.
fn dismiss(edit connection: listener.Connection) {
  connection.write_timeout = dismissal_timeout
  connection.send("ERR replaced\n")
  connection.flush()
  connection.mark_idle()
  fail listener.EndReason.closed
}

fn take_reports_until_replaced(
  edit connection: listener.Connection,
  factory: Factory,
  contact: Contact,
) {
  contact.save_sign_in()
  loop {
    connection.send("OK\n")
    line = next_station_line(edit connection, contact, factory.contact_timeout) else return
    report = protocol.parse_report(line, factory.layout, contact.station())
    was_heard = contact.report(report, factory.contact_timeout)
    if not was_heard { return }
  }
}

// Returns none if the connection is replaced meanwhile.
//
// The listener's timeout is in real time, so it can run out before this much of the server's has
// passed. Closing then would end a spell whose report hasn't expired.
fn next_station_line(
  edit connection: listener.Connection,
  contact: Contact,
  timeout: Duration,
) -> List<u8>? {
  deadline = timekeeping.now() + timeout
  connection.idle_timeout = timeout
  connection.read_timeout = timeout
  loop {
    connection.mark_idle()
    return connection.read_line_or(
      max_line_size,
      contact.replacement(),
      () => contact.is_replaced(),
    ) catch :idle {
      left = deadline - timekeeping.now()
      is_mid_line = connection.buffered_size() > 0
      if left <= 0s or is_mid_line { fail listener.EndReason.idle }
      connection.idle_timeout = left
      continue
    }
  }
}

// ## Planners

fn serve_planner(edit connection: listener.Connection, factory: Factory) {
  connection.idle_timeout = planner_idle_timeout
  loop {
    connection.send("OK\n")
    match protocol.parse_query(next_line(edit connection)) {
      :now(area) => connection.send(live_view(factory, area))
      :shift(area, including) => shift_report.send(edit connection, factory, area, including)
    }
  }
}

fn live_view(factory: Factory, area_name: Str?) -> Text {
  area = area_name.map(name => factory.layout.find_area(name) else fail Refusal.no_such_area)
  floor = contacts.latest_floor()
  replies.live_view(factory.layout, floor, area, ServerClock.read(), factory.schedule.zone)
}
