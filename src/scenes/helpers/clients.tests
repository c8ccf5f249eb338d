// Plays the stations and planners in a scene.
import tasks
import server/scenarios { wait, write_bytes }
import ../../main { planner_token, station_token }
import ./answers { field, in_whole_seconds }
import ./clocks { first_shift, wait_for }

// Sends a line on the named connection, which stays open, and returns the reply. It takes about
// 110 ms.
pub fn send(connection: Str, line: Str) -> Text {
  write_bytes(connection, "{line}\n", 10s).bytes().utf8_lossy().trim_end()
}

// Sends a line whose reply has to wait for the disk.
pub fn send_unanswered(connection: Str, line: Str) {
  expect write_bytes(connection, "{line}\n", 50ms).bytes().is_empty()
}

// What has arrived on a connection, or is the first to in this time.
pub fn heard(connection: Str, timeout: Duration = 10ms) -> Text {
  write_bytes(connection, "", timeout).bytes().utf8_lossy()
}

// ## Stations

// Connects a station, on a connection of the same name.
pub fn connect(station: Str) {
  expect send(station, "STATION {station} {station_token}") == "OK"
}

pub fn connect_all(stations: [Str]) { _ = tasks.map(stations, station => connect(station)) }

pub fn report(station: Str, line: Str) { expect send(station, line) == "OK" }

pub fn report_at(time_of_day: Str, reports: [(Str, Str)]) {
  wait_for(time_of_day)
  _ = tasks.map(reports, ((station, line)) => report(station, line))
}

pub fn hang_up_at(time_of_day: Str, stations: [Str]) {
  wait_for(time_of_day)
  _ = tasks.map(stations, station => scenarios.close(station))
  wait(6s)  // for the counting
}

// ## Planners

// Asks a planner's question on a new connection, and returns the lines before the closing OK.
pub fn ask(query: Str) -> List<Text> {
  lines = send("planner", "PLANNER {planner_token}\n{query}").lines().map(line => Text(line))
  scenarios.close("planner")
  expect lines.size >= 2 and lines.first() == "OK" and lines.last() == "OK"
  copy lines[1..lines.size - 1]
}

// Returns the error that a planner's question gets.
pub fn refusal(query: Str) -> Text {
  reply = send("planner", "PLANNER {planner_token}\n{query}")
  scenarios.close("planner")
  reply.strip_prefix("OK\nERR ") else panic("{query} got {reply}")
}

// The live view, without its first line, which is the time.
pub fn live_lines() -> List<Text> { ask("NOW")[1..].map(line => in_whole_seconds(line)) }

// A report without its heading. The date of 1 March, the offset and a fraction of 0 are left out.
pub fn brief(query: Str) -> List<Text> {
  ask(query)[1..]
    .map(line => line.replace("2027-03-01T", "").replace("+08:00", "").replace(".000", ""))
}

pub fn etch_seconds(name: Str) -> Int { field(ask(first_shift), "station etch", name) / 1000 }
