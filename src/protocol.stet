// Parses the lines that clients send. README.md describes them.
import time
import ./floor { Report }
import ./layout { Layout, StationId }

// Why a line was refused. The client gets "ERR" and the case's name.
pub type Refusal =
  | bad_command
  | bad_token
  | try_later
  | no_such_station
  | not_a_feeder
  | not_an_exit
  | bad_time
  | no_such_shift
  | no_such_area
  | down

pub type Greeting = station(name: Text, token: Text) | planner(token: Text)
pub type Query = now(area: Text?) | shift(area: Text?, including: Moment?)

// Parses a connection's first line, in which the client says who it is.
pub fn parse_greeting(line: [u8]) -> Greeting {
  match words_of(line) {
    ["STATION", name, token] => :station(name, token)
    ["PLANNER", token] => :planner(token)
    else => fail Refusal.bad_command
  }
}

pub fn parse_report(line: [u8], layout: Layout, id: StationId) -> Report {
  // A starved station can only name one of its feeders, and a blocked one one of its exits.
  claim if succeeds and result.waits_on is some(named) {
    (result.condition is :starved and layout.stations[id].feeders.has(named))
      or (result.condition is :blocked and layout.stations[id].exits.has(named))
  }

  station = layout.stations[id]
  match words_of(line) {
    ["BUSY"] => Report { condition: :busy }
    ["BROKEN"] => Report { condition: :broken }
    ["MAINTENANCE"] => Report { condition: :maintenance }
    ["STARVED"] => Report { condition: :starved }
    ["BLOCKED"] => Report { condition: :blocked }
    ["STARVED", name] => {
      feeder = find_among(layout, station.feeders, name) else fail Refusal.not_a_feeder
      Report { condition: :starved, waits_on: feeder }
    }
    ["BLOCKED", name] => {
      exit = find_among(layout, station.exits, name) else fail Refusal.not_an_exit
      Report { condition: :blocked, waits_on: exit }
    }
    else => fail Refusal.bad_command
  }
}

pub fn parse_query(line: [u8]) -> Query {
  match words_of(line) {
    ["NOW"] => :now(none)
    ["AREA", area, "NOW"] => :now(area)
    ["SHIFT"] => :shift(none, none)
    ["SHIFT", word] => :shift(none, parse_time(word))
    ["AREA", area, "SHIFT"] => :shift(area, none)
    ["AREA", area, "SHIFT", word] => :shift(area, parse_time(word))
    else => fail Refusal.bad_command
  }
}

fn parse_time(word: Str) -> Moment { time.parse(word) else fail Refusal.bad_time }

fn find_among(layout: Layout, neighbors: [StationId], name: Str) -> StationId? {
  id = try layout.find(name)
  if neighbors.has(id) { id } else { none }
}

fn words_of(line: [u8]) -> List<Str> {
  text = line.utf8() else fail Refusal.bad_command
  text.words().list()
}
