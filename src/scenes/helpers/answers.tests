// Reads and checks the lines of an answer that a planner has got.
import time

pub fn starting(lines: [Text], prefix: Str) -> List<Text> {
  lines.filter(line => line.starts_with(prefix))
}

// Drops the fraction from each duration and time, since that only shows how long the test's sends
// took.
pub fn in_whole_seconds(line: Str) -> Text {
  line.split(' ').map(word => word.cut('.').0).join(" ")
}

// The milliseconds in one field of the line that begins with `prefix`.
pub fn field(lines: [Text], prefix: Str, name: Str) -> Int {
  line = lines.first_where(it => it.starts_with("{prefix} ")) else panic("no line for {prefix}")
  value = line.words().filter_map(word => word.strip_prefix("{name}=")).first()
  value?.replace(".", "").to_int() else panic("no {name} in {line}")
}

pub fn stations_in(lines: [Text]) -> List<Text> {
  starting(lines, "station ").map(line => Text(line.words().list()[1]))
}

// ## Live views

pub fn shown_time(live: [Text]) -> Moment {
  time.parse(live[0].trim_prefix("now ")) else panic("no time in {live[0]}")
}

pub fn spell(live: [Text], station: Str) -> Int { field(live, "station {station}", "spell") }

// ## Shift reports

pub fn span_of(lines: [Text]) -> (Moment, Moment) {
  times = lines[0].words().filter_map(word => time.parse(word))
  (times[0], times[1])
}

// The sum of a station's six times. Its line only has `maintenance` if there was any.
pub fn total_time(lines: [Text], station: Str) -> Int {
  prefix = "station {station}"
  has_maintenance = starting(lines, "{prefix} ").any(line => line.contains(" maintenance="))
  ["busy", "broken", "starved", "blocked", "unknown"].sum(name => field(lines, prefix, name))
    + if has_maintenance { field(lines, prefix, "maintenance") } else { 0 }
}

pub fn expect_equal_totals(lines: [Text]) {
  for station in ["stocker", "robot", "wash"] {
    expect total_time(lines, station) == total_time(lines, "etch")
  }
}

pub fn expect_whole_shift(lines: [Text]) {
  expect lines[0].ends_with(" finished")
  expect_periods_cover(lines)
  expect_equal_totals(lines)
  expect total_time(lines, "etch") == 8h.ms()
}

// The periods cover as much of the shift as has been counted, and the totals agree with them and
// with each other.
pub fn expect_area_adds_up(lines: [Text]) {
  expect_periods_cover(lines)

  var named_for = Map<Text, Int>()
  for line in starting(lines, "bottleneck ") {
    (from, to) = span_of([line])
    named_for.get_or_insert(line.words().list()[3], 0) += (to - from).ms()
  }

  var idle = 0
  for line in starting(lines, "station ") {
    expect field([line], "station", "as_bottleneck")
      == (named_for.get(line.words().list()[1]) else 0)
    idle += field([line], "station", "starved") + field([line], "station", "blocked")
  }

  held_up = starting(lines, "held_up_by ").sum(line => field([line], "held_up_by", "idle"))
  other = ["gridlock", "unknown", "outside", "circle"].sum(name => field(lines, "other_idle", name))
  expect held_up + other == idle
}

// The periods follow each other from the shift's start to as far as it has been counted.
fn expect_periods_cover(lines: [Text]) {
  heading = lines[0].words().list()
  var reached = heading[1]
  for line in lines {
    ["bottleneck" | "no_bottleneck", from, to, ..] = line.words().list() else continue
    expect from == reached
    reached = to
  }

  expect reached == (heading[3].strip_prefix("counted_until=") else heading[2])
}
