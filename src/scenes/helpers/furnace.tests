// A day's events in `furnace_factory`, which the tests of areas share.
import ../../main { station_token }
import ./clients { ask, connect_all, hang_up_at, report_at, send }
import ./clocks { first_shift, wait_for }

// A furnace has the longest spell, and a broken etcher holds up everything else.
pub fn break_etch_beside_furnace() {
  expect send("furnace", "STATION furnace {station_token}\nBUSY") == "OK\nOK"
  connect_all(["stocker", "robot", "etch", "wash"])
  report_at("17:00:10", [
    ("etch", "BROKEN"),
    ("robot", "BLOCKED etch"),
    ("stocker", "BLOCKED"),
    ("wash", "STARVED"),
  ])
}

pub fn play_breakdown() {
  break_etch_beside_furnace()
  report_at("17:00:30", [("robot", "BUSY"), ("etch", "STARVED")])
  report_at("17:00:35", [("wash", "BUSY")])
  hang_up_at("17:00:45", ["stocker", "robot", "etch", "wash", "furnace"])
}

pub fn lock_robot_and_etch() {
  connect_all(["robot", "etch", "wash", "furnace"])
  report_at("17:01:00", [("robot", "BLOCKED etch"), ("etch", "BLOCKED"), ("furnace", "STARVED")])
}

pub fn play_gridlock() {
  lock_robot_and_etch()
  report_at("17:01:10", [("etch", "BUSY"), ("wash", "STARVED")])
  hang_up_at("17:01:15", ["robot", "etch", "wash", "furnace"])
}

pub fn play_change_of_shift() {
  wait_for("21:59:30")
  connect_all(["furnace", "wash"])
  report_at("21:59:40", [("furnace", "BUSY")])
  report_at("21:59:50", [("wash", "BUSY")])
  hang_up_at("22:00:20", ["furnace", "wash"])
}

pub fn first_area_reports() -> List<List<Text>> {
  ["transport", "wet", "diffusion"].map(area => ask("AREA {area} {first_shift}"))
}
