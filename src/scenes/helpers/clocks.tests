// Tells the time in a scene, and moves it on. A scene begins just after 17:00 on 1 March 2027, by
// the factory's clocks, in a shift that lasts from 14:00 to 22:00.
import time
import server/scenarios { checkpoint, move_clock, wait }

pub const first_shift = "SHIFT 2027-03-01T17:00:00+08:00"

// Moves to just after 22:00, when the first shift has been counted to its end.
pub fn finish_first_shift() {
  move_clock(5h)
  wait(6s)
}

// ## The machine's clock

pub fn machine_time() -> Moment { Moment.from_ms(checkpoint().at) }

pub fn on_first_day(time_of_day: Str) -> Moment {
  time.parse("2027-03-01T{time_of_day}+08:00") else panic("not a time: {time_of_day}")
}

pub fn set_clock(time_of_day: Str) { move_clock(on_first_day(time_of_day) - machine_time()) }

// Goes on to a time of day on 1 March. Any whole minutes are skipped.
pub fn wait_for(time_of_day: Str) {
  goal = on_first_day(time_of_day)
  move_clock(1m * ((goal - machine_time()).seconds() / 60))
  wait(goal - machine_time())
}

// ## Real time

// The real time that has passed, which `move_clock` doesn't affect.
pub fn time_since(began: scenarios.Checkpoint) -> Duration {
  1ms * (checkpoint().since - began.since)
}

// This lets a test leave out the time that its sends take.
pub fn wait_until(began: scenarios.Checkpoint, elapsed: Duration) {
  wait(elapsed - time_since(began))
}

// A line takes up to 10 ms to reach the server.
pub fn is_about(ms: Int, expected: Duration) -> Bool { (1ms * ms - expected).abs() <= 10ms }
