// These tests break each rule in `State.rules` on purpose, which the server never does.
import time
import zone { Zone }
import ./floor { Report }
import ./layout { Entry }

const shift_start = Moment.from_seconds(100)
const shift_change = shift_start + 8h

fn one_station() -> Layout { Layout([Entry { name: "a", area: "wet" }]) }
fn shift_ending(end: Moment) -> Tally { Tally(one_station(), shift_start, end) }

fn two_shifts() -> Schedule {
  changes = [shift_start, shift_change].map(at => time.TimeOfDay.from_ms_since_midnight(at.ms()))
  Schedule { zone: Zone.new_utc(), changes }
}

fn period_at(from: Moment) -> Period { Period { from, to: from + 1s, bottleneck: "a" } }
fn gridlock_at(from: Moment) -> Gridlock { Gridlock { from, to: from + 1s, stations: [0] } }

fn State.next_count(self) -> Count {
  waiting = @backlog(@clock, 10) else panic("there's something to count")
  waiting.count(one_station(), two_shifts())
}

// One shift is finished, and events 1 and 2 are waiting from an hour into the next.
fn sample_state() -> State {
  var state = State {}
  state.restart(one_station(), two_shifts(), shift_start)
  at = shift_change + 1h
  busy = Event { at, station: 0, report: Report { condition: :busy }, expires: at + 30s }
  state.record([Event.lost_contact(at, 0), busy], at)
  state.save_count(state.next_count())
  state.gridlocks.put((shift_start, 0), gridlock_at(shift_start))
  state.area_periods.put((shift_start, 0, shift_start), period_at(shift_start))
  state
}

// Returns the rule that refuses this edit of the sample, or "".
fn refusal<E>(make_edit: fn(edit State) fails E) -> Text {
  before = sample_state()
  var after = copy before, tx = saved_state.fake_tx("", Moment.epoch())
  make_edit(edit after)
  saved_state.run_rules(before, after, edit tx)
  broken = tx.broken_rule else return ""
  "{broken}"
}

const history_rule = "a finished shift is never changed or removed"
const order_rule = "events wait in order of time"
const count_rule = "the count never passes a waiting event, or the clock"

test "the clock can't go back" {
  expect refusal(state => state.advance_clock(shift_start)) == ""
  expect refusal(state => { state.clock = shift_start }) == "time never goes back"
}

test "a finished shift can't be changed or removed" {
  expect refusal(state => state.shifts.put(shift_start, shift_ending(shift_start + 7h)))
    == history_rule
  expect refusal(state => state.shifts.remove(shift_start)) == history_rule
  expect refusal(state => state.shift_ends.put(shift_start, shift_start + 7h)) == history_rule
  expect refusal(state => state.shift_ends.remove(shift_start)) == history_rule
}

test "a finished shift can't be split, or opened again" {
  expect refusal(state => state.shift_ends.put(shift_start + 1h, shift_change)) == history_rule
  expect refusal(state => state.shifts.put(shift_start + 1h, shift_ending(shift_change)))
    == history_rule
  expect refusal(state => state.running.remove(only_row)) == history_rule

  reopened = Books(one_station(), two_shifts(), shift_start)
  expect refusal(state => state.running.put(only_row, reopened)) == history_rule
}

test "a finished shift can't gain, lose or alter a period or a gridlock, but the running one can" {
  expect refusal(state => state.periods.remove(shift_start)) == history_rule
  expect refusal(state => state.gridlocks.remove((shift_start, 0))) == history_rule
  for (at, expected) in [
    (shift_start, history_rule),
    (shift_change - 1ms, history_rule),
    (shift_change, ""),
  ] {
    expect refusal(state => state.periods.put(at, period_at(at))) == expected
    expect refusal(state => state.gridlocks.put((at, 0), gridlock_at(at + 1s))) == expected
  }
}

test "a finished shift can't gain, lose or alter an area or its periods, but the running one can" {
  other = AreaTally(shift_ending(shift_change))
  expect refusal(state => state.area_shifts.remove((shift_start, 0))) == history_rule
  expect refusal(state => state.area_periods.remove((shift_start, 0, shift_start))) == history_rule
  for area in 0..2 {
    expect refusal(state => state.area_shifts.put((shift_start, area), other)) == history_rule
    for (at, expected) in [(shift_start, history_rule), (shift_change, "")] {
      expect refusal(state => state.area_periods.put((at, area, at), period_at(at + 1s)))
        == expected
    }
  }
}

test "an event can't be edited, backdated or put back in the queue" {
  now = shift_change + 1h
  expect refusal(state => state.add_event(Event.lost_contact(now, 0))) == ""
  for number in [0, 2, 3] {
    expect refusal(state => state.events.put(number, Event.lost_contact(now, 0))) == order_rule
  }

  expect refusal(state => { state.last_event_number = 1 }) == order_rule
  expect refusal(state => {
    state.add_event(Event.lost_contact(now - 1ms, 0))
    state.advance_clock(now)
  }) == order_rule

  expect refusal(state => {
    for delay in [2ms, 1ms, 2ms] { state.add_event(Event.lost_contact(now + delay, 0)) }
  }) == order_rule
}

// Counts as if no event were waiting.
fn State.count_blindly(edit self, until: Moment) {
  empty = Backlog { books: @books(), events_counted: @events_counted(), events: [], until }
  @save_count(empty.count(one_station(), two_shifts()))
}

test "the count can reach a waiting event or the clock, but can't pass either" {
  expect refusal(state => state.count_blindly(state.clock)) == ""
  expect refusal(state => {
    state.advance_clock(state.clock + 1ms)
    state.count_blindly(state.clock)
  }) == count_rule

  expect refusal(state => {
    state.save_count(state.next_count())
    state.count_blindly(state.clock + 1ms)
  }) == count_rule
}

test "a count can't be saved twice, even if all its events came in one millisecond" {
  var state = sample_state()
  if each(false, true) { state.count_blindly(state.clock) }
  count = state.next_count()
  state.save_count(count)
  for _ in 0..2 { state.add_event(Event.lost_contact(state.clock, 0)) }
  expect state.save_count(count) fails error.Error { .. }
  expect state.events.size() == 2
}
