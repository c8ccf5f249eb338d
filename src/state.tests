// These tests break each rule in `State.rules` on purpose, which the server never does.
import ./layout { Entry }

const shift_start = Moment.from_seconds(100)

fn shift_ending(end: Moment) -> Tally { Tally(Layout([Entry { name: "a" }]), shift_start, end) }

// Returns whether the rules allow this edit of a State that has one finished shift.
fn is_allowed(make_edit: fn(edit State)) -> Bool {
  var before = State { clock: shift_start + 9h }
  before.shifts.put(shift_start, shift_ending(shift_start + 8h))

  var after = copy before, tx = saved_state.fake_tx("", Moment.epoch())
  make_edit(edit after)
  saved_state.run_rules(before, after, edit tx)
  tx.broken_rule is none
}

test "the clock can't go back" {
  expect is_allowed(state => state.advance_clock(shift_start))
  expect not is_allowed(state => { state.clock = shift_start })
}

test "a finished shift can't be changed or removed" {
  expect not is_allowed(state => state.shifts.put(shift_start, shift_ending(shift_start + 7h)))
  expect not is_allowed(state => state.shifts.remove(shift_start))
}
