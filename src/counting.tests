// These tests run `catch_up` on a real store, with reports whose times they choose exactly.
import error
import random
import sim
import system { FakeDisk, FakeEnv }
import time
import zone { Zone }
import server/saved_state
import server/saved_state_disk
import server/store
import ./areas { AreaTally }
import ./books { Gridlock }
import ./floor { Condition, Event, Report }
import ./inbox { Inbox }
import ./layout { Entry, StationId }
import ./periods { Period }
import ./tally { Tally }
import ./timekeeping { ServerClock }

with Env = FakeEnv.new(), Fs, Disk, FileInfo, FileControl = FakeDisk.new()
with ServerClock = timekeeping.start(Moment.epoch())

// The tests run in the first milliseconds of 1970, which has three shifts of 10 ms.
fn moment(ms: Int) -> Moment { Moment.from_ms(ms) }

fn short_shifts() -> Schedule {
  changes = [0, 10, 20, 30].map(ms => time.TimeOfDay.from_ms_since_midnight(ms))
  Schedule { zone: Zone.new_utc(), changes }
}

fn pair() -> Layout {
  Layout([
    Entry { name: "a", exits: ["b"], area: "wet" },
    Entry { name: "b", exits: ["a"], area: "dry" },
  ])
}

const contact_timeout = 7ms

type Step = report(ms: Int, StationId, Condition) | count(ms: Int)

fn event(station: StationId, condition: Condition, at: Moment, timeout: Duration) -> Event {
  Event { at, station, report: Report { condition }, expires: at + timeout }
}

data History {
  shifts: List<Tally>,
  periods: List<Period>,
  gridlocks: List<Gridlock>,
  areas: List<(AreaTally, List<Period>)>,
}

// Takes the steps on a new store, and then counts all three shifts.
fn history_of(steps: [Step], max_events: Size) -> History {
  with saved_state.Store = saved_state_disk.open_in(database, "data-{max_events}") {
    database.upkeep().run(() => {
      database.change(rules.no_caller(), (state, _) => {
        state.restart(pair(), short_shifts(), moment(0))
        state.record([0, 1].map(id => Event.lost_contact(moment(0), id)), moment(0))
      })

      for run in (steps + [Step.count(30)]).chunks_by(step => step is :count(_)) {
        database.change(rules.no_caller(), (state, _) => {
          for step in run {
            match step {
              :report(ms, id, condition) =>
                state.record([event(id, condition, moment(ms), contact_timeout)], moment(ms))
              :count(ms) => state.record([], moment(ms))
            }
          }
        })

        if run[0] is :count(_) { catch_up(pair(), short_shifts(), max_events) }
      }

      store.read_state(database.state(), state => History {
        shifts: [0, 10, 20].filter_map(ms => state.shift(moment(ms))),
        periods: state.periods_between(moment(0), moment(30), 100),
        gridlocks: state.gridlocks_between(moment(0), moment(30), none, 100),
        areas: [0, 10, 20].filter_map(ms => state.shift(moment(ms))).flat_map(shift => {
          List.filled_by(
            2,
            area => (
              state.area_tally(shift, area),
              state.area_periods_between(shift.start, area, shift.start, shift.end, 100),
            ),
          )
        }),
      })
    })
  }
}

fn period(from: Int, to: Int, bottleneck: Str?, idle_caused: Size = 0) -> Period {
  Period {
    from: moment(from),
    to: moment(to),
    bottleneck: bottleneck.map(name => Text(name)),
    idle_caused,
  }
}

// With the two connections' events, the first full batch ends just before, among or just after the
// reports at `ms`. Only the last of those may be counted from then on.
test "a full batch may end among the events of one millisecond, even at a change of shift" {
  ms = each(9, 10, 11)
  var steps: List<Step> = [:report(8, 0, :busy), :report(8, 1, :blocked)]
  steps.grow_by(max_events_per_batch - each(4, 5, 6, 7), :report(8, 0, :busy))
  for condition in [Condition.starved, :broken, :blocked] { steps.push(:report(ms, 0, condition)) }

  history = history_of(steps, max_events_per_batch)
  expect history.shifts
      .map(shift => shift.stations[0])
      .map(it => [it.busy, it.broken, it.starved, it.blocked])
    == match ms {
      9 => [[1, 0, 0, 1], [0, 0, 0, 6], [0, 0, 0, 0]]
      10 => [[2, 0, 0, 0], [0, 0, 0, 7], [0, 0, 0, 0]]
      else => [[2, 0, 0, 0], [1, 0, 0, 7], [0, 0, 0, 0]]
    }

  expect history.periods.filter(it => it.bottleneck is not none) == match ms {
    9 => [period(8, 9, "a", 1)]
    10 => [period(8, 10, "a", 2)]
    else => [period(8, 10, "a", 2), period(10, 11, "a", 1)]
  }

  expect history.gridlocks.map(it => (it.from.ms(), it.to.ms()))
    == if ms == 9 { [(9, 10), (10, 15)] } else { [(ms, 15)] }
}

test "a renewal that's used before a change of shift still counts after it, and then expires" {
  steps: [Step] = [:report(5, 0, :busy), :report(12, 0, :busy), :report(16, 0, :busy)]
  expect history_of(steps, each(1..=5)).periods == [
    period(0, 5, none),
    period(5, 10, "a"),
    period(10, 20, "a"),
    period(20, 23, "a"),
    period(23, 30, none),
  ]
}

test "the history is the same however small the batches, and whenever they're counted" (seed: u32) {
  var rng = random.new(u64(seed))
  times: [Int] = [0, 3, 9, 10, 10, 11, 16, 17, 20, 20, 27, 30]
  conditions: [Condition] = [:busy, :busy, :broken, :starved, :blocked, :blocked, :maintenance]
  var steps = List<Step>()
  for ms in times {
    for _ in 0..rng.below(4) {
      steps.push(:report(ms, rng.below(2), conditions[rng.below(conditions.size)]))
    }

    if rng.below(4) == 0 { steps.push(:count(ms)) }
  }

  at_once = history_of(steps.filter(step => step is not :count(_)), 100)
  expect at_once.shifts.count(shift => shift.is_finished()) == 3
  expect at_once.areas.size == 6
  expect history_of(steps, 1 + rng.below(4)) == at_once
}

// ## With the machine's clock

fn pair_factory() -> Factory {
  Factory {
    layout: pair(),
    schedule: Schedule {
      zone: Zone.new_utc(),
      changes: [time.TimeOfDay.from_ms_since_midnight(0)],
    },
    contact_timeout: 30s,
  }
}

fn while_saving<E>(work: fn() fails E) { tasks.cancel_when(work, contacts.keep_saving) }

// Repeats a report of the second station until the queue is full.
fn fill_queue() {
  for size in [100_000, 1_000, 1] {
    loop {
      database.change(rules.no_caller(), (state, tx) => {
        state.record(List.filled(size, event(1, :busy, tx.now, 30s)), tx.now)
      }) catch error.Error { status: 507, .. } {
        break
      }
    }
  }
}

test "a connection that ends while the queue is full is counted once there's room"
    with contacts.Unsaved = Inbox() {
  set_time_limit(120s)
  with saved_state.Store = saved_state_disk.open_in(database, "data") {
    database.upkeep().run(() => while_saving(() => {
      start(pair_factory())
      began = Clock.now()
      var contact: contacts.Contact? = contacts.Contact(0)
      if contact is some(it) { expect it.report(Report { condition: :busy }, 30s) }
      fill_queue()
      _ = tasks.sleep(2s)
      contact = none
      connected_for = Clock.now() - began

      for _ in 0..2 {
        _ = tasks.sleep(interval)
        count_until_now(pair_factory())
      }

      tally = database.state().books().tally
      expect tally.counted_until >= began + 2 * interval
      expect 2_000 <= tally.stations[0].busy <= connected_for.ms()
    }))
  }
}

// A test has no limit on the process's memory, so a panic stands in for it. It comes of counting by
// the wrong layout.
test "a turn of counting that's stopped doesn't end the server, and loses nothing"
    with contacts.Unsaved = Inbox() {
  sim.allow_panics(2)
  with saved_state.Store = saved_state_disk.open_in(database, "data") {
    database.upkeep().run(() => while_saving(() => {
      start(pair_factory())
      contact = contacts.Contact(0)
      expect contact.report(Report { condition: :busy }, 3s)

      wrong = Factory { ..pair_factory(), layout: Layout([Entry { name: "a" }]) }
      _ = tasks.within(interval + 1s, () => keep_counting(wrong))
      _ = tasks.within(1s, () => keep_counting(pair_factory()))
      expect database.state().books().tally.stations[0].busy == 3_000

      // It does give up if no turn gets through.
      sim.allow_panics(20)
      outcome = tasks.within(2m, () => {
        tasks.isolated(() => keep_counting(wrong)) catch _ { return "gave up" }
        "went on"
      })

      expect outcome == :whole("gave up")
    }))
  }
}
