// The stored data: the events that are waiting to be counted, the running shift, and the history.
import error
import server/saved_state
import server/store
import ./areas { AreaTally }
import ./backlog { Backlog, Count, Progress }
import ./books { Books, Gridlock }
import ./floor { are_in_order, Event, Floor }
import ./layout { Layout }
import ./periods { Period }
import ./schedule { SavedSchedule, Schedule }
import ./tally { AreaNumber, StationNumber, Tally }

const max_waiting_events = 1_000_000

// A large value is the only row of a table, since each change copies the State's other fields.
const only_row = 0

const no_books = "a start opens the books"

// When a gridlock began, and its first station.
pub type GridlockKey = (Moment, StationNumber)

pub type State {
  // The latest time that the server is known to have been running. No event is later.
  pub readonly clock: Moment = Moment.epoch(),
  last_event_number: Int = 0,
  events: store.Table<Int, Event> = store.Table(max_rows: max_waiting_events),
  layout: store.Table<Int, Layout> = store.Table(),  // the one that the events and books refer to
  schedule: store.Table<Int, SavedSchedule> = store.Table(),  // the one in force up to the clock
  running: store.Table<Int, Books> = store.Table(),
  shifts: store.Table<Moment, Tally, store.OnDisk> = store.Table(),  // the finished ones, by start
  shift_ends: store.Table<Moment, Moment, store.OnDisk> = store.Table(),  // also by start
  periods: store.Table<Moment, Period, store.OnDisk> = store.Table(),
  gridlocks: store.Table<GridlockKey, Gridlock, store.OnDisk> = store.Table(),

  // These keys begin with the shift's start. An area's latest period is only in its AreaTally.
  area_shifts: store.Table<(Moment, AreaNumber), AreaTally, store.OnDisk> = store.Table(),
  area_periods: store.Table<(Moment, AreaNumber, Moment), Period, store.OnDisk> = store.Table(),
}

pub State is store.Tables { removed = ["sessions"] }

pub const database = saved_state.Database<State>.new()

pub State is saved_state.Stored {
  fn rules(before: State, after: State, edit tx: saved_state.Tx) {
    kept_clock = tx.keeps_rule("time never goes back", after.clock >= before.clock)
    proved require kept_clock

    kept_history =
      tx.keeps_rule("a finished shift is never changed or removed", after.keeps_history_of(before))
    proved require kept_history

    kept_order = tx.keeps_rule("events wait in order of time", after.keeps_order_of(before))
    proved require kept_order
    if not tx.skips_proof {
      proved require if before.is_queue_in_order() { after.is_queue_in_order() }
    }

    // This depends on what `catch_up` read before its change began, which a proof can't see.
    tx.guard_rule("the count never passes a waiting event, or the clock", after.is_count_behind())
  }
}

// Nothing is written under a time before the running shift, whose start never moves back.
fn State.keeps_history_of(self, before: State) -> Bool {
  start = before.progress()?.shift_start
  @shifts.all_changes(before.shifts, (key, was, _) => was is none and is_from(start, key))
    and @shift_ends.all_changes(
      before.shift_ends,
      (key, was, _) => was is none and is_from(start, key),
    )
    and @periods.all_changes(before.periods, (key, _, _) => is_from(start, key))
    and @gridlocks.all_changes(before.gridlocks, (key, _, _) => is_from(start, key.0))
    and @area_shifts.all_changes(
      before.area_shifts,
      (key, was, _) => was is none and is_from(start, key.0),
    )
    and @area_periods.all_changes(before.area_periods, (key, _, _) => is_from(start, key.0))
    and (start is none or (@progress() is some(now) and is_from(start, now.shift_start)))
}

fn is_from(start: Moment?, moment: Moment) -> Bool { start is some(first) and moment >= first }

// An event is never edited, and a new one goes last, is no earlier than the rest and isn't ahead of
// the clock.
fn State.keeps_order_of(self, before: State) -> Bool {
  @last_event_number >= before.last_event_number
    and @events.all_changes(before.events, (number, was, now) => {
      event = now else return true
      is_first_added = number == before.last_event_number + 1
      earliest = if is_first_added { before.clock } else { @events.get(number - 1)?.at else @clock }
      was is none
        and before.last_event_number < number <= @last_event_number
        and before.clock <= earliest <= event.at <= @clock
    })
}

// The waiting events are the latest ones, with no number missing, and are in order of time.
spec fn State.is_queue_in_order(self) -> Bool {
  every number: Int {
    is_waiting = @last_event_number - @events.size() < number <= @last_event_number
    match @events.row(number) {
      none => not is_waiting
      some(event) => is_waiting and event.at <= @clock and every earlier: Int {
        if earlier < number and @events.row(earlier) is some(other) { other.at <= event.at }
      }
    }
  }
}

pub proof fn first_queue_is_in_order() { claim State {}.is_queue_in_order() }

fn State.is_count_behind(self) -> Bool {
  progress = @progress() else return true
  progress.counted_until <= min(@events.all().limit(1).values().first()?.at else @clock, @clock)
}

// The time to save, in whole milliseconds. A save that failed may have taken effect, so its
// hang-ups can be behind the clock when they're tried again.
fn State.time_at(self, now: Moment) -> Moment { max(@clock, now.round_down(1ms)) }

fn State.advance_clock(edit self, now: Moment) { @clock = @time_at(now) }

// ## Events

// Adds the events to the queue, and moves the clock on to `until`.
pub fn State.record(edit self, events: [Event], until: Moment) {
  // **Each joins the end of the queue once, and keeps its time** unless that's behind the clock.
  claim @last_event_number == old @last_event_number + events.size
  claim if are_in_order(events) {
    every at, event in events {
      @events.row(old @last_event_number + 1 + at)
        == Event { ..event, at: (old self).time_at(event.at) }
    }
  }

  claim @has_only_appended(old self)
  claim if (old self).is_queue_in_order() { @is_queue_in_order() }

  for done, event in events {
    invariant @has_only_appended(old self) and @last_event_number == old @last_event_number + done
    invariant if (old self).is_queue_in_order() { @is_queue_in_order() }
    invariant if are_in_order(events) {
      @clock == (if done == 0 { old @clock } else { (old self).time_at(events[done - 1].at) })
        and every at, it in events[..done] {
          @events.row(old @last_event_number + 1 + at)
            == Event { ..it, at: (old self).time_at(it.at) }
        }
    }

    @add_event(Event { ..event, at: @time_at(event.at) })
  }

  @advance_clock(until)
}

// Whether the only new events are at the end of the queue, in order of time.
spec fn State.has_only_appended(self, before: State) -> Bool {
  @clock >= before.clock and @last_event_number >= before.last_event_number and every number: Int {
    if before.last_event_number < number <= @last_event_number {
      before.events.row(number) is none
        and @events.row(number) is some(event)
        and before.clock <= event.at <= @clock
        and (number == before.last_event_number + 1
          or (@events.row(number - 1) is some(previous) and previous.at <= event.at))
    } else {
      @events.row(number) == before.events.row(number)
    }
  }
}

fn State.add_event(edit self, event: Event) {
  @clock = event.at
  @last_event_number += 1
  @events.insert(@last_event_number, event)
}

fn State.events_counted(self) -> Int { @last_event_number - @events.size() }

// Returns none once everything up to `goal` has been counted.
pub fn State.backlog(self, goal: Moment, max_events: Size) -> Backlog? {
  require max_events > 0

  // It has the oldest events, in order and with none skipped, and **no other is before `until`.**
  claim if result is some(it) {
    it.events_counted == @events_counted()
      and @running.row(only_row) == it.books
      and it.until <= goal
      and every at, event in it.events { @events.row(it.events_counted + 1 + at) == event }
  }

  claim if result is some(it) and @is_queue_in_order() {
    are_in_order(it.events)
      and (every event in it.events { event.at <= it.until })
      and every number: Int {
        if number > it.events_counted + it.events.size and @events.row(number) is some(event) {
          event.at >= it.until
        }
      }
  }

  events_counted = @events_counted()
  var events = List<Event>(), until = goal
  while @events.get(events_counted + 1 + events.size) is some(event) and event.at <= goal {
    if events.size == max_events {
      until = event.at
      break
    }

    events.push(event)
  }

  books = @books()
  if events.is_empty() and books.tally.counted_until >= goal { return none }
  Backlog { books, events_counted, events, until }
}

// ## The books

// This is none until the first start.
pub fn State.saved_layout(self) -> Layout? { @layout.get(only_row) }

// This is also none in data from before the schedule was saved.
pub fn State.saved_schedule(self) -> Schedule? { @schedule.get(only_row)?.load() }

pub fn State.books(self) -> Books { @running.get(only_row) else panic(no_books) }

// Unlike `books`, this doesn't copy the areas, which can take megabytes.
fn State.running_shift(self) -> Tally {
  @running.read(only_row, books => books.tally) else panic(no_books)
}

// This is none until the first start.
fn State.progress(self) -> Progress? {
  @running.read(only_row, books => Progress.of(books, @events_counted()))
}

// No station is in contact at a start, and none has been since the saved clock.
pub fn State.restart(edit self, layout: Layout, schedule: Schedule, now: Moment) {
  require @events.size() == 0

  @advance_clock(now)
  var books = @running.get(only_row) else Books(layout, schedule, @clock)
  books.restart(layout)
  @layout.put(only_row, layout)
  @schedule.put(only_row, schedule.to_saved())
  @running.put(only_row, books)
}

// The events go in the same change that counts them, so none is counted twice or lost.
pub fn State.save_count(edit self, count: Count) {
  // **A count is only saved where it began, and just the events that it used are removed.**
  claim if succeeds {
    (old self).progress() == count.since and @running.row(only_row) == count.books
  }

  claim if succeeds {
    every number: Int {
      was_used = 0 < number - count.since.events_counted <= count.batch.events_used
      @events.row(number) == if was_used { none } else { (old @events).row(number) }
    }
  }

  claim if succeeds {
    every period in count.batch.periods { @periods.row(period.from) == period }
  }

  claim if succeeds and count.batch.finished_shift is some(shift) {
    @shifts.row(shift.start) == shift and @shift_ends.row(shift.start) == shift.end
  }

  if @progress() != count.since {
    fail error.other("another count was saved after this one began")
  }

  remove_events(edit @events, count.since.events_counted, count.batch.events_used)
  @running.put(only_row, count.books)
  for period in count.batch.periods { @periods.put(period.from, period) }
  for gridlock in count.batch.gridlocks { @gridlocks.put(key_of(gridlock), gridlock) }
  for it in count.batch.area_periods {
    @area_periods.put((count.since.shift_start, it.area, it.period.from), it.period)
  }

  if count.batch.finished_shift is some(shift) {
    @shifts.insert(shift.start, shift)
    @shift_ends.insert(shift.start, shift.end)
    for area, it in count.batch.finished_areas {
      @area_shifts.insert((shift.start, area), it.finished_in(count.time_zone))
    }
  }
}

fn remove_events(edit events: store.Table<Int, Event>, after: Int, count: Size) {
  claim events.size() == (old events).size() - count
  claim every number: Int {
    events.row(number) == if 0 < number - after <= count { none } else { (old events).row(number) }
  }

  for done in 0..count {
    if not events.has(after + 1 + done) { panic("an event waits until it has been counted") }
    events.remove(after + 1 + done)
  }
}

// ## Reading

pub fn State.latest_floor(self, unsaved: [Event]) -> Floor {
  var floor = @running.read(only_row, books => books.floor) else panic(no_books)
  for row in @events.all() { floor.apply(row.value()) }
  for event in unsaved { floor.apply(event) }
  floor
}

// Returns the shift that includes a moment, or with none, the running shift.
pub fn State.shift(self, including: Moment?) -> Tally? {
  running = @running_shift()
  moment = including else return running
  if moment >= running.end { return none }
  if moment >= running.start { return running }

  // A walk on disk reads many rows ahead, and those of `shifts` are too large for that.
  start = try @shift_ends.all().through(moment).reversed().limit(1).keys().first()
  @shifts.get(start) else panic("a shift is saved along with its end")
}

// Returns the shift that includes a moment, if it has begun but the counting hasn't reached it.
pub fn State.uncounted_shift(
  self,
  including: Moment?,
  layout: Layout,
  schedule: Schedule,
  now: Moment,
) -> Tally? {
  moment = try including
  reached = @running_shift().end
  if now < reached or not reached <= moment < schedule.shift_end(now) { return none }
  Tally(layout, max(reached, schedule.shift_start(moment)), schedule.shift_end(moment))
}

// Returns the first few periods that begin in `from..to`.
pub fn State.periods_between(self, from: Moment, to: Moment, limit: Size) -> List<Period> {
  @periods.all().from(from).before(to).limit(limit).values()
}

// The shift has to have been read from this version of the state.
pub fn State.area_tally(self, shift: Tally, area: AreaNumber) -> AreaTally {
  if shift.is_finished() {
    return @area_shifts.get((shift.start, area)) else panic("a shift is saved along with its areas")
  }

  // The counting may not have reached this shift.
  if shift.counted_until == shift.start { return AreaTally(shift) }
  @running.read(only_row, books => books.areas[area]) else panic(no_books)
}

// Returns the first few of an area's periods that begin in `from..to`, and have ended.
pub fn State.area_periods_between(
  self,
  shift_start: Moment,
  area: AreaNumber,
  from: Moment,
  to: Moment,
  limit: Size,
) -> List<Period> {
  @area_periods.all()
    .from((shift_start, area, from))
    .before((shift_start, area, to))
    .limit(limit)
    .values()
}

// This is none if none of the shift has been counted.
pub fn State.last_period(self, shift: Tally) -> Period? {
  @periods.all().from(shift.start).before(shift.counted_until).reversed().limit(1).values().first()
}

// Returns the first few gridlocks that begin in `from..to` and come after a key, cut off at `to`.
pub fn State.gridlocks_between(
  self,
  from: Moment,
  to: Moment,
  after: GridlockKey?,
  limit: Size,
) -> List<Gridlock> {
  var found = @gridlocks.all().from(from).after(after).before(to).limit(limit).values()
  for edit gridlock in found { gridlock.to = min(gridlock.to, to) }
  found
}

pub fn key_of(gridlock: Gridlock) -> GridlockKey { (gridlock.from, gridlock.stations[0]) }
