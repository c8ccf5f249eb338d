// The stored data: the events that are waiting to be counted, the running shift, and the history.
import server/saved_state
import server/store
import ./books { Batch, Books, Gridlock, Period }
import ./floor { Event, Floor, Report }
import ./layout { Layout, StationId }
import ./protocol { Refusal }
import ./schedule { Schedule }
import ./tally { StationNumber, Tally }

const max_waiting_events = 1_000_000

// A large value is the only row of a table, since each change copies the State's other fields.
const only_row = 0

// One connection of a station. Its number is that of the event that began it.
pub data Session { station: StationId, number: Int }

// When a gridlock began, and its first station.
pub type GridlockKey = (Moment, StationNumber)

pub type State {
  // The latest time that the server is known to have been running. No event is later.
  pub readonly clock: Moment = Moment.epoch(),
  last_event_number: Int = 0,
  events: store.Table<Int, Event> = store.Table(max_rows: max_waiting_events),
  sessions: store.Table<StationId, Session> = store.Table(),  // each station's newest
  layout: store.Table<Int, Layout> = store.Table(),  // the one that the events and books refer to
  running: store.Table<Int, Books> = store.Table(),
  shifts: store.Table<Moment, Tally, store.OnDisk> = store.Table(),  // the finished ones, by start
  shift_ends: store.Table<Moment, Moment, store.OnDisk> = store.Table(),  // also by start
  periods: store.Table<Moment, Period, store.OnDisk> = store.Table(),
  gridlocks: store.Table<GridlockKey, Gridlock, store.OnDisk> = store.Table(),
}

pub State is store.Tables

pub const database = saved_state.Database<State>.new()

pub State is saved_state.Stored {
  fn rules(before: State, after: State, edit tx: saved_state.Tx) {
    tx.guard_rule("time never goes back", after.clock >= before.clock)

    shifts_are_fixed = after.shifts.all_old_rows(before.shifts, _ => false)
    tx.guard_rule("a finished shift is never changed or removed", shifts_are_fixed)
  }
}

// The time in whole milliseconds. If the machine's clock is set back, it stands still until that
// has caught up, so events are always in order.
pub fn State.time_at(self, machine_time: Moment) -> Moment {
  max(@clock, machine_time.round_down(1ms))
}

pub fn State.advance_clock(edit self, now: Moment) { @clock = @time_at(now) }

// ## Events

// A station that connects again has lost its earlier connection, even if that still looks open.
pub fn State.begin_session(edit self, station: StationId, now: Moment) -> Session {
  @add_event(Event.lost_contact(@time_at(now), station))
  session = Session { station, number: @last_event_number }
  @sessions.put(station, session)
  session
}

pub fn State.report(edit self, session: Session, report: Report, now: Moment, timeout: Duration) {
  if not @is_current(session) { fail Refusal.replaced }
  at = @time_at(now)
  @add_event(Event { at, station: session.station, report, expires: at + timeout })
}

pub fn State.end_session(edit self, session: Session, now: Moment) {
  if not @is_current(session) { return }
  @sessions.remove(session.station)
  @add_event(Event.lost_contact(@time_at(now), session.station))
}

fn State.is_current(self, session: Session) -> Bool { @sessions.get(session.station) == session }

fn State.add_event(edit self, event: Event) {
  @clock = event.at
  @last_event_number += 1
  @events.insert(@last_event_number, event)
}

pub fn State.waiting_events(self, until: Moment, limit: Size) -> List<Event> {
  @events.all().limit(limit).values().filter(event => event.at <= until)
}

// ## The books

// This is none until the first start.
pub fn State.saved_layout(self) -> Layout? { @layout.get(only_row) }

pub fn State.books(self) -> Books { @running.get(only_row) else panic("a start opens the books") }

// No station is in contact at a start, and none has been since the saved clock.
pub fn State.restart(edit self, layout: Layout, schedule: Schedule, now: Moment) {
  require @events.size() == 0

  @advance_clock(now)
  @sessions.clear()
  var books = @running.get(only_row) else Books(layout, schedule, @clock)
  books.restart(layout)
  @layout.put(only_row, layout)
  @running.put(only_row, books)
}

// The events go in the same change that counts them, so none is counted twice or lost.
pub fn State.save_count(edit self, books: Books, batch: Batch) {
  for number in @events.all().limit(batch.events_used).keys() { @events.remove(number) }
  @running.put(only_row, books)
  for period in batch.periods { @periods.put(period.from, period) }
  for gridlock in batch.gridlocks { @gridlocks.put(key_of(gridlock), gridlock) }
  if batch.finished_shift is some(shift) {
    @shifts.insert(shift.start, shift)
    @shift_ends.insert(shift.start, shift.end)
  }
}

// ## Reading

pub fn State.latest_floor(self) -> Floor {
  var floor = copy @books().floor
  for row in @events.all() { floor.apply(row.value()) }
  floor
}

// Returns the shift that includes a moment, or with none, the running shift.
pub fn State.shift(self, including: Moment?) -> Tally? {
  running = @books().tally
  moment = including else return running
  if moment >= running.end { return none }
  if moment >= running.start { return running }

  // A walk on disk reads many rows ahead, and those of `shifts` are too large for that.
  start = try @shift_ends.all().through(moment).reversed().limit(1).keys().first()
  @shifts.get(start) else panic("a shift is saved along with its end")
}

// Returns the first few periods that begin in `from..to`.
pub fn State.periods_between(self, from: Moment, to: Moment, limit: Size) -> List<Period> {
  @periods.all().from(from).before(to).limit(limit).values()
}

// Returns the first few gridlocks that begin in `from..to`, and come after a key.
pub fn State.gridlocks_between(
  self,
  from: Moment,
  to: Moment,
  after: GridlockKey?,
  limit: Size,
) -> List<Gridlock> {
  @gridlocks.all().from(from).after(after).before(to).limit(limit).values()
}

pub fn key_of(gridlock: Gridlock) -> GridlockKey { (gridlock.from, gridlock.stations[0]) }
