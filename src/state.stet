// The stored data.
import server/saved_state
import server/store
import ./floor { Event, Floor, Report }
import ./layout { StationId }
import ./protocol { Refusal }

const max_waiting_events = 1_000_000

// One connection of a station. Its number is that of the event that began it.
pub data Session { station: StationId, number: Int }

pub type State {
  // The latest time that the server is known to have been running. No event is later.
  pub readonly clock: Moment = Moment.epoch(),
  last_event_number: Int = 0,
  events: store.Table<Int, Event> = store.Table(max_rows: max_waiting_events),
  sessions: store.Table<StationId, Session> = store.Table(),  // each station's newest
}

pub State is store.Tables

pub const database = saved_state.Database<State>.new()

pub State is saved_state.Stored {
  fn rules(before: State, after: State, edit tx: saved_state.Tx) {
    tx.guard_rule("time never goes back", after.clock >= before.clock)
  }
}

// The time in whole milliseconds. If the machine's clock is set back, it stands still until that
// has caught up, so events are always in order.
pub fn State.time_at(self, machine_time: Moment) -> Moment {
  max(@clock, machine_time.round_down(1ms))
}

// A station that connects again has lost its earlier connection, even if that still looks open.
pub fn State.begin_session(edit self, station: StationId, now: Moment) -> Session {
  @add_event(Event.lost_contact(@time_at(now), station))
  session = Session { station, number: @last_event_number }
  @sessions.put(station, session)
  session
}

pub fn State.report(edit self, session: Session, report: Report, now: Moment, timeout: Duration) {
  if not @is_current(session) { fail Refusal.replaced }
  at = @time_at(now)
  @add_event(Event { at, station: session.station, report, expires: at + timeout })
}

pub fn State.end_session(edit self, session: Session, now: Moment) {
  if not @is_current(session) { return }
  @sessions.remove(session.station)
  @add_event(Event.lost_contact(@time_at(now), session.station))
}

fn State.is_current(self, session: Session) -> Bool { @sessions.get(session.station) == session }

fn State.add_event(edit self, event: Event) {
  @clock = event.at
  @last_event_number += 1
  @events.insert(@last_event_number, event)
}

pub fn State.latest_floor(self, station_count: Size) -> Floor {
  var floor = Floor(station_count)
  for row in @events.all() { floor.apply(row.value()) }
  floor
}
