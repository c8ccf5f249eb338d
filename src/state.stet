// The stored data.
import server/saved_state
import server/store
import ./floor { Event, Floor, Report }
import ./layout { StationId }

const max_waiting_events = 1_000_000

pub type State {
  // The latest time that the server is known to have been running. No event is later.
  pub readonly clock: Moment = Moment.epoch(),
  last_event_number: Int = 0,
  events: store.Table<Int, Event> = store.Table(max_rows: max_waiting_events),
}

pub State is store.Tables

pub const database = saved_state.Database<State>.new()

pub State is saved_state.Stored {
  fn rules(before: State, after: State, edit tx: saved_state.Tx) {
    tx.guard_rule("time never goes back", after.clock >= before.clock)
  }
}

// The time in whole milliseconds. If the machine's clock is set back, it stands still until that
// has caught up, so events are always in order.
pub fn State.time_at(self, machine_time: Moment) -> Moment {
  max(@clock, machine_time.round_down(1ms))
}

pub fn State.report(edit self, station: StationId, report: Report, now: Moment, timeout: Duration) {
  at = @time_at(now)
  @add_event(Event { at, station, report, expires: at + timeout })
}

fn State.add_event(edit self, event: Event) {
  @clock = event.at
  @last_event_number += 1
  @events.insert(@last_event_number, event)
}

pub fn State.latest_floor(self, station_count: Size) -> Floor {
  var floor = Floor(station_count)
  for row in @events.all() { floor.apply(row.value()) }
  floor
}
