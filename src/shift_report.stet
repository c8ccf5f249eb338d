// Reads a shift's report from the store, and sends it to a planner.
//
// A report can be of any length, so it's read and sent in pages. A planner may take longer over
// them than the store keeps one version, so each is read afresh, up to where the totals end.
import zone { Zone }
import server/listener
import server/store
import ./factory { Factory }
import ./layout { Name }
import ./periods { Period }
import ./protocol { Refusal }
import ./replies
import ./schedule
import ./state { database, GridlockKey, State }
import ./tally { AreaNumber }
import ./timekeeping

const periods_per_page = 1_000
const gridlocks_per_page = 16  // One can list every station.

// The parts of a shift's report that are read at one moment. It doesn't keep the shift's Tally,
// which is large, since every area's planner may be reading at once.
data Outline {
  start: Moment,
  counted_until: Moment,
  area: AreaNumber?,
  time_zone: Zone,
  heading: Text,
  last_period: Period?,
  names_by_number: List<Name>,
  is_shown_by_number: List<Bool>,
  totals: Text,
}

// Reports on one area, or with none, on the whole factory.
pub fn send(
  edit connection: listener.Connection,
  factory: Factory,
  area_name: Str?,
  including: Moment?,
) {
  now = timekeeping.now()
  outline =
    store.read_state(database.state(), it => read_outline(it, factory, area_name, including, now))
  connection.send(outline.heading)
  send_periods(edit connection, outline)
  send_gridlocks(edit connection, outline)
  connection.send(outline.totals)
}

fn read_outline(
  saved: State,
  factory: Factory,
  area_name: Str?,
  including: Moment?,
  now: Moment,
) -> Outline {
  tally = saved.shift(including)
    else saved.uncounted_shift(including, factory.layout, factory.schedule, now)
    else fail Refusal.no_such_shift
  area = area_name.map(name => tally.find_area(name) else fail Refusal.no_such_area)
  var time_zone = copy factory.schedule.zone
  (last_period, totals) = match area {
    none => (saved.last_period(tally), replies.shift_totals(tally))
    some(number) => {
      own = saved.area_tally(tally, number)
      if own.time_zone is some(name) { time_zone = schedule.load_saved_zone(name) }
      (own.period, replies.area_totals(tally, number, own))
    }
  }

  Outline {
    start: tally.start,
    counted_until: tally.counted_until,
    area,
    heading: replies.shift_heading(tally, time_zone),
    time_zone,
    last_period,
    names_by_number: tally.names_by_number(),
    is_shown_by_number: tally.areas_by_number().map(it => replies.is_shown(it, area)),
    totals,
  }
}

// The last period may go on and cause more idle time, but those before it never change.
fn send_periods(edit connection: listener.Connection, outline: Outline) {
  last = outline.last_period else return
  var from = outline.start
  loop {
    periods = store.read_state(database.state(), it => match outline.area {
      some(number) =>
        it.area_periods_between(outline.start, number, from, last.from, periods_per_page)
      none => it.periods_between(from, last.from, periods_per_page)
    })

    for period in periods {
      connection.send(replies.period_line(period, outline.time_zone))
    }

    from = periods.last()?.to else break
  }

  connection.send(replies.period_line(last, outline.time_zone))
}

fn send_gridlocks(edit connection: listener.Connection, outline: Outline) {
  var after: GridlockKey? = none
  loop {
    gridlocks = store.read_state(
      database.state(),
      it => it.gridlocks_between(outline.start, outline.counted_until, after, gridlocks_per_page),
    )
    for gridlock in gridlocks {
      if not gridlock.stations.any(number => outline.is_shown_by_number[number]) { continue }
      connection.send(replies.gridlock_line(gridlock, outline.names_by_number, outline.time_zone))
    }

    after = state.key_of(gridlocks.last() else break)
  }
}
