// What the stations are doing, by their latest reports, and which of them is the bottleneck.
import server/store
import ./layout { StationId }

pub type Condition = busy | broken | starved | blocked | unknown

// An active station isn't waiting for any other, so others may be waiting for it.
pub fn Condition.is_active(self) -> Bool { self is :busy | :broken }

// A starved station may name the feeder that it's waiting for, and a blocked one the exit.
pub data Report { condition: Condition, waits_on: StationId? = none }

// A report is believed from `at` until it expires, or until the station's next event.
pub data Event { at: Moment, station: StationId, report: Report, expires: Moment }

pub fn Event.lost_contact(at: Moment, station: StationId) -> Event {
  Event { at, station, report: Report { condition: :unknown }, expires: at }
}

pub data Status {
  report: Report = Report { condition: :unknown },
  expires: Moment = Moment.epoch(),
  spell_start: Moment = Moment.epoch(),  // This only has a meaning while the station is active.
}

// The statuses are in the order of the layout.
pub type Floor { pub readonly statuses: List<Status> }

pub Floor is store.Row

pub fn Floor.new(station_count: Size) -> Floor {
  // Nothing is known of a station until it reports.
  claim result.statuses.size == station_count
  claim every status in result.statuses { status.report.condition is :unknown }

  Floor { statuses: List.filled(station_count, Status {}) }
}

pub fn Status.condition_at(self, now: Moment) -> Condition {
  // A station that has been silent for too long is unknown, whatever it last said.
  claim result == if now >= @expires { :unknown } else { @report.condition }

  if now < @expires { @report.condition } else { :unknown }
}

pub fn Floor.apply(edit self, event: Event) {
  require event.station < @statuses.size

  claim @statuses[event.station].report == event.report
  claim @statuses[event.station].expires == event.expires

  // A spell goes on through a breakdown or a repeated report. A wait or a gap in contact ends it.
  spec before = (old @statuses)[event.station]
  spec is_unbroken = before.report.condition is :busy | :broken and event.at <= before.expires

  claim @statuses[event.station].spell_start
    == if is_unbroken { before.spell_start } else { event.at }

  // No other station is affected.
  claim @statuses.size == old @statuses.size
  claim every id in 0..@statuses.size { id == event.station or @statuses[id] == old @statuses[id] }

  edit status = @statuses[event.station]
  was_active = status.report.condition.is_active() and event.at <= status.expires
  if not was_active { status.spell_start = event.at }
  status.report = event.report
  status.expires = event.expires
}

// Whether an event only keeps its station's report from expiring, as a heartbeat does.
pub fn Floor.is_renewed_by(self, event: Event) -> Bool {
  status = @statuses[event.station]
  event.report == status.report and event.at <= status.expires <= event.expires
}

// Returns when the next report expires after `now`, or `limit` if that's sooner.
pub fn Floor.steady_until(self, now: Moment, limit: Moment) -> Moment {
  require now < limit
  claim now < result <= limit
  claim every status in @statuses { not now < status.expires < result }

  var until = limit
  for status in @statuses {
    if now < status.expires < until { until = status.expires }
  }

  until
}

// Of spells that began in the same millisecond, the first in the layout wins.
pub fn Floor.bottleneck(self, now: Moment) -> StationId? {
  // **The bottleneck is never starved, blocked or out of contact.**
  claim if result is some(id) {
    id < @statuses.size and is_working_or_broken(@statuses[id], now)
  }

  // **If any station is active there's a bottleneck, and no station's spell is longer.**
  claim every status in @statuses {
    if is_working_or_broken(status, now) {
      result is some(id) and @statuses[id].spell_start <= status.spell_start
    }
  }

  var longest: StationId? = none
  for id, status in @statuses {
    if not status.condition_at(now).is_active() { continue }
    if longest is some(other) and @statuses[other].spell_start <= status.spell_start { continue }
    longest = id
  }

  longest
}

spec fn is_working_or_broken(status: Status, now: Moment) -> Bool {
  status.report.condition is :busy | :broken and now < status.expires
}
