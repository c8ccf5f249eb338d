// What the stations are doing, by their latest reports, and which of them is the bottleneck.
import server/store
import ./layout { StationId }

pub type Condition = busy | broken | starved | blocked | unknown | maintenance

// An active station isn't waiting for any other, so others may be waiting for it.
pub fn Condition.is_active(self) -> Bool { self is :busy | :broken }

// A starved station may name the feeder that it's waiting for, and a blocked one the exit.
pub data Report { condition: Condition, waits_on: StationId? = none }

// A report is believed from `at` until it expires, or until the station's next event.
pub data Event { at: Moment, station: StationId, report: Report, expires: Moment }

pub fn Event.lost_contact(at: Moment, station: StationId) -> Event {
  Event { at, station, report: Report { condition: :unknown }, expires: at }
}

pub data Status {
  report: Report = Report { condition: :unknown },
  expires: Moment = Moment.epoch(),
  spell_start: Moment = Moment.epoch(),  // This only has a meaning while the station is active.
}

// The statuses are in the order of the layout.
pub type Floor { pub readonly statuses: List<Status> }

pub Floor is store.Row

pub fn Floor.new(station_count: Size) -> Floor {
  // Nothing is known of a station until it reports.
  claim result.statuses.size == station_count
  claim every status in result.statuses { status.report.condition is :unknown }

  Floor { statuses: List.filled(station_count, Status {}) }
}

pub fn Status.condition_at(self, now: Moment) -> Condition {
  // A station that has been silent for too long is unknown, whatever it last said.
  claim result == if now >= @expires { :unknown } else { @report.condition }

  if now < @expires { @report.condition } else { :unknown }
}

pub fn Floor.is_in_maintenance(self, id: StationId, now: Moment) -> Bool {
  @statuses[id].condition_at(now) is :maintenance
}

pub fn Floor.has_maintenance(self, now: Moment) -> Bool {
  @statuses.any(status => status.condition_at(now) is :maintenance)
}

pub fn Floor.apply(edit self, event: Event) {
  require event.station < @statuses.size

  // The station gets the event's report and expiry, and no other is affected. A spell goes on
  // through a breakdown or a repeated report. A wait, maintenance or a gap in contact ends it.
  claim self == (old self).after(event)

  edit status = @statuses[event.station]
  was_active = status.report.condition.is_active() and event.at <= status.expires
  if not was_active { status.spell_start = event.at }
  status.report = event.report
  status.expires = event.expires
}

// Whether an event only keeps its station's report from expiring, as a heartbeat does.
pub fn Floor.is_renewed_by(self, event: Event) -> Bool {
  // Until its time comes, such an event makes no difference to anything that's counted.
  claim if result {
    every now: Moment {
      now >= event.at or looks_alike(@after(event), now, self, now)
    }
  }

  status = @statuses[event.station]
  event.report == status.report and event.at <= status.expires <= event.expires
}

// Returns when the next report expires after `now`, or `limit` if that's sooner.
pub fn Floor.steady_until(self, now: Moment, limit: Moment) -> Moment {
  require now < limit
  claim now < result <= limit
  claim every status in @statuses { not now < status.expires < result }
  claim every later: Moment {
    if now <= later < result { looks_alike(self, now, self, later) }
  }

  var until = limit
  for status in @statuses {
    if now < status.expires < until { until = status.expires }
  }

  until
}

pub fn Floor.bottleneck(self, now: Moment) -> StationId? {
  // **The bottleneck is never starved, blocked, in maintenance or out of contact. If any station is
  // active there's a bottleneck, and no station's spell is longer.** Of spells that began in the
  // same millisecond, the first in the layout wins.
  claim @has_bottleneck(now, result)

  var longest: StationId? = none
  for id, status in @statuses {
    if @takes_over(status, longest, now) { longest = id }
  }

  longest
}

// Returns each area's bottleneck, given the area that each station is in. The live views give
// AreaIds, and the counting gives AreaNumbers.
pub fn Floor.area_bottlenecks(
  self,
  now: Moment,
  area_of: [Size?],
  area_count: Size,
) -> List<StationId?> {
  require area_of.size >= @statuses.size

  // **Each is the area's busy or broken station with the longest spell, if it has any.**
  claim result.size == area_count
  claim every area, bottleneck in result { @has_area_bottleneck(now, area_of, area, bottleneck) }

  var longest = List<StationId?>.filled(area_count, none)
  for id, status in @statuses {
    area = area_of[id] else continue
    if @takes_over(status, longest[area], now) { longest[area] = id }
  }

  longest
}

// Whether a station is active, with a longer spell than the longest that has been found so far.
fn Floor.takes_over(self, status: Status, longest: StationId?, now: Moment) -> Bool {
  if not status.condition_at(now).is_active() { return false }
  status.spell_start < @statuses[longest else return true].spell_start
}

spec fn is_working_or_broken(status: Status, now: Moment) -> Bool {
  status.report.condition is :busy | :broken and now < status.expires
}

pub spec fn Floor.has_bottleneck(self, now: Moment, bottleneck: StationId?) -> Bool {
  id = bottleneck else return every status in @statuses { not is_working_or_broken(status, now) }
  longest = @statuses.get(id) else return false
  is_working_or_broken(longest, now) and every other, status in @statuses {
    if is_working_or_broken(status, now) {
      longest.spell_start < status.spell_start
        or (longest.spell_start == status.spell_start and id <= other)
    }
  }
}

pub spec fn Floor.has_area_bottleneck(
  self,
  now: Moment,
  area_of: [Size?],
  area: Int,
  bottleneck: StationId?,
) -> Bool {
  id = bottleneck else return every other, status in @statuses {
    not (is_in_area(area_of, other, area) and is_working_or_broken(status, now))
  }

  longest = @statuses.get(id) else return false
  is_in_area(area_of, id, area)
    and is_working_or_broken(longest, now)
    and every other, status in @statuses {
      if is_in_area(area_of, other, area) and is_working_or_broken(status, now) {
        longest.spell_start < status.spell_start
          or (longest.spell_start == status.spell_start and id <= other)
      }
    }
}

spec fn is_in_area(area_of: [Size?], id: Int, area: Int) -> Bool {
  0 <= id < area_of.size and area_of[id] is some(it) and it == area
}

// ## What a list of events says about each moment

pub spec fn Floor.after(self, event: Event) -> Floor {
  before = @statuses.get(event.station) else return self
  is_unbroken = before.report.condition is :busy | :broken and event.at <= before.expires
  spell_start = if is_unbroken { before.spell_start } else { event.at }
  status = Status { report: event.report, expires: event.expires, spell_start }
  Floor { statuses: @statuses.with_item_at(event.station, status) }
}

pub spec fn Floor.after_all(self, events: [Event]) -> Floor {
  claim result.statuses.size == @statuses.size

  last = events.last() else return self
  @after_all(events[..events.size - 1]).after(last)
}

// The floor after the events that have happened by `now`, and no others.
pub spec fn Floor.as_of(self, events: [Event], now: Moment) -> Floor {
  opaque
  @after_all(events.filter(event => event.at <= now))
}

pub spec fn Floor.condition_of(self, now: Moment, id: Int) -> Condition {
  status = @statuses.get(id) else return :unknown
  if now < status.expires { status.report.condition } else { :unknown }
}

// Whether two floors, each at its own moment, have the same conditions, waits and spells.
pub spec fn looks_alike(floor: Floor, now: Moment, other: Floor, then: Moment) -> Bool {
  opaque
  floor.statuses.size == other.statuses.size and every id, status in floor.statuses {
    floor.condition_of(now, id) == other.condition_of(then, id)
      and match floor.condition_of(now, id) {
        :busy | :broken => status.spell_start == other.statuses[id].spell_start
        :starved | :blocked => status.report.waits_on == other.statuses[id].report.waits_on
        :unknown | :maintenance => true
      }
  }
}

pub spec fn are_in_order(events: [Event]) -> Bool {
  every j, event in events {
    every i in 0..j { events[i].at <= event.at }
  }
}
