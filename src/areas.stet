// What each area's report has, beyond the shift's Tally. It's kept apart from that, since 100 areas
// may each be held up by thousands of stations, and no report needs more than one area.
part proofs/areas

import server/store
import ./floor { Event, Floor, looks_alike }
import ./layout { Name }
import ./periods { extend_period, is_succession, Period }
import ./tally { AreaNumber, idle_time, is_in, OtherIdle, StationNumber, StationTotals, Tally }
import ./waits { Activity, Cause, Diagnosis }

// One area in one shift. The times are in milliseconds.
pub type AreaTally {
  // the latest, which is none until some of the shift has been counted
  pub readonly period: Period?,
  as_bottleneck: Map<StationNumber, Size> = Map(),
  // The area's idle time that was traced to each station, by its number. The list ends at the last
  // that has any. In a large factory, a Map could take several times the memory.
  held_up_by: List<Size> = [],
  pub readonly other_idle: OtherIdle = OtherIdle {},
  // A finished report stays in the zone that it was finished in, even if the factory's is changed.
  pub readonly time_zone: Text? = none,
}

pub AreaTally is store.Row

pub data AreaPeriod { area: AreaNumber, period: Period }

// An area that's new in mid-shift has had no bottleneck until now.
pub fn AreaTally.new(shift: Tally) -> AreaTally {
  so_far = Period { from: shift.start, to: shift.counted_until, bottleneck: none }
  AreaTally { period: if so_far.from < so_far.to { so_far } else { none } }
}

pub fn AreaTally.finished_in(self, time_zone: Text) -> AreaTally { AreaTally { ..self, time_zone } }

pub fn AreaTally.time_as_bottleneck(self, station: StationNumber) -> Size {
  @as_bottleneck.get(station) else 0
}

pub fn AreaTally.time_held_up_by(self, station: StationNumber) -> Size {
  @held_up_by.get(station) else 0
}

// Counts from where the shift's totals end up to `until`, throughout which the stations had these
// activities. Returns the periods that this ends.
pub fn count(
  edit areas: [AreaTally],
  shift: Tally,
  floor: Floor,
  activities: [Activity],
  until: Moment,
) -> List<AreaPeriod> {
  claim have_charged(
    areas,
    old areas,
    shift.stations,
    activities,
    until.ms() - shift.counted_until.ms(),
  )
  claim have_extended(areas, old areas, result, shift, floor, until)

  if areas.is_empty() { return [] }
  from = shift.counted_until
  waiting = charge_idle_time(edit areas, shift.stations, activities, until.ms() - from.ms())
  bottlenecks = floor.area_bottlenecks(from, shift.stations.map(it => it.area), areas.size)
  var ended = List<AreaPeriod>()
  for area, bottleneck in bottlenecks {
    invariant every at in area..areas.size {
      areas[at].period == (old areas)[at].period and periods_of(ended, at).is_empty()
    }

    invariant every at in 0..area {
      areas[at].period is some(open)
        and is_extended(open, (old areas)[at].period, periods_of(ended, at), from, until)
        and is_bottleneck(open.bottleneck, at, shift, floor, from)
    }

    last = match bottleneck {
      some(id) => areas[area].add_bottleneck(shift.stations[id], waiting[id], from, until)
      none => extend_period(edit areas[area].period, Period { from, to: until, bottleneck: none })
    }

    if last is some(period) { ended.push(AreaPeriod { area, period }) }
  }

  ended
}

// Returns how many stations, in any area or none, each station is keeping idle. Counting those in a
// pass of their own would be slower.
fn charge_idle_time(
  edit areas: [AreaTally],
  stations: [StationTotals],
  activities: [Activity],
  elapsed: Size,
) -> List<Size> {
  claim have_charged(areas, old areas, stations, activities, elapsed)

  var waiting = List<Size>.filled(activities.size, 0)
  for id, activity in activities {
    invariant every area, it in areas {
      it.charged()
        == (old areas)[area].charged() + idle_gain(stations, activities, area, elapsed, id)
    }

    cause = activity.cause() else continue
    if cause is :station(culprit) { waiting[culprit] += 1 }
    area = stations[id].area else continue
    areas[area].charge(cause, stations, elapsed)
  }

  waiting
}

fn AreaTally.charge(edit self, cause: Cause, stations: [StationTotals], elapsed: Size) {
  claim @charged() == (old self).charged() + elapsed

  match cause {
    :station(culprit) => {
      number = stations[culprit].number
      @held_up_by.grow_to(number + 1, 0)
      @held_up_by[number] += elapsed
    }
    else => @other_idle.charge(cause, elapsed)
  }
}

// Returns the period that this ends, if that had a different bottleneck.
fn AreaTally.add_bottleneck(
  edit self,
  station: StationTotals,
  waiting: Size,
  from: Moment,
  to: Moment,
) -> Period? {
  elapsed = to.ms() - from.ms()
  @as_bottleneck.get_or_insert(station.number, 0) += elapsed
  latest = Period { from, to, bottleneck: station.name, idle_caused: elapsed * waiting }
  extend_period(edit @period, latest)
}

// ## The rules, as NOTES.md gives them

// Whether each area's `held_up_by` and `other_idle` add up to its stations' starved and blocked
// time.
pub spec fn add_up(areas: [AreaTally], shift: Tally) -> Bool {
  opaque
  areas.size == shift.areas.size
    and shift.has_its_areas()
    and every area, it in areas { it.charged() == idle_time(shift.stations, area) }
}

spec fn AreaTally.charged(self) -> Int {
  @held_up_by.sum()
    + @other_idle.gridlock
    + @other_idle.unknown
    + @other_idle.outside
    + @other_idle.circle
}

// Whether each area's latest period began in this shift, and reaches as far as its totals do.
pub spec fn are_up_to_date(areas: [AreaTally], shift: Tally) -> Bool {
  opaque
  every it in areas {
    match it.period {
      some(period) => shift.start <= period.from < period.to and period.to == shift.counted_until
      none => shift.counted_until == shift.start
    }
  }
}

// The books as a batch finds them, and the events that it's given.
pub spec data Outset { areas: List<AreaTally>, shift: Tally, floor: Floor, events: List<Event> }

spec fn Outset.floor_at(self, now: Moment) -> Floor { @floor.as_of(@events, now) }

pub spec fn are_successions(
  areas: [AreaTally],
  ended: [AreaPeriod],
  first: Outset,
  until: Moment,
) -> Bool {
  opaque
  not are_up_to_date(first.areas, first.shift)
    or (areas.size == first.areas.size and every area, it in areas {
      is_area_succession(periods_of(ended, area), it.period, area, first, until)
    })
}

spec fn periods_of(periods: [AreaPeriod], area: Int) -> [Period] {
  periods.filter(it => it.area == area).map(it => it.period)
}

// The periods follow each other from the one that was open at the outset, or from the shift's
// start, and each names the area's bottleneck at every moment of it that has been counted since.
spec fn is_area_succession(
  ended: [Period],
  open: Period?,
  area: Int,
  first: Outset,
  until: Moment,
) -> Bool {
  opaque
  since = first.areas.get(area)?.period?.from else first.shift.start
  latest = open else return ended.is_empty() and until == since
  is_succession(ended + [latest], since, until)
    and every period in ended + [latest] { names_bottleneck(period, area, first) }
}

spec fn names_bottleneck(period: Period, area: Int, first: Outset) -> Bool {
  every now: Moment {
    if max(period.from, first.shift.counted_until) <= now < period.to {
      is_bottleneck(period.bottleneck, area, first.shift, first.floor_at(now), now)
    }
  }
}

spec fn is_bottleneck(name: Name?, area: Int, shift: Tally, floor: Floor, now: Moment) -> Bool {
  opaque
  area_of = shift.stations.map(it => it.area)
  if name is none { return floor.has_area_bottleneck(now, area_of, area, none) }
  any id, it in shift.stations {
    it.name == name and floor.has_area_bottleneck(now, area_of, area, id)
  }
}
