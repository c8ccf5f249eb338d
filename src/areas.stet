// What each area's report has, beyond the shift's Tally. It's kept apart from that, since 100 areas
// may each be held up by thousands of stations, and no report needs more than one area.
part proofs/areas

import server/store
import ./books { extend_period, Period }
import ./floor { Floor }
import ./layout { AreaId }
import ./tally { idle_time, is_in, OtherIdle, StationNumber, StationTotals, Tally }
import ./waits { Activity, Cause, Diagnosis }

// One area in one shift. The times are in milliseconds.
pub type AreaTally {
  // the latest, which is none until some of the shift has been counted
  pub readonly period: Period?,
  as_bottleneck: Map<StationNumber, Size> = Map(),
  // The area's idle time that was traced to each station, by its number. The list ends at the last
  // that has any. In a large factory, a Map could take several times the memory.
  held_up_by: List<Size> = [],
  pub readonly other_idle: OtherIdle = OtherIdle {},
  // A finished report stays in the zone that it was finished in, even if the factory's is changed.
  pub readonly time_zone: Text? = none,
}

pub AreaTally is store.Row

pub data AreaPeriod { area: AreaId, period: Period }

// An area that's new in mid-shift has had no bottleneck until now.
pub fn AreaTally.new(shift: Tally) -> AreaTally {
  so_far = Period { from: shift.start, to: shift.counted_until, bottleneck: none }
  AreaTally { period: if so_far.from < so_far.to { so_far } else { none } }
}

pub fn AreaTally.finished_in(self, time_zone: Text?) -> AreaTally {
  AreaTally { ..self, time_zone }
}

pub fn AreaTally.time_as_bottleneck(self, station: StationNumber) -> Size {
  @as_bottleneck.get(station) else 0
}

pub fn AreaTally.time_held_up_by(self, station: StationNumber) -> Size {
  @held_up_by.get(station) else 0
}

// Counts from where the shift's totals end up to `until`, throughout which the stations had these
// activities. Returns the periods that this ends.
pub fn count(
  edit areas: [AreaTally],
  shift: Tally,
  floor: Floor,
  activities: [Activity],
  until: Moment,
) -> List<AreaPeriod> {
  claim have_charged(
    areas,
    old areas,
    shift.stations,
    activities,
    until.ms() - shift.counted_until.ms(),
  )

  if areas.is_empty() { return [] }
  from = shift.counted_until
  waiting = charge_idle_time(edit areas, shift.stations, activities, until.ms() - from.ms())
  bottlenecks = floor.area_bottlenecks(from, shift.stations.map(it => it.area), areas.size)
  var ended = List<AreaPeriod>()
  for area, bottleneck in bottlenecks {
    last = match bottleneck {
      some(id) => areas[area].add_bottleneck(shift.stations[id], waiting[id], from, until)
      none => extend_period(edit areas[area].period, Period { from, to: until, bottleneck: none })
    }

    if last is some(period) { ended.push(AreaPeriod { area, period }) }
  }

  ended
}

// Returns how many stations, in any area or none, each station is keeping idle. Counting those in a
// pass of their own would be slower.
fn charge_idle_time(
  edit areas: [AreaTally],
  stations: [StationTotals],
  activities: [Activity],
  elapsed: Size,
) -> List<Size> {
  claim have_charged(areas, old areas, stations, activities, elapsed)

  var waiting = List<Size>.filled(activities.size, 0)
  for id, activity in activities {
    invariant every area, it in areas {
      it.charged()
        == (old areas)[area].charged() + idle_gain(stations, activities, area, elapsed, id)
    }

    cause = activity.cause() else continue
    if cause is :station(culprit) { waiting[culprit] += 1 }
    area = stations[id].area else continue
    areas[area].charge(cause, stations, elapsed)
  }

  waiting
}

fn AreaTally.charge(edit self, cause: Cause, stations: [StationTotals], elapsed: Size) {
  claim @charged() == (old self).charged() + elapsed

  match cause {
    :station(culprit) => {
      number = stations[culprit].number
      @held_up_by.grow_to(number + 1, 0)
      @held_up_by[number] += elapsed
    }
    :gridlock => @other_idle.gridlock += elapsed
    :unknown => @other_idle.unknown += elapsed
    :outside => @other_idle.outside += elapsed
    :circle => @other_idle.circle += elapsed
  }
}

// Returns the period that this ends, if that had a different bottleneck.
fn AreaTally.add_bottleneck(
  edit self,
  station: StationTotals,
  waiting: Size,
  from: Moment,
  to: Moment,
) -> Period? {
  elapsed = to.ms() - from.ms()
  @as_bottleneck.get_or_insert(station.number, 0) += elapsed
  latest = Period { from, to, bottleneck: station.name, idle_caused: elapsed * waiting }
  extend_period(edit @period, latest)
}

// ## The rules, as NOTES.md gives them

// Whether each area's `held_up_by` and `other_idle` add up to its stations' starved and blocked
// time.
pub spec fn add_up(areas: [AreaTally], shift: Tally) -> Bool {
  opaque
  areas.size == shift.areas.size
    and shift.has_its_areas()
    and every area, it in areas { it.charged() == idle_time(shift.stations, area) }
}

spec fn AreaTally.charged(self) -> Int {
  @held_up_by.sum()
    + @other_idle.gridlock
    + @other_idle.unknown
    + @other_idle.outside
    + @other_idle.circle
}
