// Why the areas' books stay true as they're counted.
part of areas

// The idle time that an area gains in `ms`, from the first `count` stations.
spec fn idle_gain(
  stations: [StationTotals],
  activities: [Activity],
  area: Int,
  ms: Int,
  count: Int,
) -> Int {
  range_list(0, count).sum(id => {
    is_idle = activities.get(id) is some(:starved(_) | :blocked(_))
    if is_idle and stations.get(id) is some(it) and is_in(it, area) { ms } else { 0 }
  })
}

pub spec fn have_charged(
  after: [AreaTally],
  before: [AreaTally],
  stations: [StationTotals],
  activities: [Activity],
  ms: Int,
) -> Bool {
  after.size == before.size and every area, it in after {
    it.charged()
      == before[area].charged() + idle_gain(stations, activities, area, ms, activities.size)
  }
}

pub proof fn still_add_up(
  areas_before: [AreaTally],
  before: Tally,
  areas: [AreaTally],
  after: Tally,
  diagnosis: Diagnosis,
  ms: Int,
) {
  require have_charged(areas, areas_before, before.stations, diagnosis.activities, ms)
  require after.has_gained_from(before, diagnosis, ms), after.areas == before.areas
  require diagnosis.activities.size <= before.stations.size
  claim if add_up(areas_before, before) { add_up(areas, after) }

  prove every area in 0..areas.size {
    idle_time(after.stations, area)
      == idle_time(before.stations, area)
        + idle_gain(before.stations, diagnosis.activities, area, ms, diagnosis.activities.size)
  } by {
    gains_idle_time(before, after, diagnosis, area, ms, after.stations.size)
  }
}

proof fn gains_idle_time(
  before: Tally,
  after: Tally,
  diagnosis: Diagnosis,
  area: Int,
  ms: Int,
  count: Size,
) {
  require after.has_gained_from(before, diagnosis, ms), count <= after.stations.size
  claim idle_time(after.stations[..count], area)
    == idle_time(before.stations[..count], area) + idle_gain(
      before.stations,
      diagnosis.activities,
      area,
      ms,
      min(count, diagnosis.activities.size),
    )

  if count > 0 {
    gains_idle_time(before, after, diagnosis, area, ms, count - 1)
  }
}

// ## Periods

// The period that's `open` reaches to `to`. It's the one from `before`, or else it begins at `from`
// and that one has `ended`.
spec fn is_extended(
  open: Period,
  before: Period?,
  ended: [Period],
  from: Moment,
  to: Moment,
) -> Bool {
  open.to == to and match before {
    none => open.from == from and ended.is_empty()
    some(earlier) if earlier.bottleneck == open.bottleneck =>
      open.from == earlier.from and ended.is_empty()
    some(earlier) => open.from == from and ended == [earlier]
  }
}

pub spec fn have_extended(
  after: [AreaTally],
  before: [AreaTally],
  ended: [AreaPeriod],
  shift: Tally,
  floor: Floor,
  to: Moment,
) -> Bool {
  opaque
  after.size == before.size and every area, it in after {
    it.period is some(open)
      and is_extended(open, before[area].period, periods_of(ended, area), shift.counted_until, to)
      and is_bottleneck(open.bottleneck, area, shift, floor, shift.counted_until)
  }
}

proof fn is_bottleneck_alike(
  name: Name?,
  area: Int,
  shift: Tally,
  first: Tally,
  floor: Floor,
  now: Moment,
  other: Floor,
  then: Moment,
) {
  require is_bottleneck(name, area, shift, floor, now), looks_alike(floor, now, other, then)
  require have_same_members(shift, first)
  claim is_bottleneck(name, area, first, other, then)
}

pub spec fn have_same_members(shift: Tally, other: Tally) -> Bool {
  shift.stations.size == other.stations.size and every id, it in shift.stations {
    it.name == other.stations[id].name and it.area == other.stations[id].area
  }
}

// From `from` until `to`, the floor stays as it is, and as the events have it.
pub spec fn stays_true(
  floor: Floor,
  first: Floor,
  events: [Event],
  from: Moment,
  to: Moment,
) -> Bool {
  opaque
  every now: Moment {
    if from <= now < to {
      looks_alike(floor, from, floor, now)
        and looks_alike(floor, now, first.as_of(events, now), now)
    }
  }
}

pub proof fn successions_go_on(
  first: Outset,
  listed: [AreaPeriod],
  before: [AreaTally],
  shift: Tally,
  floor: Floor,
  ended: [AreaPeriod],
  after: [AreaTally],
  to: Moment,
) {
  require are_successions(before, listed, first, shift.counted_until)
  require have_extended(after, before, ended, shift, floor, to),
    have_same_members(shift, first.shift)
  require shift.counted_until < to,
    stays_true(floor, first.floor, first.events, shift.counted_until, to)
  claim are_successions(after, listed + ended, first, to)

  if are_up_to_date(first.areas, first.shift) {
    prove every area, it in after {
      is_area_succession(periods_of(listed + ended, area), it.period, area, first, to)
    } by {
      prove periods_of(listed + ended, area) == periods_of(listed, area) + periods_of(ended, area)
      if it.period is some(open) {
        succession_goes_on(
          first,
          area,
          periods_of(listed, area),
          before[area].period,
          shift,
          floor,
          periods_of(ended, area),
          open,
        )
      }
    }
  }
}

proof fn succession_goes_on(
  first: Outset,
  area: Int,
  listed: [Period],
  before: Period?,
  shift: Tally,
  floor: Floor,
  ended: [Period],
  open: Period,
) {
  require is_area_succession(listed, before, area, first, shift.counted_until)
  require is_extended(open, before, ended, shift.counted_until, open.to)
  require is_bottleneck(open.bottleneck, area, shift, floor, shift.counted_until)
  require have_same_members(shift, first.shift), shift.counted_until < open.to
  require stays_true(floor, first.floor, first.events, shift.counted_until, open.to)
  claim is_area_succession(listed + ended, open, area, first, open.to)

  from = shift.counted_until
  prove every now: Moment {
    if from <= now < open.to {
      is_bottleneck(open.bottleneck, area, first.shift, first.floor_at(now), now)
    }
  } by {
    is_bottleneck_alike(
      open.bottleneck,
      area,
      shift,
      first.shift,
      floor,
      now,
      first.floor_at(now),
      now,
    )
  }
}
