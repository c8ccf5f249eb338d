// Why the areas' books stay true as they're counted.
part of areas

// The idle time that an area gains in `ms`, from the first `count` stations.
spec fn idle_gain(
  stations: [StationTotals],
  activities: [Activity],
  area: Int,
  ms: Int,
  count: Int,
) -> Int {
  range_list(0, count).sum(id => {
    is_idle = activities.get(id) is some(:starved(_) | :blocked(_))
    if is_idle and stations.get(id) is some(it) and is_in(it, area) { ms } else { 0 }
  })
}

pub spec fn have_charged(
  after: [AreaTally],
  before: [AreaTally],
  stations: [StationTotals],
  activities: [Activity],
  ms: Int,
) -> Bool {
  after.size == before.size and every area, it in after {
    it.charged()
      == before[area].charged() + idle_gain(stations, activities, area, ms, activities.size)
  }
}

pub proof fn still_add_up(
  areas_before: [AreaTally],
  before: Tally,
  areas: [AreaTally],
  after: Tally,
  diagnosis: Diagnosis,
  ms: Int,
) {
  require have_charged(areas, areas_before, before.stations, diagnosis.activities, ms)
  require after.has_gained_from(before, diagnosis, ms), after.areas == before.areas
  require diagnosis.activities.size <= before.stations.size
  claim if add_up(areas_before, before) { add_up(areas, after) }

  prove every area in 0..areas.size {
    idle_time(after.stations, area)
      == idle_time(before.stations, area)
        + idle_gain(before.stations, diagnosis.activities, area, ms, diagnosis.activities.size)
  } by {
    gains_idle_time(before, after, diagnosis, area, ms, after.stations.size)
  }
}

proof fn gains_idle_time(
  before: Tally,
  after: Tally,
  diagnosis: Diagnosis,
  area: Int,
  ms: Int,
  count: Size,
) {
  require after.has_gained_from(before, diagnosis, ms), count <= after.stations.size
  claim idle_time(after.stations[..count], area)
    == idle_time(before.stations[..count], area) + idle_gain(
      before.stations,
      diagnosis.activities,
      area,
      ms,
      min(count, diagnosis.activities.size),
    )

  if count > 0 {
    gains_idle_time(before, after, diagnosis, area, ms, count - 1)
  }
}
