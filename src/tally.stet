// One shift's totals, which are all in milliseconds.
import server/store
import ./layout { Layout, Name, StationId }
import ./waits { Activity, Cause, Diagnosis }

// Stands for a station within one shift. Unlike a StationId, it stays the same if the layout is
// changed. The numbers count from 0.
pub type StationNumber = Size

// An area's position among one shift's areas. Unlike an AreaId, it stays the same if the layout is
// changed.
pub type AreaNumber = Size

pub data StationTotals {
  name: Name,
  number: StationNumber,
  busy: Size = 0,
  broken: Size = 0,
  starved: Size = 0,
  blocked: Size = 0,
  unknown: Size = 0,
  maintenance: Size = 0,
  as_bottleneck: Size = 0,
  // The other stations' starved and blocked time that was traced to this one.
  idle_caused: Size = 0,
  // The one that it had on entering the shift.
  area: AreaNumber? = none,
}

// The idle time that wasn't traced to an active station, by its cause.
pub data OtherIdle { gridlock: Size = 0, unknown: Size = 0, outside: Size = 0, circle: Size = 0 }

pub fn OtherIdle.charge(edit self, cause: Cause, elapsed: Size) {
  match cause {
    :gridlock => @gridlock += elapsed
    :unknown => @unknown += elapsed
    :outside => @outside += elapsed
    :circle => @circle += elapsed
    :station(_) => panic("a station is charged in its own totals")
  }
}

// The stations are in the order of the layout. After those come any that were taken out of the
// layout during this shift.
pub type Tally {
  pub readonly start: Moment,
  pub readonly end: Moment,
  pub readonly counted_until: Moment,
  pub readonly stations: List<StationTotals>,
  pub readonly other_idle: OtherIdle = OtherIdle {},
  pub readonly areas: List<Name> = [],  // by number
}
  claim @start <= @counted_until <= @end

  // **Each station's times add up exactly to the shift,** or to as much of it as has been counted.
  claim every it in @stations {
    it.busy + it.broken + it.starved + it.blocked + it.unknown + it.maintenance
      == @counted_until.ms() - @start.ms()
  }

  // **All idle time is charged to a cause, and none of it twice.**
  claim @stations.sum(it => it.starved + it.blocked)
    == @stations.sum(it => it.idle_caused)
      + @other_idle.gridlock
      + @other_idle.unknown
      + @other_idle.outside
      + @other_idle.circle

  // No station is the bottleneck for longer than it's active.
  claim every it in @stations { it.as_bottleneck <= it.busy + it.broken }

  // No two stations ever get the same number. As a plain claim, it would be slow to test at each
  // read.
  claim every method {
    if (old self).is_numbered() { @is_numbered() }
  }

pub Tally is store.Row

pub fn Tally.new(layout: Layout, start: Moment, end: Moment) -> Tally {
  require start < end
  claim result.start == start and result.counted_until == start and result.end == end
  claim result.stations.size == layout.stations.size and result.is_numbered()
  claim every id, station in layout.stations { result.stations[id].name == station.name }
  claim every id, station in layout.stations { result.stations[id].area == station.area }
  claim result.areas == layout.areas
  claim every area: Int { idle_time(result.stations, area) == 0 }

  stations = List.filled_by(layout.stations.size, id => {
    StationTotals { name: layout.stations[id].name, number: id, area: layout.stations[id].area }
  })

  Tally { start, end, counted_until: start, stations, areas: layout.areas }
}

pub fn Tally.is_finished(self) -> Bool {
  claim result == (@counted_until == @end)

  @counted_until >= @end
}

pub spec fn Tally.is_numbered(self) -> Bool {
  every id, it in @stations {
    it.number < @stations.size
      and every other in 0..@stations.size { other == id or @stations[other].number != it.number }
  }
}

// Whether each station's area, if it has one, is among the shift's.
pub spec fn Tally.has_its_areas(self) -> Bool {
  every it in @stations {
    if it.area is some(area) { area < @areas.size }
  }
}

pub spec fn is_in(station: StationTotals, area: Int) -> Bool {
  station.area is some(it) and it == area
}

// The starved and blocked time of an area's stations.
pub spec fn idle_time(stations: [StationTotals], area: Int) -> Int {
  stations.sum(it => if is_in(it, area) { it.starved + it.blocked } else { 0 })
}

pub spec fn Tally.numbers_of(self, ids: [StationId]) -> [StationNumber] {
  ids.map(id => @stations.get(id)?.number else 0)
}

pub fn Tally.find_area(self, name: Str) -> AreaNumber? { @areas.find_where(it => it == name) }

pub fn Tally.names_by_number(self) -> List<Name> {
  @stations.sorted_by(totals => totals.number).map(totals => totals.name)
}

pub fn Tally.areas_by_number(self) -> List<AreaNumber?> {
  var areas = List<AreaNumber?>.filled(@stations.size, none)
  for totals in @stations { areas[totals.number] = totals.area }
  areas
}

// Takes up a layout in the middle of the shift. A new station has been unknown until now, and joins
// its area at once. The others stay in the areas that they had.
pub fn Tally.change_layout(edit self, layout: Layout) {
  claim @counted_until == old @counted_until and @start == old @start and @end == old @end

  // No station's totals are lost or altered, and none changes its area.
  claim every totals in old @stations { @stations.has(totals) }
  claim every id, name in old @areas { @areas.get(id) == name }
  claim if (old self).has_its_areas() { @has_its_areas() }
  claim every area: Int { idle_time(@stations, area) == idle_time(old @stations, area) }

  known = Set.of(@stations.map(totals => totals.name))
  unknown = @counted_until.ms() - @start.ms()
  for station in layout.stations {
    if not known.has(station.name) {
      area = station.area.map(id => find_or_add(edit @areas, layout.areas[id]))
      @stations.push(StationTotals { name: station.name, number: @stations.size, unknown, area })
    }
  }

  @stations.sort_by_int(totals => layout.find(totals.name) else layout.stations.size)
}

fn find_or_add(edit areas: List<Name>, name: Name) -> AreaNumber {
  if areas.find(name) is some(number) { return number }
  areas.push(name)
  areas.size - 1
}

// Counts the time up to `until`, throughout which the factory was as the diagnosis says.
pub fn Tally.count(edit self, diagnosis: Diagnosis, until: Moment) {
  require @counted_until <= until <= @end
  require diagnosis.activities.size <= @stations.size
  claim @counted_until == until and @start == old @start and @end == old @end
  claim @stations.size == old @stations.size

  // **Each station's time goes to what it was doing, and its idle time to its diagnosed cause,**
  // which is never a station that's waiting, unknown or in maintenance. **Only the bottleneck gains
  // time as the bottleneck.** A station that was taken out of the layout is unknown.
  claim @has_gained_from(old self, diagnosis, until.ms() - (old @counted_until).ms())

  elapsed = until.ms() - @counted_until.ms()
  removed_count = @stations.size - diagnosis.activities.size
  activities = diagnosis.activities + List.filled(removed_count, Activity.unknown)
  prove every cause: Cause {
    waiting_for(activities, cause) == waiting_for(diagnosis.activities, cause)
  }

  add_times(edit @stations, activities, diagnosis.bottleneck, elapsed)
  charge_idle_time(edit @stations, edit @other_idle, activities, elapsed)
  @counted_until = until
}

pub spec fn Tally.has_gained_from(self, before: Tally, diagnosis: Diagnosis, ms: Int) -> Bool {
  @stations.size == before.stations.size
    and has_other_idle(@other_idle, before.other_idle, diagnosis.activities, ms)
    and every id, it in @stations {
      has_gained(
        it,
        before.stations[id],
        diagnosis.activities.get(id) else :unknown,
        diagnosis.bottleneck == id,
        ms,
      )
        and it.idle_caused
          == before.stations[id].idle_caused + ms * waiting_for(diagnosis.activities, :station(id))
    }
}

// A stretch of time throughout which the factory had one diagnosis. Only proofs keep these.
pub data Stretch { from: Moment, to: Moment, diagnosis: Diagnosis }

pub spec fn Stretch.ms(self) -> Int { @to.ms() - @from.ms() }

// A station that was taken out of the layout is unknown.
spec fn Stretch.activity(self, id: Int) -> Activity { @diagnosis.activities.get(id) else :unknown }

// The idle time that all the stations together had for this cause.
pub spec fn Stretch.idle_time(self, cause: Cause) -> Int {
  @ms() * waiting_for(@diagnosis.activities, cause)
}

// Whether these are the earlier totals, plus each of the stretches once.
pub spec fn Tally.has_added(self, before: Tally, stretches: [Stretch]) -> Bool {
  opaque
  other = before.other_idle
  @stations.size == before.stations.size
    and @other_idle.gridlock == other.gridlock + stretches.sum(it => it.idle_time(:gridlock))
    and @other_idle.unknown == other.unknown + stretches.sum(it => it.idle_time(:unknown))
    and @other_idle.outside == other.outside + stretches.sum(it => it.idle_time(:outside))
    and @other_idle.circle == other.circle + stretches.sum(it => it.idle_time(:circle))
    and every id, totals in @stations { totals.has_added(before.stations[id], id, stretches) }
}

spec fn StationTotals.has_added(
  self,
  before: StationTotals,
  id: StationId,
  stretches: [Stretch],
) -> Bool {
  @name == before.name
    and @number == before.number
    and @area == before.area
    and @busy == before.busy + stretches.sum(it => time_if(it.activity(id) is :busy, it.ms()))
    and @broken == before.broken + stretches.sum(it => time_if(it.activity(id) is :broken, it.ms()))
    and @starved
      == before.starved + stretches.sum(it => time_if(it.activity(id) is :starved(_), it.ms()))
    and @blocked
      == before.blocked + stretches.sum(it => time_if(it.activity(id) is :blocked(_), it.ms()))
    and @unknown
      == before.unknown + stretches.sum(it => time_if(it.activity(id) is :unknown, it.ms()))
    and @maintenance
      == before.maintenance + stretches.sum(it => time_if(it.activity(id) is :maintenance, it.ms()))
    and @as_bottleneck
      == before.as_bottleneck + stretches.sum(it => time_if(it.diagnosis.bottleneck == id, it.ms()))
    and @idle_caused == before.idle_caused + stretches.sum(it => it.idle_time(:station(id)))
}

pub proof fn adds_one_more(
  first: Tally,
  earlier: [Stretch],
  before: Tally,
  latest: Stretch,
  after: Tally,
) {
  require before.has_added(first, earlier),
    after.has_gained_from(before, latest.diagnosis, latest.ms())
  claim after.has_added(first, earlier + [latest])
}

fn add_times(
  edit stations: [StationTotals],
  activities: [Activity],
  bottleneck: StationId?,
  elapsed: Size,
) {
  require stations.size == activities.size
  proved require if bottleneck is some(id) {
    id < activities.size and activities[id] is :busy | :broken
  }

  claim every id, activity in activities {
    has_gained(stations[id], (old stations)[id], activity, bottleneck == id, elapsed)
      and stations[id].idle_caused == (old stations)[id].idle_caused
  }

  claim stations.sum(it => it.idle_caused) == (old stations).sum(it => it.idle_caused)
  claim stations.sum(it => it.starved + it.blocked)
    == (old stations).sum(it => it.starved + it.blocked) + elapsed * idle_count(activities)

  for id, activity in activities {
    invariant stations.sum(it => it.starved + it.blocked)
      == (old stations).sum(it => it.starved + it.blocked) + elapsed * idle_count(activities[..id])

    stations[id].add(activity, elapsed, is_bottleneck: bottleneck == id)
  }
}

fn charge_idle_time(
  edit stations: [StationTotals],
  edit other: OtherIdle,
  activities: [Activity],
  elapsed: Size,
) {
  claim every id, it in stations {
    it == StationTotals { ..(old stations)[id], idle_caused: it.idle_caused }
  }

  claim stations.sum(it => it.starved + it.blocked)
    == (old stations).sum(it => it.starved + it.blocked)
  claim every id, it in stations {
    it.idle_caused
      == (old stations)[id].idle_caused + elapsed * waiting_for(activities, :station(id))
  }

  claim has_other_idle(other, old other, activities, elapsed)

  claim charged(stations, other)
    == charged(old stations, old other) + elapsed * idle_count(activities)

  for at, activity in activities {
    invariant has_other_idle(other, old other, activities[..at], elapsed)
    invariant every id, it in stations {
      it.idle_caused
        == (old stations)[id].idle_caused + elapsed * waiting_for(activities[..at], :station(id))
    }

    invariant charged(stations, other)
      == charged(old stations, old other) + elapsed * idle_count(activities[..at])

    match activity.cause() else continue {
      :station(culprit) => stations[culprit].idle_caused += elapsed
      cause => other.charge(cause, elapsed)
    }
  }
}

// How many stations are idle for this cause.
pub spec fn waiting_for(activities: [Activity], cause: Cause) -> Int {
  activities.count(activity => activity is :starved(it) | :blocked(it) and it == cause)
}

spec fn has_other_idle(
  after: OtherIdle,
  before: OtherIdle,
  activities: [Activity],
  ms: Int,
) -> Bool {
  after.gridlock == before.gridlock + ms * waiting_for(activities, :gridlock)
    and after.unknown == before.unknown + ms * waiting_for(activities, :unknown)
    and after.outside == before.outside + ms * waiting_for(activities, :outside)
    and after.circle == before.circle + ms * waiting_for(activities, :circle)
}

spec fn idle_count(activities: [Activity]) -> Int {
  activities.count(activity => activity is :starved(_) | :blocked(_))
}

spec fn charged(stations: [StationTotals], other: OtherIdle) -> Int {
  stations.sum(it => it.idle_caused) + other.gridlock + other.unknown + other.outside + other.circle
}

spec fn has_gained(
  after: StationTotals,
  before: StationTotals,
  activity: Activity,
  is_bottleneck: Bool,
  ms: Int,
) -> Bool {
  after.name == before.name
    and after.number == before.number
    and after.area == before.area
    and after.busy == before.busy + time_if(activity is :busy, ms)
    and after.broken == before.broken + time_if(activity is :broken, ms)
    and after.starved == before.starved + time_if(activity is :starved(_), ms)
    and after.blocked == before.blocked + time_if(activity is :blocked(_), ms)
    and after.unknown == before.unknown + time_if(activity is :unknown, ms)
    and after.maintenance == before.maintenance + time_if(activity is :maintenance, ms)
    and after.as_bottleneck == before.as_bottleneck + time_if(is_bottleneck, ms)
}

spec fn time_if(condition: Bool, ms: Int) -> Int {
  if condition { ms } else { 0 }
}

fn StationTotals.add(edit self, activity: Activity, elapsed: Size, is_bottleneck: Bool) {
  if is_bottleneck { @as_bottleneck += elapsed }
  match activity {
    :busy => @busy += elapsed
    :broken => @broken += elapsed
    :starved(_) => @starved += elapsed
    :blocked(_) => @blocked += elapsed
    :unknown => @unknown += elapsed
    :maintenance => @maintenance += elapsed
  }
}
