// Turns events into each shift's totals, its succession of bottlenecks and its gridlocks.
part proofs/books

import server/store
import ./areas { AreaPeriod, AreaTally }
import ./floor { are_in_order, Event, Floor, looks_alike }
import ./layout { Layout, Name }
import ./periods { extend_period, is_succession, Period }
import ./schedule { Schedule }
import ./tally { StationNumber, Stretch, Tally }
import ./waits { Diagnosis }

// A batch is saved as one change, so it stops once this many periods and gridlocks have ended, or
// its gridlocks list this many stations. Its last step and those still going on may add 5,100 rows.
const max_rows_per_batch = 4_000
const max_listed_per_batch = 500_000

// A stretch of one shift in which just these stations made up a gridlock. They aren't given by
// name, since a gridlock of thousands may change at every report.
pub data Gridlock { from: Moment, to: Moment, stations: List<StationNumber> }

// The running shift. The floor, the period and the gridlocks are as of `tally.counted_until`.
pub type Books {
  pub readonly floor: Floor,
  pub readonly tally: Tally,
  period: Period? = none,
  gridlocks: Map<StationNumber, Gridlock> = Map(),  // by their first stations
  pub readonly areas: List<AreaTally> = [],         // in the order of `tally.areas`
}
  // What's still going on began in this shift, and has been counted as far as the totals have.
  claim match @period {
    some(period) => @tally.start <= period.from < period.to and period.to == @tally.counted_until
    none => @tally.counted_until == @tally.start
  }

  claim every _, gridlock in @gridlocks {
    @tally.start <= gridlock.from < gridlock.to and gridlock.to == @tally.counted_until
  }

  // **An area's `held_up_by` and `other_idle` add up exactly to its stations' idle time.**
  claim every method {
    if areas.add_up(old @areas, old @tally) { areas.add_up(@areas, @tally) }
  }

  claim every method {
    if areas.are_up_to_date(old @areas, old @tally) { areas.are_up_to_date(@areas, @tally) }
  }

pub Books is store.Row

// What `Books.count` adds to the history. The periods and gridlocks include those that are still
// going on, which a later batch gives again with the same `from`.
pub data Batch {
  events_used: Size = 0,
  periods: List<Period> = [],
  gridlocks: List<Gridlock> = [],
  // Only those that have ended, since each area's latest is in its AreaTally.
  area_periods: List<AreaPeriod> = [],
  finished_shift: Tally? = none,
  finished_areas: List<AreaTally> = [],
  // The time that was counted, which is what the claims relate the rest to.
  stretches: ProofOnly<List<Stretch>> = proof_only([]),
}

// Whether the batch has nothing from before this shift, and no two periods that begin together.
pub spec fn Batch.is_in_shift(self, start: Moment) -> Bool {
  (@finished_shift?.start else start) == start
    and (every gridlock in @gridlocks { gridlock.from >= start })
    and every j, period in @periods {
      period.from >= start and every i in 0..j { @periods[i].from < period.from }
    }
}

// Opens the books at the start of the shift that includes `now`.
pub fn Books.new(layout: Layout, schedule: Schedule, now: Moment) -> Books {
  claim result.tally.is_numbered() and result.tally.counted_until == result.tally.start
  claim result.tally.start <= now < result.tally.end
  claim areas.add_up(result.areas, result.tally)
    and areas.are_up_to_date(result.areas, result.tally)

  first = Tally(layout, schedule.shift_start(now), schedule.shift_end(now))
  Books {
    floor: Floor(layout.stations.size),
    tally: first,
    areas: List.filled(first.areas.size, AreaTally(first)),
  }
}

// Ends every station's contact, and takes up a layout that may be a different one.
pub fn Books.restart(edit self, layout: Layout) {
  claim every status in @floor.statuses { status.report.condition is :unknown }
  claim if (old @tally).is_numbered() { @tally.is_numbered() }
  claim @tally.start == old @tally.start and @tally.end == old @tally.end
  claim @tally.counted_until == old @tally.counted_until
    and @open_since() == (old self).open_since()

  // No station changes its area, and nothing that has been counted for an area is altered.
  claim every totals in old @tally.stations { @tally.stations.has(totals) }
  claim every id, name in old @tally.areas { @tally.areas.get(id) == name }
  claim every id, area in old @areas { @areas.get(id) == area }

  @floor = Floor(layout.stations.size)
  @tally.change_layout(layout)
  @areas.grow_to(@tally.areas.size, AreaTally(@tally))
}

// Counts toward `until`, which no later event may precede. It stops early at the end of a shift or
// if the batch is full, and then has to be called again with the events that it didn't use.
pub fn Books.count(
  edit self,
  layout: Layout,
  schedule: Schedule,
  events: [Event],
  until: Moment,
) -> Batch {
  require every at in 1..events.size { events[at - 1].at <= events[at].at }
  require every event in events { event.at <= until }

  // A shift is only finished at its end, and the next starts there.
  claim @counted_in(result).start == old @tally.start and @counted_in(result).end == old @tally.end
  claim @counted_in(result).counted_until == @tally.counted_until
  claim if result.finished_shift is some(shift) {
    shift.counted_until == shift.end and @tally.start == shift.end
  }

  claim old @tally.counted_until <= @tally.counted_until < @tally.end

  // **The periods follow each other with no gap or overlap,** from the shift's start, or from the
  // last one that an earlier batch gave, to as far as has been counted.
  claim is_succession(result.periods, (old self).open_since(), @tally.counted_until)
  claim result.finished_shift is not none or @period == result.periods.last()
  claim result.is_in_shift(old @tally.start)

  // **Each moment is counted once, by a diagnosis that's right for the events up to that moment.**
  // So time after a report has expired is unknown, and idle time goes to where the waits led then.
  claim covers(result.stretches, old @tally.counted_until, @tally.counted_until)
  claim every stretch in result.stretches { is_true_to(stretch, layout, old @floor, events) }
  claim @counted_in(result).has_added(old @tally, result.stretches)
  claim @counted_in(result).areas == old @tally.areas

  // **Each period names the bottleneck of every moment in it,** and has the idle time that it
  // caused.
  claim every period in result.periods {
    names_bottleneck(period, layout, result.stretches)
      and has_idle_time(period, old @period, result.stretches)
  }

  // **A listed gridlock was one at every moment of it, and each moment's gridlocks are all
  // listed.**
  claim every gridlock in result.gridlocks { lasted(gridlock, old @tally, result.stretches) }
  claim if (old @tally).is_numbered() {
    @tally.is_numbered() and lists_all(result.gridlocks, old @tally, result.stretches)
  }

  claim every gridlock in result.gridlocks {
    old @tally.start <= gridlock.from < gridlock.to <= @tally.counted_until
  }

  // **Each area's periods follow each other too, and name its bottleneck of every moment in them.**
  claim areas.are_successions(
    if result.finished_shift is none { @areas } else { result.finished_areas },
    result.area_periods,
    (old self).outset(events),
    @tally.counted_until,
  )

  claim if areas.add_up(old @areas, old @tally) and result.finished_shift is some(shift) {
    areas.add_up(result.finished_areas, shift)
  }

  // The next batch can go on from here: the events that were used have been applied once each, any
  // that were early make no difference yet, and the count hasn't passed any of the rest.
  claim result.events_used <= events.size
    and has_applied(@floor, old @floor, events[..result.events_used], @tally.counted_until)
  claim every at in result.events_used..events.size {
    @tally.counted_until <= max(events[at].at, old @tally.counted_until)
  }

  claim @tally.counted_until <= max(until, old @tally.counted_until)

  // It only stops early for the reasons given.
  claim (result.events_used == events.size and @tally.counted_until >= until)
    or result.finished_shift is not none
    or result.periods.size + result.gridlocks.size + result.area_periods.size >= max_rows_per_batch
    or result.gridlocks.sum(gridlock => gridlock.stations.size) >= max_listed_per_batch

  prove are_in_order(events)
  spec outset = @outset(events)
  var batch = Batch {}, listed = 0
  while batch.periods.size + batch.gridlocks.size + batch.area_periods.size < max_rows_per_batch
      and listed < max_listed_per_batch {
    invariant batch.finished_shift is none
    invariant @tally.start == old @tally.start and @tally.end == old @tally.end
    invariant @tally.counted_until >= old @tally.counted_until
    invariant is_succession(batch.periods, (old self).open_since(), @open_since())
    invariant batch.is_in_shift(old @tally.start)
    invariant listed == batch.gridlocks.sum(gridlock => gridlock.stations.size)
    invariant covers(batch.stretches, old @tally.counted_until, @tally.counted_until)
    invariant every stretch in batch.stretches { is_true_to(stretch, layout, old @floor, events) }
    invariant @tally.has_added(old @tally, batch.stretches)
    invariant every period in batch.periods { names_bottleneck(period, layout, batch.stretches) }
    invariant if @period is some(period) { names_bottleneck(period, layout, batch.stretches) }
    invariant batch.events_used <= events.size
      and has_applied(@floor, old @floor, events[..batch.events_used], @tally.counted_until)
    invariant every at in batch.events_used..events.size {
      @tally.counted_until <= max(events[at].at, old @tally.counted_until)
    }

    invariant @tally.counted_until <= max(until, old @tally.counted_until)
    invariant every period in batch.periods { has_idle_time(period, old @period, batch.stretches) }
    invariant if @period is some(period) { has_idle_time(period, old @period, batch.stretches) }
    invariant every gridlock in batch.gridlocks {
      old @tally.start <= gridlock.from < gridlock.to <= @tally.counted_until
    }

    invariant have_same_numbers(@tally, old @tally)
    invariant are_the_gridlocks(batch.gridlocks + @gridlocks.values(), old @tally, batch.stretches)

    // The prover could find these, but they show what `successions_go_on` and the claims rest on.
    invariant if areas.add_up(old @areas, old @tally) { areas.add_up(@areas, @tally) }
    invariant if areas.are_up_to_date(old @areas, old @tally) {
      areas.are_up_to_date(@areas, @tally)
    }

    invariant areas.have_same_members(@tally, old @tally)
    invariant areas.are_successions(@areas, batch.area_periods, outset, @tally.counted_until)

    next = events.get(batch.events_used)

    // A renewal changes nothing before its time, so it can be applied early, which saves a step.
    if next is some(event) and (event.at <= @tally.counted_until or @floor.is_renewed_by(event)) {
      proof applies_one_more(@floor, old @floor, events, batch.events_used, @tally.counted_until)
      @floor.apply(event)
      batch.events_used += 1
      continue
    }

    limit = min(next?.at else until, @tally.end)
    if limit <= @tally.counted_until { break }
    spec before = self
    ended = @step(layout, limit)
    proof tally.adds_one_more(old @tally, batch.stretches, before.tally, ended.stretch, @tally)
    proof later_events_wait(ended.stretch, layout, @floor, old @floor, events, batch.events_used)
    proof lists_one_more(
      batch.gridlocks,
      before.gridlocks.values(),
      ended.gridlocks,
      @gridlocks.values(),
      old @tally,
      @tally,
      batch.stretches,
      ended.stretch,
    )
    proof areas.successions_go_on(
      outset, batch.area_periods, before.areas, before.tally, @floor, ended.area_periods, @areas,
      @tally.counted_until,
    )
    batch.stretches = proof_only(batch.stretches + [ended.stretch])
    listed += ended.gridlocks.sum(gridlock => gridlock.stations.size)
    if ended.period is some(period) { batch.periods.push(period) }
    batch.gridlocks.append(ended.gridlocks)
    batch.area_periods.append(ended.area_periods)
  }

  if @period is some(period) { batch.periods.push(period) }
  batch.gridlocks.append(@gridlocks.values())
  if @tally.is_finished() {
    batch.finished_areas = @areas
    batch.finished_shift = @begin_next_shift(layout, schedule)
  }

  batch
}

// The shift that the latest batch was counted in.
pub spec fn Books.counted_in(self, batch: Batch) -> Tally { batch.finished_shift else @tally }

spec fn Books.outset(self, events: [Event]) -> areas.Outset {
  areas.Outset { areas: @areas, shift: @tally, floor: @floor, events }
}

// Where the periods that have ended reach to.
pub spec fn Books.open_since(self) -> Moment { @period?.from else @tally.start }

spec fn covers(stretches: [Stretch], from: Moment, to: Moment) -> Bool {
  (stretches.last()?.to else from) == to and every at, stretch in stretches {
    from <= stretch.from < stretch.to <= to
      and stretch.from == if at == 0 { from } else { stretches[at - 1].to }
  }
}

spec fn is_true_to(stretch: Stretch, layout: Layout, first: Floor, events: [Event]) -> Bool {
  opaque
  every now: Moment {
    if stretch.from <= now < stretch.to {
      stretch.diagnosis.describes(layout, first.as_of(events, now), now)
    }
  }
}

spec fn names_bottleneck(period: Period, layout: Layout, stretches: [Stretch]) -> Bool {
  every stretch in stretches {
    if stretch.from < period.to and period.from < stretch.to {
      period.bottleneck == bottleneck_name(layout, stretch)
    }
  }
}

spec fn bottleneck_name(layout: Layout, stretch: Stretch) -> Name? {
  layout.stations.get(try stretch.diagnosis.bottleneck)?.name
}

// `open` is the period that was going on before these stretches, with the idle time that it had
// then.
spec fn has_idle_time(period: Period, open: Period?, stretches: [Stretch]) -> Bool {
  earlier = if open is some(it) and it.from == period.from { it.idle_caused } else { 0 }
  period.idle_caused
    == earlier + stretches.sum(stretch => {
      if period.from <= stretch.from < period.to { caused_by_bottleneck(stretch) } else { 0 }
    })
}

spec fn caused_by_bottleneck(stretch: Stretch) -> Int {
  opaque
  id = stretch.diagnosis.bottleneck else return 0
  stretch.idle_time(:station(id))
}

spec fn lasted(gridlock: Gridlock, tally: Tally, stretches: [Stretch]) -> Bool {
  every stretch in stretches {
    if stretch.from < gridlock.to and gridlock.from < stretch.to {
      circles_in(stretch, tally).has(gridlock.stations)
    }
  }
}

spec fn lists_all(gridlocks: [Gridlock], tally: Tally, stretches: [Stretch]) -> Bool {
  every stretch in stretches {
    every circle in circles_in(stretch, tally) {
      any it in gridlocks {
        it.stations == circle and it.from <= stretch.from and stretch.to <= it.to
      }
    }
  }
}

spec fn circles_in(stretch: Stretch, tally: Tally) -> [List<StationNumber>] {
  opaque
  stretch.diagnosis.gridlocks.map(ids => tally.numbers_of(ids))
}

data Ended {
  period: Period?,
  gridlocks: List<Gridlock>,
  area_periods: List<AreaPeriod>,
  stretch: ProofOnly<Stretch>,
}

// Counts up to `limit`, or to the next loss of contact if that's sooner.
fn Books.step(edit self, layout: Layout, limit: Moment) -> Ended {
  require @tally.counted_until < limit <= @tally.end
  claim old @tally.counted_until < @tally.counted_until <= limit

  // **No part of the time after a report expires is counted as anything but unknown.**
  claim every id, status in @floor.statuses {
    if status.expires < @tally.counted_until {
      @tally.stations[id].unknown - (old @tally).stations[id].unknown
        == @tally.counted_until.ms() - (old @tally).counted_until.ms()
    }
  }

  // **A station in maintenance gains no time as the bottleneck, and its charge stays as it was.**
  claim every id, status in @floor.statuses {
    if status.report.condition is :maintenance {
      @tally.stations[id].as_bottleneck == (old @tally).stations[id].as_bottleneck
        and @tally.stations[id].idle_caused == (old @tally).stations[id].idle_caused
    }
  }

  // **The succession only ever names a station that is reporting busy or broken.**
  claim @period is some(period)
    and period.to == @tally.counted_until
    and period.bottleneck
      == @floor.bottleneck(old @tally.counted_until).map(id => layout.stations[id].name)

  claim @tally.start == old @tally.start and @tally.end == old @tally.end
  claim match result.period {
    some(ended) => ended == old @period and @open_since() == ended.to
    none => @open_since() == (old self).open_since()
  }

  claim @floor == old @floor
  claim result.stretch.from == old @tally.counted_until
    and result.stretch.to == @tally.counted_until
  claim is_steady(result.stretch, layout, @floor)
  claim @tally.has_gained_from(old @tally, result.stretch.diagnosis, result.stretch.ms())
  claim @period is some(period)
    and period.bottleneck == bottleneck_name(layout, result.stretch)
    and (period.from == result.stretch.from
      or (old @period is some(earlier)
        and earlier.bottleneck == period.bottleneck
        and result.period is none))

  claim @period is some(period)
    and period.idle_caused
      == caused_by_bottleneck(result.stretch)
        + if period.from == result.stretch.from { 0 } else { (old @period)?.idle_caused else 0 }
  claim carries_on(
    (old @gridlocks).values(),
    result.gridlocks,
    @gridlocks.values(),
    circles_in(result.stretch, @tally),
    result.stretch.from,
    result.stretch.to,
  )
  claim if @tally.is_numbered() { begin_apart(circles_in(result.stretch, @tally)) }
  claim areas.have_extended(
    @areas,
    old @areas,
    result.area_periods,
    old @tally,
    @floor,
    @tally.counted_until,
  )

  from = @tally.counted_until
  to = @floor.steady_until(from, limit)
  diagnosis = waits.diagnose(layout, @floor, from)
  area_periods = areas.count(edit @areas, @tally, @floor, diagnosis.activities, to)
  caused_before = idle_caused(@tally, diagnosis)
  @tally.count(diagnosis, to)
  proof areas.still_add_up(old @areas, old @tally, @areas, @tally, diagnosis, to.ms() - from.ms())

  latest = Period {
    from,
    to,
    bottleneck: diagnosis.bottleneck.map(id => layout.stations[id].name),
    idle_caused: idle_caused(@tally, diagnosis) - caused_before,
  }

  circles = diagnosis.gridlocks.map(ids => ids.map(id => @tally.stations[id].number))
  prove circles == circles_in(Stretch { from, to, diagnosis }, @tally)
  proof waits.gridlocks_begin_apart(diagnosis, layout, @floor, from)
  Ended {
    period: extend_period(edit @period, latest),
    gridlocks: extend_gridlocks(edit @gridlocks, circles, from, to),
    area_periods,
    stretch: proof_only(Stretch { from, to, diagnosis }),
  }
}

// The idle time that the bottleneck has caused so far in this shift.
fn idle_caused(tally: Tally, diagnosis: Diagnosis) -> Size {
  tally.stations[diagnosis.bottleneck else return 0].idle_caused
}

// Returns the gridlocks that have ended, which are those that aren't among `circles`.
fn extend_gridlocks(
  edit current: Map<StationNumber, Gridlock>,
  take circles: List<List<StationNumber>>,
  from: Moment,
  to: Moment,
) -> List<Gridlock> {
  claim every _, gridlock in current {
    gridlock.to == to
      and (gridlock.from == from or any _, it in old current { it.from == gridlock.from })
  }

  claim carries_on((old current).values(), result, current.values(), old circles, from, to)

  var earlier = replace(edit current, Map())
  for done, stations in take circles {
    invariant every key, gridlock in current {
      (any at in 0..done {
        (old circles)[at] == gridlock.stations and gridlock.stations.first() == key
      })
        and (gridlock.from == from
          or ((old current).get(key) is some(it) and continues(gridlock, it)))
    }

    invariant if begin_apart(old circles) {
      every at in 0..done {
        (old circles)[at].first() is some(key)
          and current.get(key) is some(it)
          and it.stations == (old circles)[at]
      }
    }

    invariant if begin_apart(old circles) {
      every key, it in old current {
        earlier.has(key) or (current.get(key) is some(gridlock) and continues(gridlock, it))
      }
    }

    invariant every key, gridlock in earlier { (old current).get(key) == gridlock }

    first = stations[0]
    var since = from
    if earlier.get(first) is some(gridlock) and gridlock.stations == stations {
      since = gridlock.from
      earlier.swap_remove(first)
    }

    current[first] = Gridlock { from: since, to, stations }
  }

  earlier.values()
}

// Returns the finished shift. Spells carry on into the next, but its periods and gridlocks are its
// own. It starts where this one ends even if the schedule has changed.
fn Books.begin_next_shift(edit self, layout: Layout, schedule: Schedule) -> Tally {
  claim @tally.start == result.end

  @period = none
  @gridlocks = Map()
  change = @tally.end
  next = Tally(layout, change, schedule.shift_end(change))
  @areas = List.filled(next.areas.size, AreaTally(next))
  replace(edit @tally, next)
}
