// Turns events into each shift's totals, its succession of bottlenecks and its gridlocks.
import server/store
import ./floor { Event, Floor }
import ./layout { Layout, Name }
import ./schedule { Schedule }
import ./tally { StationNumber, Tally }
import ./waits { Diagnosis }

// A batch is saved as one change, so it stops once its gridlocks list this many stations.
const max_listed_per_batch = 500_000

// A stretch of one shift that had one bottleneck throughout, or had none. `idle_caused` is the
// milliseconds of idle time that were traced to it meanwhile.
pub data Period { from: Moment, to: Moment, bottleneck: Name?, idle_caused: Size = 0 }

// A stretch of one shift in which just these stations made up a gridlock. They aren't given by
// name, since a gridlock of thousands may change at every report.
pub data Gridlock { from: Moment, to: Moment, stations: List<StationNumber> }

// The running shift. The floor, the period and the gridlocks are as of `tally.counted_until`.
pub type Books {
  pub readonly floor: Floor,
  pub readonly tally: Tally,
  period: Period? = none,
  gridlocks: Map<StationNumber, Gridlock> = Map(),  // by their first stations
}
  // What's still going on began in this shift, and has been counted as far as the totals have.
  claim match @period {
    some(period) => @tally.start <= period.from < period.to and period.to == @tally.counted_until
    none => @tally.counted_until == @tally.start
  }

  claim every _, gridlock in @gridlocks {
    @tally.start <= gridlock.from < gridlock.to and gridlock.to == @tally.counted_until
  }

pub Books is store.Row

// What `Books.count` adds to the history. The periods and gridlocks include those that are still
// going on, which a later batch gives again with the same `from`.
pub data Batch {
  events_used: Size = 0,
  periods: List<Period> = [],
  gridlocks: List<Gridlock> = [],
  finished_shift: Tally? = none,
}

// Opens the books at the start of the shift that includes `now`.
pub fn Books.new(layout: Layout, schedule: Schedule, now: Moment) -> Books {
  Books {
    floor: Floor(layout.stations.size),
    tally: Tally(layout, schedule.shift_start(now), schedule.shift_end(now)),
  }
}

// Ends every station's contact, and takes up a layout that may be a different one.
pub fn Books.restart(edit self, layout: Layout) {
  @floor = Floor(layout.stations.size)
  @tally.change_layout(layout)
}

// Counts toward `until`, which no later event may precede. It stops early at the end of a shift or
// if the batch is full, and then has to be called again with the events that it didn't use.
pub fn Books.count(
  edit self,
  layout: Layout,
  schedule: Schedule,
  events: [Event],
  until: Moment,
) -> Batch {
  // A shift is only finished at its end, and the next starts there.
  claim @counted_in(result).start == old @tally.start and @counted_in(result).end == old @tally.end
  claim @counted_in(result).counted_until == @tally.counted_until
  claim if result.finished_shift is some(shift) {
    shift.counted_until == shift.end and @tally.start == shift.end
  }

  claim old @tally.counted_until <= @tally.counted_until < @tally.end

  // **The periods follow each other with no gap or overlap,** from the shift's start, or from the
  // last one that an earlier batch gave, to as far as has been counted.
  claim is_succession(result.periods, (old self).open_since(), @tally.counted_until)
  claim result.finished_shift is not none or @period == result.periods.last()

  var batch = Batch {}, listed = 0
  while listed < max_listed_per_batch {
    invariant batch.finished_shift is none
    invariant @tally.start == old @tally.start and @tally.end == old @tally.end
    invariant @tally.counted_until >= old @tally.counted_until
    invariant is_succession(batch.periods, (old self).open_since(), @open_since())

    next = events.get(batch.events_used)

    // A renewal changes nothing before its time, so it can be applied early, which saves a step.
    if next is some(event) and (event.at <= @tally.counted_until or @floor.is_renewed_by(event)) {
      @floor.apply(event)
      batch.events_used += 1
      continue
    }

    limit = min(next?.at else until, @tally.end)
    if limit <= @tally.counted_until { break }
    ended = @step(layout, limit)
    listed += ended.gridlocks.sum(gridlock => gridlock.stations.size)
    if ended.period is some(period) { batch.periods.push(period) }
    batch.gridlocks.append(ended.gridlocks)
  }

  if @period is some(period) { batch.periods.push(period) }
  batch.gridlocks.append(@gridlocks.values())
  if @tally.is_finished() { batch.finished_shift = @begin_next_shift(layout, schedule) }
  batch
}

// The shift that the latest batch was counted in.
pub spec fn Books.counted_in(self, batch: Batch) -> Tally { batch.finished_shift else @tally }

// Where the periods that have ended reach to.
pub spec fn Books.open_since(self) -> Moment { @period?.from else @tally.start }

pub spec fn is_succession(periods: [Period], from: Moment, to: Moment) -> Bool {
  (periods.last()?.to else from) == to and every at, period in periods {
    from <= period.from < period.to <= to
      and period.from == if at == 0 { from } else { periods[at - 1].to }
  }
}

data Ended { period: Period?, gridlocks: List<Gridlock> }

// Counts up to `limit`, or to the next loss of contact if that's sooner.
fn Books.step(edit self, layout: Layout, limit: Moment) -> Ended {
  require @tally.counted_until < limit <= @tally.end
  claim old @tally.counted_until < @tally.counted_until <= limit

  // **No part of the time after a report expires is counted as anything but unknown.**
  claim every id, status in @floor.statuses {
    if status.expires < @tally.counted_until {
      @tally.stations[id].unknown - (old @tally).stations[id].unknown
        == @tally.counted_until.ms() - (old @tally).counted_until.ms()
    }
  }

  // **The succession only ever names a station that is reporting busy or broken.**
  claim @period is some(period)
    and period.to == @tally.counted_until
    and period.bottleneck
      == @floor.bottleneck(old @tally.counted_until).map(id => layout.stations[id].name)

  claim @tally.start == old @tally.start and @tally.end == old @tally.end
  claim match result.period {
    some(ended) => ended == old @period and @open_since() == ended.to
    none => @open_since() == (old self).open_since()
  }

  from = @tally.counted_until
  to = @floor.steady_until(from, limit)
  diagnosis = waits.diagnose(layout, @floor, from)
  caused_before = idle_caused(@tally, diagnosis)
  @tally.count(diagnosis, to)

  latest = Period {
    from,
    to,
    bottleneck: diagnosis.bottleneck.map(id => layout.stations[id].name),
    idle_caused: idle_caused(@tally, diagnosis) - caused_before,
  }

  circles = diagnosis.gridlocks.map(ids => ids.map(id => @tally.stations[id].number))
  Ended {
    period: extend_period(edit @period, latest),
    gridlocks: extend_gridlocks(edit @gridlocks, circles, from, to),
  }
}

// The idle time that the bottleneck has caused so far in this shift.
fn idle_caused(tally: Tally, diagnosis: Diagnosis) -> Size {
  tally.stations[diagnosis.bottleneck else return 0].idle_caused
}

// Returns the period that `latest` ends, if it has a different bottleneck.
fn extend_period(edit current: Period?, take latest: Period) -> Period? {
  if edit current is some(period) and period.bottleneck == latest.bottleneck {
    period.to = latest.to
    period.idle_caused += latest.idle_caused
    return none
  }

  replace(edit current, latest)
}

// Returns the gridlocks that have ended, which are those that aren't among `circles`.
fn extend_gridlocks(
  edit current: Map<StationNumber, Gridlock>,
  take circles: List<List<StationNumber>>,
  from: Moment,
  to: Moment,
) -> List<Gridlock> {
  claim every _, gridlock in current {
    gridlock.to == to
      and (gridlock.from == from or any _, it in old current { it.from == gridlock.from })
  }

  var earlier = replace(edit current, Map())
  for stations in take circles {
    invariant every key, gridlock in earlier { (old current).get(key) == gridlock }
    invariant every _, gridlock in current {
      gridlock.to == to
        and (gridlock.from == from or any _, it in old current { it.from == gridlock.from })
    }

    first = stations[0]
    var since = from
    if earlier.get(first) is some(gridlock) and gridlock.stations == stations {
      since = gridlock.from
      earlier.swap_remove(first)
    }

    current[first] = Gridlock { from: since, to, stations }
  }

  earlier.values()
}

// Returns the finished shift. Spells carry on into the next, but its periods and gridlocks are its
// own. It starts where this one ends even if the schedule has changed.
fn Books.begin_next_shift(edit self, layout: Layout, schedule: Schedule) -> Tally {
  claim @tally.start == result.end

  @period = none
  @gridlocks = Map()
  change = @tally.end
  replace(edit @tally, Tally(layout, change, schedule.shift_end(change)))
}
