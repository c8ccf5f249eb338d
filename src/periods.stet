// A succession of bottlenecks, which the factory and each of its areas have in every shift.
import ./layout { Name }

// A stretch of one shift that had one bottleneck throughout, or had none. `idle_caused` is the
// milliseconds of idle time that were traced to it meanwhile.
pub data Period { from: Moment, to: Moment, bottleneck: Name?, idle_caused: Size = 0 }

// Returns the period that `latest` ends, if it has a different bottleneck.
pub fn extend_period(edit current: Period?, take latest: Period) -> Period? {
  if edit current is some(period) and period.bottleneck == latest.bottleneck {
    period.to = latest.to
    period.idle_caused += latest.idle_caused
    return none
  }

  replace(edit current, latest)
}

// Whether the periods follow each other from `from` to `to`, with no gap or overlap.
pub spec fn is_succession(periods: [Period], from: Moment, to: Moment) -> Bool {
  (periods.last()?.to else from) == to and every at, period in periods {
    from <= period.from < period.to <= to
      and period.from == if at == 0 { from } else { periods[at - 1].to }
  }
}
