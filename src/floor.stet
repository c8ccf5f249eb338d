// What the stations are doing, by their latest reports.
import ./layout { StationId }

pub type Condition = busy | broken | starved | blocked | unknown

// A starved station may name the feeder that it's waiting for, and a blocked one the exit.
pub data Report { condition: Condition, waits_on: StationId? = none }

pub data Event { at: Moment, station: StationId, report: Report }
