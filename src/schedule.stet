// When the shifts change.
import time
import tzdata
import zone { LocalTime, Zone }

// Shifts change at the same local times every day, so a shift is longer or shorter than usual on
// the night that the clocks change.
pub data Schedule { zone: Zone, changes: List<time.TimeOfDay> } where changes.size > 0

// A Schedule as it's stored, with its zone by name.
pub data SavedSchedule { time_zone: Text, changes: List<time.TimeOfDay> }

pub fn Schedule.to_saved(self) -> SavedSchedule {
  SavedSchedule { time_zone: @zone_name(), changes: @changes }
}

pub fn SavedSchedule.load(self) -> Schedule {
  Schedule { zone: load_saved_zone(@time_zone), changes: @changes }
}

// A time zone is always saved as this name, which `load_saved_zone` takes.
pub fn Schedule.zone_name(self) -> Text {
  @zone.name() else panic("a factory's time zone has a name")
}

pub fn load_saved_zone(name: Str) -> Zone {
  tzdata.load(name) else panic("a time zone keeps its name")
}

// Returns when the shift that includes this moment began.
pub fn Schedule.shift_start(self, moment: Moment) -> Moment {
  claim result <= moment

  @changes_near(moment).filter(change => change <= moment).max()
    else panic("there's a change every day")
}

// Returns when the shift that includes this moment ends.
pub fn Schedule.shift_end(self, moment: Moment) -> Moment {
  claim result > moment

  @changes_near(moment).filter(change => change > moment).min()
    else panic("there's a change every day")
}

// This looks two days each way, since a zone can skip a whole day.
fn Schedule.changes_near(self, moment: Moment) -> List<Moment> {
  today = @zone.to_local(moment).date
  var found = List<Moment>()
  for offset in -2..=2 {
    date = today.plus_days(offset) else panic("the clock is between the years 1970 and 9998")
    for change in @changes {
      found.push(match @zone.to_moment(LocalTime { date, time: change }) {
        :unique(only) => only
        :ambiguous(first, _) => first
        :skipped(_, later) => later
      })
    }
  }

  found
}
