// Reads the factory file, which README.md describes.
import json { Json }
import settings
import time
import tzdata
import ./layout { Entry, Layout }
import ./schedule { Schedule }

type TimeoutSeconds = Int where 1 <= it <= 86_400

data FactoryFile is Json {
  time_zone: Text,
  shift_changes: List<time.TimeOfDay>,
  contact_timeout_seconds: TimeoutSeconds = 30,
  stations: List<Entry>,
}

pub data Factory { layout: Layout, schedule: Schedule, contact_timeout: Duration }

pub fn load(path: Path) -> Factory {
  file = settings.json_file<FactoryFile>(path)
  layout = Layout(file.stations) catch e { fail invalid("{e}") }
  zone = tzdata.load(file.time_zone) else fail invalid("there's no time zone {file.time_zone}")
  if file.shift_changes.is_empty() { fail invalid("shift_changes is empty") }

  Factory {
    layout,
    schedule: Schedule { zone, changes: file.shift_changes },
    contact_timeout: Duration.from_seconds(file.contact_timeout_seconds),
  }
}

fn invalid(reason: LogLine) -> settings.Invalid { settings.invalid("--factory", reason) }
