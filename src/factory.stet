// Reads the factory file, which README.md describes.
import json { Json }
import settings
import ./layout { Entry, Layout }

type TimeoutSeconds = Int where 1 <= it <= 86_400

data FactoryFile is Json { stations: List<Entry>, contact_timeout_seconds: TimeoutSeconds = 30 }

pub data Factory { layout: Layout, contact_timeout: Duration }

pub fn load(path: Path) -> Factory {
  file = settings.json_file<FactoryFile>(path)
  layout = Layout(file.stations) catch e { fail settings.invalid("--factory", "{e}") }
  Factory { layout, contact_timeout: Duration.from_seconds(file.contact_timeout_seconds) }
}
