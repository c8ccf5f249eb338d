// Reads the factory file, which README.md describes.
import json { Json }
import settings
import ./layout { Entry, Layout }

data FactoryFile is Json { stations: List<Entry> }

pub data Factory { layout: Layout }

pub fn load(path: Path) -> Factory {
  file = settings.json_file<FactoryFile>(path)
  layout = Layout(file.stations) catch e { fail settings.invalid("--factory", "{e}") }
  Factory { layout }
}
