// The factory's stations, their areas, and which of them pass boxes to which.
import json { Json }
import server/store

// These are generous sizes for one server. A large factory has a couple of thousand stations.
pub const max_stations = 5_000
pub const max_exits = 50_000
pub const max_areas = 100

pub type Name = Text
  where is_name(it), "must be 1 to 64 letters, digits, dots, dashes or underscores"

// A station's position in the layout.
pub type StationId = Size

// An area's position among the layout's areas.
pub type AreaId = Size

// A station as the factory file gives it. Its exits are the stations that it passes boxes to.
pub data Entry is Json { name: Name, exits: List<Name> = [], area: Name? = none }

// A station's feeders are the stations that have it as an exit.
pub data Station {
  name: Name,
  exits: List<StationId> = [],
  feeders: List<StationId> = [],
  area: AreaId? = none,
}

pub type Layout {
  pub readonly stations: List<Station>,
  ids: Map<Text, StationId>,
  pub readonly areas: List<Name> = [],  // in the order that the file first mentions them
}
  claim every station in @stations {
    if station.area is some(area) { area < @areas.size }
  }

pub Layout is store.Row

pub type LayoutError =
  | no_stations
  | too_large
  | too_many_areas
  | repeated_station(Name)
  | missing_exit(station: Name, exit: Name)
  | repeated_exit(station: Name, exit: Name)
  | own_exit(Name)

pub LayoutError is Shown {
  fn text(self) -> LogLine {
    match self {
      :no_stations => "the factory has no stations"
      :too_large => "a factory may have {max_stations} stations and {max_exits} exits at most"
      :too_many_areas => "a factory may have {max_areas} areas at most"
      :repeated_station(name) => "the station {name} is listed twice"
      :missing_exit(station, exit) => "{station} has the exit {exit}, which isn't a station"
      :repeated_exit(station, exit) => "{station} has the exit {exit} twice"
      :own_exit(name) => "{name} has itself as an exit"
    }
  }
}

pub fn Layout.new(entries: [Entry]) -> Layout {
  // The layout has the file's stations and exits, and a station's feeders are just those that have
  // it as an exit. Waits are followed along these.
  claim if succeeds {
    result.stations.size == entries.size
      and feeders_match_exits(result.stations)
      and every id, entry in entries {
        result.find(entry.name) == id
          and result.stations[id].name == entry.name
          and are_named(result.stations[id].exits, entry.exits, entries)
      }
  }

  // Each station is in the area that the file gives it, or in none.
  claim if succeeds {
    every id, entry in entries {
      match result.stations[id].area {
        some(area) => area < result.areas.size and result.areas[area] == entry.area
        none => entry.area is none
      }
    }
  }

  if entries.is_empty() { fail LayoutError.no_stations }
  if entries.size > max_stations or entries.sum(entry => entry.exits.size) > max_exits {
    fail LayoutError.too_large
  }

  var ids = Map<Text, StationId>()
  for id, entry in entries {
    invariant every earlier in 0..id { ids.get(entries[earlier].name) == earlier }
    invariant every name, it in ids { it < id and entries[it].name == name }

    if ids.has(entry.name) { fail LayoutError.repeated_station(entry.name) }
    ids[entry.name] = id
  }

  areas = areas_of(entries)
  var stations = entries.map(entry => {
    Station { name: entry.name, area: areas.find_where(name => name == entry.area) }
  })

  for id, entry in entries {
    invariant stations.size == entries.size and feeders_match_exits(stations)
    invariant every at, it in stations {
      it.name == entries[at].name
        and are_named(it.exits, if at < id { entries[at].exits } else { [] }, entries)
    }

    for done, name in entry.exits {
      invariant stations.size == entries.size and feeders_match_exits(stations)
      invariant are_named(stations[id].exits, entry.exits[..done], entries)
      invariant every at, it in stations {
        it.name == entries[at].name
          and (at == id
            or are_named(it.exits, if at < id { entries[at].exits } else { [] }, entries))
      }

      exit = ids.get(name) else fail LayoutError.missing_exit(entry.name, name)
      if exit == id { fail LayoutError.own_exit(name) }
      if stations[id].exits.has(exit) { fail LayoutError.repeated_exit(entry.name, name) }
      stations[id].exits.push(exit)
      stations[exit].feeders.push(id)
    }
  }

  Layout { stations, ids, areas }
}

fn areas_of(entries: [Entry]) -> List<Name> {
  claim if succeeds {
    every entry in entries {
      if entry.area is some(name) { result.has(name) }
    }
  }

  var areas = List<Name>()
  for entry in entries {
    areas.push_unique(entry.area else continue)
    if areas.size > max_areas { fail LayoutError.too_many_areas }
  }

  areas
}

spec fn feeders_match_exits(stations: [Station]) -> Bool {
  every a, feeder in stations {
    every b, exit in stations { feeder.exits.has(b) == exit.feeders.has(a) }
  }
}

spec fn are_named(ids: [StationId], names: [Name], entries: [Entry]) -> Bool {
  ids.size == names.size and every at, id in ids { entries.get(id)?.name == names[at] }
}

pub fn Layout.find(self, name: Str) -> StationId? { @ids.get(name) }
pub fn Layout.find_area(self, name: Str) -> AreaId? { @areas.find_where(it => it == name) }

fn is_name(text: Str) -> Bool {
  1 <= text.size <= 64
    and text.bytes.all(c => c is 'a'..='z' | 'A'..='Z' | '0'..='9' | '.' | '-' | '_')
}
