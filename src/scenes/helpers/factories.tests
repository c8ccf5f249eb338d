// The factory files that the scenes run on.
import json { Json }

// Unlike the server's own types, these can hold what it should refuse. A none is left out of the
// file, and an area of `some(none)` is written as null.
pub data Station { name: Text, exits: List<Text>? = none, area: Text?? = none }

pub data FactoryFile is Json {
  time_zone: Text = "Asia/Taipei",
  shift_changes: List<Text> = ["06:00", "14:00", "22:00"],
  contact_timeout_seconds: Int? = none,
  stations: List<Station>,
}

pub fn FactoryFile.text(self) -> Text { json.encode(self) }

// This is examples/factory.json, with a longer contact timeout. A robot takes boxes from the
// stocker to the etcher, and from there to the washer.
pub const example_factory: FactoryFile = FactoryFile {
  contact_timeout_seconds: 600,
  stations: [
    Station { name: "stocker", exits: ["robot"] },
    Station { name: "robot", exits: ["etch", "wash"], area: "transport" },
    Station { name: "etch", exits: ["robot"], area: "wet" },
    Station { name: "wash", area: "wet" },
  ],
}

// The example with no areas, and the default contact timeout of 30 s.
pub const plain_factory: FactoryFile = FactoryFile {
  stations: example_factory.stations.map(station => Station { ..station, area: none }),
}

// The example with a furnace that stands alone, in an area of its own.
pub const furnace_factory: FactoryFile = FactoryFile {
  ..example_factory,
  stations: example_factory.stations + [Station { name: "furnace", area: "diffusion" }],
}

// The etcher has a spare beside it, and both pass their boxes straight to the washer.
pub const spare_factory: FactoryFile = FactoryFile {
  ..example_factory,
  stations: [
    Station { name: "stocker", exits: ["robot"] },
    Station { name: "robot", exits: ["etch", "spare"], area: "transport" },
    Station { name: "etch", exits: ["wash"], area: "wet" },
    Station { name: "spare", exits: ["wash"], area: "wet" },
    Station { name: "wash", area: "wet" },
  ],
}
