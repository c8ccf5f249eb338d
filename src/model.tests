// A slow, plain version of the rules, written from README.md. It calls none of the real code.

pub type Mode = busy | broken | starved | blocked | unknown | maintenance

// One station at one moment. `spell` is how long it has been active.
pub data Machine {
  exits: List<Int> = [],
  mode: Mode = :unknown,
  named: Int? = none,
  spell: Int = 0,
}

pub fn is_active(machine: Machine) -> Bool { machine.mode is :busy | :broken }
pub fn is_idle(machine: Machine) -> Bool { machine.mode is :starved | :blocked }

fn ids(machines: [Machine]) -> List<Int> { List.filled_by(machines.size, id => id) }

fn waits_on(machines: [Machine], a: Int, b: Int) -> Bool {
  if machines[b].mode is :maintenance { return false }
  if machines[a].named is some(named) and machines[named].mode is not :maintenance and named != b {
    return false
  }

  (machines[a].mode is :blocked and machines[a].exits.has(b))
    or (machines[a].mode is :starved and machines[b].exits.has(a))
}

// The stations that one or more waits lead to from `start`, passing only through the given modes.
fn reach(machines: [Machine], start: Int, through: [Mode]) -> List<Int> {
  var found = List<Int>()
  for _ in machines {
    found = ids(machines).filter(b => {
      (found + [start]).any(a => through.has(machines[a].mode) and waits_on(machines, a, b))
    })
  }

  found
}

// Among an area's stations, this is its bottleneck.
pub fn longest_spell(machines: [Machine], among: [Int]) -> Int? {
  among.filter(id => is_active(machines[id])).sorted_by(id => (-machines[id].spell, id)).first()
}

pub fn bottleneck(machines: [Machine]) -> Int? { longest_spell(machines, ids(machines)) }

pub fn gridlocks(machines: [Machine]) -> List<List<Int>> {
  reaches = ids(machines).map(id => reach(machines, id, [:blocked]))
  var found = List<List<Int>>()
  for a in ids(machines) {
    if reaches[a].has(a) { found.push_unique(reaches[a].filter(b => reaches[b].has(a))) }
  }

  found
}

// What an idle station's time is charged to: "s" and a station's number, or a word.
fn cause(machines: [Machine], id: Int) -> Text {
  seen = reach(machines, id, [:starved, :blocked]) + [id]
  if gridlocks(machines).any(circle => circle.any(member => seen.has(member))) { return "gridlock" }
  if longest_spell(machines, seen) is some(culprit) { return "s{culprit}" }
  if seen.any(a => machines[a].mode is :unknown) { return "unknown" }
  if seen.any(a => ids(machines).all(b => not waits_on(machines, a, b))) { return "outside" }
  "circle"
}

// ## A run of the factory, a second at a time

// A report at a whole second. `:unknown` stands for a closed connection.
pub data Message { second: Int, station: Int, mode: Mode }

// Returns the machines as they are during each second of the run.
pub fn run(
  start: [Machine],
  messages: [Message],
  timeout: Int,
  seconds: Int,
) -> List<List<Machine>> {
  var machines = copy start, silence = List.filled(start.size, 0), frames = List<List<Machine>>()
  for second in 0..seconds {
    for message in messages.filter(message => message.second == second) {
      machines[message.station].mode = message.mode
      silence[message.station] = 0
      if not is_active(machines[message.station]) { machines[message.station].spell = 0 }
    }

    for id in ids(machines) {
      if silence[id] >= timeout { machines[id] = Machine { exits: machines[id].exits } }
    }

    frames.push(copy machines)
    for id in ids(machines) {
      silence[id] += 1
      if is_active(machines[id]) { machines[id].spell += 1 }
    }
  }

  frames
}

// The causes of all the idle stations.
pub fn causes(machines: [Machine]) -> List<Text> { causes_among(machines, ids(machines)) }

// The causes of the idle stations of an area, whose waits may lead anywhere.
pub fn causes_among(machines: [Machine], members: [Int]) -> List<Text> {
  members.filter(id => is_idle(machines[id])).map(id => cause(machines, id))
}
