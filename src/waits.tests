import random
import ./floor { Event, Report }
import ./layout { Entry }
import ./model { Machine, Mode }

const now = Moment.from_seconds(1_000)

fn diagnosis_of(machines: [Machine]) -> Diagnosis {
  entries = List.filled_by(machines.size, id => {
    Entry { name: "s{id}", exits: machines[id].exits.map(exit => "s{exit}") }
  })

  var floor = Floor(machines.size)
  for station, machine in machines {
    condition = Condition.from_name(machine.mode.name) else panic("the modes are the conditions")
    report = Report { condition, waits_on: machine.named.map(id => Size(id)) }
    floor.apply(Event { at: now - 1s * machine.spell, station, report, expires: now + 1s })
  }

  diagnose(Layout(entries), floor, now)
}

// The idle stations' causes, in the model's words.
fn causes(diagnosis: Diagnosis) -> List<Text> {
  diagnosis.activities.filter_map(activity => activity.cause()).map(cause => match cause {
    :station(id) => "s{id}"
    :gridlock => "gridlock"
    :unknown => "unknown"
    :outside => "outside"
    :circle => "circle"
  })
}

fn machine(mode: Mode, exits: List<Int>, spell: Int = 0, named: Int? = none) -> Machine {
  Machine { mode, exits, spell, named }
}

test "waits lead downstream from blocked stations and upstream from starved ones" {
  line = diagnosis_of([
    machine(:blocked, [1]),
    machine(:blocked, [2]),
    machine(:broken, [3], spell: 5),
    machine(:starved, [4]),
    machine(:busy, [5], spell: 9),
    machine(:starved, []),
  ])
  expect line.bottleneck == 4
  expect causes(line) == ["s2", "s2", "s2", "s4"]
}

test "a wait on several stations goes to the longest spell, unless the station names another" {
  exits = [machine(:busy, [], spell: 3), machine(:busy, [], spell: 8)]
  expect causes(diagnosis_of([machine(:blocked, [1, 2]), exits[0], exits[1]])) == ["s2"]
  expect causes(diagnosis_of([machine(:blocked, [1, 2], named: 1), exits[0], exits[1]])) == ["s1"]
}

test "a gridlock has the stations of the circle, and not those that queue behind it" {
  jam = diagnosis_of([
    machine(:blocked, [1]),
    machine(:blocked, [2]),
    machine(:blocked, [3]),
    machine(:blocked, [1, 4]),
    machine(:starved, []),
  ])
  expect jam.gridlocks == [[1, 2, 3]] and jam.bottleneck is none
  expect causes(jam).all(cause => cause == "gridlock")
}

test "an empty loop isn't a gridlock, and nor is a box that's being handed over" {
  pair = diagnosis_of([machine(each(:starved, :blocked), [1]), machine(:starved, [0])])
  expect pair.gridlocks.is_empty() and causes(pair) == ["circle", "circle"]
}

test "waits can end at the factory's edge, or at a station that's out of contact" {
  expect causes(diagnosis_of([machine(:starved, [1]), machine(:starved, [])]))
    == ["outside", "outside"]
  expect causes(diagnosis_of([machine(:blocked, [1]), machine(:unknown, [0])])) == ["unknown"]
}

test "a station in maintenance is passed over, even by a wait that names it" {
  named: Int? = each(none, 1)
  line = diagnosis_of([
    machine(:blocked, [1, 2], named: named),
    machine(:maintenance, [3]),
    machine(:busy, [3]),
    machine(:starved, [], named: named),
  ])
  expect line.bottleneck == 2 and causes(line) == ["s2", "s2"]
}

test "waits don't go through a station in maintenance, so with no other they end outside" {
  named: Int? = each(none, 2)
  line = diagnosis_of([
    machine(:blocked, [1]),
    machine(:blocked, [2], named: named),
    machine(:maintenance, [3, 4]),
    machine(:starved, [], named: named),
    machine(:busy, [2]),
  ])
  expect causes(line) == ["outside", "outside", "outside"]
}

test "a circle whose way out is in maintenance is a gridlock, but maintenance on it breaks it" {
  named: Int? = each(none, 2)
  jam = diagnosis_of([
    machine(:blocked, [1, 2], named: named),
    machine(:blocked, [0]),
    machine(:maintenance, []),
  ])
  expect jam.gridlocks == [[0, 1]]

  ring = diagnosis_of([machine(:blocked, [1]), machine(:blocked, [2]), machine(:maintenance, [0])])
  expect ring.gridlocks.is_empty()
}

fn expect_agreement(machines: [Machine]) {
  diagnosis = diagnosis_of(machines)
  expect diagnosis.bottleneck == model.bottleneck(machines)
  expect diagnosis.gridlocks.map(ids => ids.map(id => Int(id))) == model.gridlocks(machines)
  expect causes(diagnosis) == model.causes(machines)
}

// The stations other than `id` whose bits are set.
fn exits_from_bits(id: Int, bits: Int, count: Size) -> List<Int> {
  List.filled_by(count, other => other).filter(other => other != id and (bits >> other) % 2 == 1)
}

test "every factory of three stations agrees with the model" {
  for bits in 0..64 {
    for modes in 0..216 {
      expect_agreement(List.filled_by(3, id => {
        exits = [(id + 1) % 3, (id + 2) % 3].filter(
          exit => (bits >> (2 * id + (exit + 2 - id) % 3)) % 2 == 1
        )
        machine(Mode.all[modes / 6.pow(id) % 6], exits, spell: id % 2)
      }))
    }
  }
}

test "larger factories agree with the model" (seed: u32) {
  var rng = random.new(u64(seed))
  count = 4 + rng.below(5)
  modes: [Mode] = [
    :blocked,
    :blocked,
    :blocked,
    :blocked,
    :starved,
    :starved,
    :busy,
    :broken,
    :unknown,
    :maintenance,
  ]
  var machines = List<Machine>()
  for id in 0..count {
    exits = exits_from_bits(id, rng.below(256) & rng.below(256), count)
    machines.push(machine(modes[rng.below(modes.size)], exits, spell: rng.below(3)))
  }

  for id in 0..count {
    feeders = List.filled_by(count, other => other).filter(other => machines[other].exits.has(id))
    neighbors = if machines[id].mode is :starved { feeders } else { machines[id].exits }
    if model.is_idle(machines[id]) and rng.below(3) == 0 {
      machines[id].named = rng.choice(neighbors)
    }
  }

  expect_agreement(machines)
}
