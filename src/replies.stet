// The lines that planners read. README.md describes them.
import ./floor { Floor }
import ./layout { Layout }

pub fn live_view(layout: Layout, floor: Floor, now: Moment) -> Text {
  var out = "now {now}\n"
  if floor.bottleneck(now) is some(id) { out.add("bottleneck {layout.stations[id].name}\n") }

  for id, status in floor.statuses {
    condition = status.condition_at(now)
    out.add("station {layout.stations[id].name} {condition.name}")
    if condition.is_active() { out.add(" spell={seconds((now - status.spell_start).ms())}") }
    out.add("\n")
  }

  out
}

fn seconds(ms: Int) -> Text { "{ms / 1000}.{(ms % 1000).zero_pad(3)}" }
