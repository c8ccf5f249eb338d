// Why the searches in paths.stet are right.
part of paths

// ## Paths

proof fn has_steps(links: [Link], from: Int, to: Int, steps: Steps) {
  claim if leads_in(links, from, to, steps.count) { leads_to(links, from, to) }
}

pub proof fn leads_to_itself(links: [Link], node: Int) { claim leads_to(links, node, node) }

proof fn link_then_path(links: [Link], from: Int, via: Int, to: Int) {
  require links.has((from, via)), leads_to(links, via, to)
  claim leads_to(links, from, to)

  prove every steps: Steps {
    if leads_in(links, via, to, steps.count) { leads_to(links, from, to) }
  } by {
    has_steps(links, from, to, Steps { count: max(steps.count, 0) + 1 })
  }
}

proof fn steps_then_path(links: [Link], from: Int, via: Int, to: Int, steps: Int) {
  require leads_in(links, from, via, steps), leads_to(links, via, to)
  claim leads_to(links, from, to)

  if steps > 0 {
    prove every link in links {
      if link.0 == from and leads_in(links, link.1, via, steps - 1) { leads_to(links, from, to) }
    } by {
      steps_then_path(links, link.1, via, to, steps - 1)
      link_then_path(links, from, link.1, to)
    }
  }
}

proof fn path_then_path(links: [Link], from: Int, via: Int, to: Int) {
  require leads_to(links, from, via), leads_to(links, via, to)
  claim leads_to(links, from, to)

  prove every steps: Steps {
    if leads_in(links, from, via, steps.count) { leads_to(links, from, to) }
  } by {
    steps_then_path(links, from, via, to, steps.count)
  }
}

proof fn path_then_link(links: [Link], from: Int, via: Int, to: Int) {
  require leads_to(links, from, via), links.has((via, to))
  claim leads_to(links, from, to)

  link_then_path(links, via, to, to)
  path_then_path(links, from, via, to)
}

proof fn fewer_links_in(
  links: [Link],
  kept: [Link],
  is_chosen: [Bool],
  from: Int,
  to: Int,
  steps: Int,
) {
  require every link in links {
    0 <= link.0 < is_chosen.size and (kept.has(link) or not is_chosen[link.0])
  }

  require every link in kept { links.has(link) }
  claim if leads_in(kept, from, to, steps) { leads_to(links, from, to) }
  claim if leads_in(links, from, to, steps) { leads_to_or_out(kept, is_chosen, from, to) }

  if steps > 0 {
    prove every link in kept {
      if link.0 == from and leads_in(kept, link.1, to, steps - 1) { leads_to(links, from, to) }
    } by {
      fewer_links_in(links, kept, is_chosen, link.1, to, steps - 1)
      link_then_path(links, from, link.1, to)
    }

    prove every link in links {
      if link.0 == from and is_chosen[from] and leads_in(links, link.1, to, steps - 1) {
        leads_to_or_out(kept, is_chosen, from, to)
      }
    } by {
      fewer_links_in(links, kept, is_chosen, link.1, to, steps - 1)
    }
  }
}

// Each node has a number, and no link leads to a lower one. That's how to show that there's no
// path.
spec fn never_falls(links: [Link], numbers: [Int]) -> Bool {
  every link in links {
    0 <= link.0 < numbers.size and 0 <= link.1 < numbers.size and numbers[link.0] <= numbers[link.1]
  }
}

proof fn no_steps_fall(links: [Link], numbers: [Int], from: Int, to: Int, steps: Int) {
  require never_falls(links, numbers), leads_in(links, from, to, steps)
  require 0 <= from < numbers.size, 0 <= to < numbers.size
  claim numbers[from] <= numbers[to]

  if steps > 0 {
    prove every link in links {
      if link.0 == from and leads_in(links, link.1, to, steps - 1) { numbers[from] <= numbers[to] }
    } by {
      no_steps_fall(links, numbers, link.1, to, steps - 1)
    }
  }
}

proof fn no_path_falls(links: [Link], numbers: [Int], from: Int, to: Int) {
  require never_falls(links, numbers), 0 <= from < numbers.size, 0 <= to < numbers.size
  claim if leads_to(links, from, to) { numbers[from] <= numbers[to] }

  prove every steps: Steps {
    if leads_in(links, from, to, steps.count) { numbers[from] <= numbers[to] }
  } by {
    no_steps_fall(links, numbers, from, to, steps.count)
  }
}

spec fn has_links(network: Graph, links: [Link]) -> Bool {
  opaque
  (every link in links {
    0 <= link.0 < network.node_count
      and 0 <= link.1 < network.node_count
      and any to in network.successors(link.0) { to == link.1 }
  })
    and every from in 0..network.node_count {
      every to in network.successors(from) { links.has((from, Int(to))) }
    }
}

// ## The search for goals

spec fn has_reversed_links(sources: Graph, links: [Link]) -> Bool {
  opaque
  (every link in links {
    0 <= link.0 < sources.node_count
      and 0 <= link.1 < sources.node_count
      and any from in sources.successors(link.1) { from == link.0 }
  })
    and every to in 0..sources.node_count {
      every from in sources.successors(to) { links.has((Int(from), to)) }
    }
}

// Each node leads to the goal that it has been given, if any, and none has one after `latest`.
spec fn lead_to_goals(firsts: [Int], links: [Link], goals: [Size], latest: Int) -> Bool {
  every node, first in firsts {
    first == goals.size
      or (0 <= first <= latest and first < goals.size and leads_to(links, node, goals[first]))
  }
}

// ## The search for components

spec fn Search.is_sound(self, links: [Link]) -> Bool {
  @is_in_order() and @has_only_real_paths(links) and @misses_no_link(links)
}

// The marks agree with the open list, and the runs and the pending links follow its order.
spec fn Search.is_in_order(self) -> Bool {
  (every place, node in @open {
    node < @marks.size and @marks[node] is :open(it) and it == place
  })
    and (every node, mark in @marks {
      match mark {
        :unseen => true
        :open(place) => place < @open.size and @open[place] == node
        :closed(label) => label >= @last_label
      }
    })
    and (@open.is_empty() or (@run_starts.size > 0 and @run_starts[0] == 0))
    and (every j, start in @run_starts {
      start < @open.size and every i in 0..j { @run_starts[i] < start }
    })
    and every j, link in @pending {
      link.place < @open.size
        and link.to < @marks.size
        and every i in 0..j { @pending[i].place <= link.place }
    }
}

spec fn Search.has_only_real_paths(self, links: [Link]) -> Bool {
  require @is_in_order()

  (every link in @pending { links.has((@open[link.place], link.to)) })
    and (every i, a in @open {
      every j, b in @open { @is_in_earlier_run(j, i) or leads_to(links, a, b) }
    })
    and every a, one in @marks {
      every b, other in @marks {
        if one is :closed(_) and one == other { leads_to(links, a, b) }
      }
    }
}

spec fn Search.misses_no_link(self, links: [Link]) -> Bool {
  every link in links {
    0 <= link.0 < @marks.size and 0 <= link.1 < @marks.size and match @marks[link.0] {
      :unseen => true
      :closed(label) => @marks[link.1] is :closed(other) and label <= other
      :open(place) => (any it in @pending { it.place == place and it.to == link.1 })
        or @marks[link.1] is :closed(_)
        or (@marks[link.1] is :open(other) and not @is_in_earlier_run(other, place))
    }
  }
}

spec fn Search.is_in_earlier_run(self, place: Int, than: Int) -> Bool {
  any start in @run_starts { place < start <= than }
}

spec fn Search.has_seen_all_of(self, earlier: Search) -> Bool {
  @marks.size == earlier.marks.size and every node, mark in @marks {
    if mark is :unseen { earlier.marks[node] is :unseen }
  }
}

proof fn labels_show_circles(network: Graph, links: [Link], labels: [Int], a: Int, b: Int) {
  require has_links(network, links), labels.size == network.node_count, never_falls(links, labels)
  require every x in 0..labels.size {
    every y in 0..labels.size {
      if labels[x] == labels[y] { leads_to(links, x, y) }
    }
  }

  require 0 <= a < labels.size, 0 <= b < labels.size
  claim share_circle(links, a, b)
    == (labels[a] == labels[b] and any to in network.successors(a) { labels[to] == labels[a] })

  no_path_falls(links, labels, b, a)
}

// The groups have the wanted nodes below `count`, in order, and there's one group for each label.
spec fn is_grouping(groups: [List<Size>], labels: [Int], is_wanted: [Bool], count: Int) -> Bool {
  require count <= labels.size and count <= is_wanted.size

  (every group in groups {
    group.size > 0 and every j, node in group {
      node < count and is_wanted[node] and every i in 0..j { group[i] < node }
    }
  })
    and (every g, one in groups {
      every h, other in groups {
        every a in one {
          every b in other { (labels[a] == labels[b]) == (g == h) }
        }
      }
    })
    and every node in 0..count {
      if is_wanted[node] {
        any group in groups { group.has(node) }
      }
    }
}
