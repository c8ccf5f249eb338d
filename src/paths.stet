// Searches along the links between numbered nodes. lib/graph has such searches too, but they claim
// nothing about their answers.
part proofs/paths

import graph { Graph }

// A link leads from its first node to its second.
pub type Link = (Int, Int)

// Whether some number of links, which may be none, lead from one node to another.
pub spec fn leads_to(links: [Link], from: Int, to: Int) -> Bool {
  opaque
  any steps: Steps { leads_in(links, from, to, steps.count) }
}

spec data Steps { count: Int }

spec fn leads_in(links: [Link], from: Int, to: Int, steps: Int) -> Bool {
  if steps <= 0 { return from == to }
  any link in links { link.0 == from and leads_in(links, link.1, to, steps - 1) }
}

// Whether one or more links lead from `a` back to itself, by way of `b`.
pub spec fn share_circle(links: [Link], a: Int, b: Int) -> Bool {
  leads_to(links, b, a) and any link in links { link.0 == a and leads_to(links, link.1, b) }
}

// Whether `groups` lists just the nodes that are on circles, each once and in order, with two in
// the same group exactly if they share a circle.
pub spec fn are_the_circles(groups: [List<Size>], count: Int, links: [Link]) -> Bool {
  (every group in groups {
    group.size > 0 and every j in 0..group.size {
      group[j] < count and every i in 0..j { group[i] < group[j] }
    }
  })
    and (every g, one in groups {
      every h, other in groups {
        every a in one {
          every b in other { share_circle(links, a, b) == (g == h) }
        }
      }
    })
    and every node in 0..count {
      if share_circle(links, node, node) {
        any group in groups { group.has(node) }
      }
    }
}

pub spec fn links_from(links: [Link], is_chosen: [Bool]) -> [Link] {
  links.filter(link => is_chosen.get(link.0) == true)
}

// The links from some of the nodes make no new path, and follow each old one as far as the first
// node that's left out.
pub proof fn fewer_links(links: [Link], is_chosen: [Bool], from: Int, to: Int) {
  require every link in links { 0 <= link.0 < is_chosen.size }

  spec kept = links_from(links, is_chosen)

  claim if leads_to(kept, from, to) { leads_to(links, from, to) }
  claim if leads_to(links, from, to) { leads_to_or_out(kept, is_chosen, from, to) }

  prove every steps: Steps {
    (if leads_in(kept, from, to, steps.count) { leads_to(links, from, to) })
      and (if leads_in(links, from, to, steps.count) { leads_to_or_out(kept, is_chosen, from, to) })
  } by {
    fewer_links_in(links, kept, is_chosen, from, to, steps.count)
  }
}

spec fn leads_to_or_out(links: [Link], is_chosen: [Bool], from: Int, to: Int) -> Bool {
  leads_to(links, from, to)
    or any node in 0..is_chosen.size { not is_chosen[node] and leads_to(links, from, node) }
}

fn graph_of(count: Size, links: [Link]) -> Graph {
  claim result.node_count == count and has_links(result, links)

  Graph.from_edges(count, links) else panic("each link joins two of the nodes")
}

// ## Goals

// For each node, returns the position of the first goal that it leads to, or `goals.size` if it
// leads to none.
pub fn first_goals(count: Size, links: [Link], goals: [Size]) -> List<Int> {
  claim result.size == count
  claim every node, first in result {
    0 <= first <= goals.size
      and (first == goals.size or leads_to(links, node, goals[first]))
      and every earlier in 0..first { not leads_to(links, node, goals[earlier]) }
  }

  reversed = links.map(link => (link.1, link.0))
  sources = graph_of(count, reversed)

  var firsts: List<Int> = List.filled(count, goals.size), waiting = List<Size>()
  for rank, goal in goals {
    // A node only gets a goal that it leads to, and no link leads to a node with an earlier one.
    invariant lead_to_goals(firsts, links, goals, rank)
    invariant firsts.size == count and waiting.is_empty() and never_falls(links, firsts)
    invariant every done in 0..rank { goals[done] < count and firsts[goals[done]] <= done }

    if firsts[goal] <= rank { continue }
    firsts[goal] = rank
    waiting.push(goal)
    spread_back(edit firsts, edit waiting, sources, links, goals, rank)
  }

  prove every node in 0..count {
    every rank, goal in goals {
      if leads_to(links, node, goal) { firsts[node] <= rank }
    }
  } by {
    no_path_falls(links, firsts, node, goal)
  }

  firsts
}

// Gives this goal to each node that leads to a waiting one, and has no earlier goal.
inline fn spread_back(
  edit firsts: [Int],
  edit waiting: List<Size>,
  sources: Graph,
  links: [Link],
  goals: [Size],
  rank: Size,
) {
  proved require firsts.size == sources.node_count
    and has_reversed_links(sources, links)
    and rank < goals.size
  proved require lead_to_goals(firsts, links, goals, rank)
  proved require every node in waiting { node < firsts.size and firsts[node] == rank }
  proved require every link in links {
    firsts[link.0] <= firsts[link.1] or any node in waiting { node == link.1 }
  }

  claim waiting.is_empty()
    and never_falls(links, firsts)
    and lead_to_goals(firsts, links, goals, rank)
  claim every node, first in firsts { first <= (old firsts)[node] }

  while waiting.pop() is some(node) {
    for done, source in sources.successors(node) {
      invariant lead_to_goals(firsts, links, goals, rank) and firsts[node] == rank
      invariant every it in waiting { it < firsts.size and firsts[it] == rank }
      invariant every link in links {
        firsts[link.0] <= firsts[link.1] or link.1 == node or any it in waiting { it == link.1 }
      }

      invariant every i in 0..done { firsts[sources.successors(node)[i]] <= rank }

      if firsts[source] <= rank { continue }
      proof link_then_path(links, source, node, goals[rank])
      firsts[source] = rank
      waiting.push(source)
    }
  }
}

// ## Circles

pub fn circles(count: Size, links: [Link]) -> List<List<Size>> {
  claim are_the_circles(result, count, links)

  network = graph_of(count, links)
  labels = label_components(network, links)
  is_on_circle =
    List.filled_by(count, node => network.successors(node).any(to => labels[to] == labels[node]))
  prove every a in 0..count {
    every b in 0..count {
      share_circle(links, a, b) == (is_on_circle[a] and labels[a] == labels[b])
    }
  } by {
    labels_show_circles(network, links, labels, a, b)
  }

  group_by_label(labels, is_on_circle)
}

fn group_by_label(labels: [Int], is_wanted: [Bool]) -> List<List<Size>> {
  require labels.size == is_wanted.size
  claim is_grouping(result, labels, is_wanted, labels.size)

  var groups = List<List<Size>>(), places = Map<Int, Size>()
  for node, label in labels {
    invariant is_grouping(groups, labels, is_wanted, node)
    invariant every place, group in groups { places.get(labels[group[0]]) == place }
    invariant every known, place in places {
      place < groups.size and labels[groups[place][0]] == known
    }

    if not is_wanted[node] { continue }
    if places.get(label) is some(place) {
      groups[place].push(node)
    } else {
      places[label] = groups.size
      groups.push([node])
    }
  }

  groups
}

type Mark = unseen | open(place: Size) | closed(label: Int)

// A link that hasn't been followed yet, from the node at this place in the open list.
data Pending { place: Size, to: Size }

// The state of a path-based search for strongly connected components, after Gabow. The open nodes
// are in the order that they were found. They're divided into runs, each of which is known to be
// within one component, and leads to the next.
type Search {
  marks: List<Mark>,
  open: List<Size> = [],
  run_starts: List<Size> = [],
  pending: List<Pending> = [],
  last_label: Int = 0,
}

// Two nodes get the same label exactly if each leads to the other.
fn label_components(network: Graph, links: [Link]) -> List<Int> {
  proved require has_links(network, links)
  claim result.size == network.node_count
  claim never_falls(links, result)
  claim every a in 0..result.size {
    every b in 0..result.size {
      if result[a] == result[b] { leads_to(links, a, b) }
    }
  }

  // Most nodes usually have no links, and so are components by themselves.
  marks = List.filled_by(network.node_count, node => {
    if network.successors(node).is_empty() { Mark.closed(node) } else { :unseen }
  })

  var search = Search { marks }
  for root in 0..network.node_count {
    // Each turn closes everything that its root leads to.
    invariant search.is_sound(links)
      and search.open.is_empty()
      and search.marks.size == network.node_count
    invariant every node in 0..root { search.marks[node] is not :unseen }

    if search.marks[root] is :unseen { search.enter(network, links, root) }
    while search.run_starts.last() is some(start) {
      invariant search.is_sound(links) and search.marks.size == network.node_count

      if search.pending.last() is some(next) and next.place >= start {
        prove every node in search.open { leads_to(links, node, next.to) } by {
          path_then_link(links, node, search.open[next.place], next.to)
        }

        match search.marks[next.to] {
          :unseen => search.enter(network, links, next.to)
          :open(_) | :closed(_) => search.follow(links)
        }
      } else {
        search.close_run(links)
      }
    }
  }

  search.marks.map(mark => if mark is :closed(label) {
    label
  } else {
    panic("every run gets closed")
  })
}

// Opens a node as a run of its own.
fn Search.enter(edit self, network: Graph, links: [Link], node: Size) {
  proved require @is_sound(links), has_links(network, links), @marks.size == network.node_count
  proved require node < @marks.size and @marks[node] is :unseen
  proved require every earlier in @open { leads_to(links, earlier, node) }
  claim @is_sound(links), @has_seen_all_of(old self), @marks[node] is not :unseen

  place = @open.size
  @marks[node] = :open(place)
  @open.push(node)
  @run_starts.push(place)
  for to in network.successors(node) { @pending.push(Pending { place, to }) }
}

// Follows the last pending link, to a node that has been seen. If that's open, the link closes a
// circle, which joins all the runs from there on.
fn Search.follow(edit self, links: [Link]) {
  proved require @is_sound(links)
  proved require @pending.last() is some(next)
    and @run_starts.last() is some(start)
    and next.place >= start
    and @marks[next.to] is not :unseen
  claim @is_sound(links), @marks == old @marks

  link = @pending.pop() else panic("a link is pending")
  :open(place) = @marks[link.to] else return
  spec before = self
  while @run_starts.last() is some(start) and start > place {
    invariant every i in @run_starts.size..before.run_starts.size { before.run_starts[i] > place }

    _ = @run_starts.pop()
  }

  prove every i, a in @open {
    every j, b in @open {
      if not @is_in_earlier_run(j, i) { leads_to(links, a, b) }
    }
  } by {
    if (old self).is_in_earlier_run(j, i) {
      prove not (old self).is_in_earlier_run(j, place)
      path_then_link(links, a, @open[link.place], link.to)
      path_then_path(links, a, link.to, b)
    }
  }
}

// The last run has no links left to follow, so it's a whole component.
fn Search.close_run(edit self, links: [Link]) {
  proved require @is_sound(links)
  proved require @run_starts.last() is some(start) and every link in @pending { link.place < start }
  claim @is_sound(links), @has_seen_all_of(old self)

  start = @run_starts.pop() else panic("a run is open")
  @last_label -= 1
  for place in start..@open.size {
    invariant every node, mark in old @marks {
      @marks[node]
        == if mark is :open(it) and start <= it < place { :closed(@last_label) } else { mark }
    }

    @marks[@open[place]] = :closed(@last_label)
  }

  @open.truncate(start)
}
