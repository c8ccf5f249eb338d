// The claims say what the answers are. These tests show that there is one, at the largest size too.

test "circles that share a node are one group, and a path between circles is in none" {
  links: [Link] = [(0, 1), (1, 0), (1, 2), (2, 1), (2, 3), (3, 5), (5, 4), (4, 5), (6, 6)]
  expect circles(8, links) == [[0, 1, 2], [4, 5], [6]]
}

test "a node gets the first goal that it leads to, and not the nearest" {
  expect first_goals(5, [(0, 1), (1, 2), (4, 3)], [2, 1, 4]) == [0, 0, 0, 3, 2]
}

test "both searches get around a ring of 5,000 nodes" {
  ring: List<Link> = List.filled_by(5_000, node => (node, (node + 1) % 5_000))
  expect circles(5_000, ring).map(group => group.size) == [5_000]
  expect first_goals(5_000, ring, [17]).all(first => first == 0)
}

type Node = Int where 0 <= it < 6

test "neither search panics, whatever the links" (pairs: List<(Node, Node)>, goals: List<Node>) {
  links: List<Link> = pairs.map(pair => (pair.0, pair.1))
  expect circles(6, links).sum(group => group.size) <= 6
  expect first_goals(6, links, goals.map(goal => Size(goal))).size == 6
}
