// Makes a folder for each list, with an entry for each number in it.
fn folders(targets: [List<NodeId>]) -> List<Node> {
  targets.map(each => Node {
    path: "",
    kind: :folder,
    entries: each.map(node => Entry { name: "{node}", node }),
  })
}

test "the shortest route wins, even if a longer one comes first" {
  nodes = folders([[1, 3], [2], [3], [], [0]])
  found = search(nodes, [0])
  expect found.arrivals.keys() == [0, 1, 3, 2]
  expect found.route_to(3) == [Step { folder: 0, entry: 1 }]
  expect found.route_to(0).is_empty()
}

test "of two routes that tie, the one whose names come first wins" {
  nodes = folders([[2, 1], [3], [3], []])
  expect search(nodes, [0]).route_to(3)
    == [Step { folder: 0, entry: 0 }, Step { folder: 2, entry: 0 }]
}

test "a cycle is gone round only once" {
  nodes = folders([[0, 1], [0, 1]])
  expect search(nodes, [0]).arrivals.keys() == [0, 1]
}

test "an earlier start wins over a shorter route" {
  nodes = folders([[1], [2], [], [2]])
  found = search(nodes, [0, 2, 3])
  expect found.arrivals[2].start == 0 and found.arrivals[2].length == 2
  expect found.arrivals[3].start == 2
}
