import ./routes
import ./tree { Entry, Node }

// Makes a folder for each list, with an entry for each number in it. Returns each detour to the
// target from node 0, as the folder that it's in and the node that it leads to.
fn detours_in(folders: [List<NodeId>], target: NodeId) -> List<(NodeId, NodeId)> {
  nodes = folders.map(each => Node {
    path: "",
    kind: :folder,
    entries: each.map(node => Entry { name: "{node}", node }),
  })

  found = routes.search(nodes, [0])
  find(found, [target]).map(step => (step.folder, found.entry_at(step).node))
}

test "a second way into a folder is listed only if that folder leads to a target" {
  expect detours_in([[1, 1, 2, 2], [3], [], []], 3) == [(0, 1)]
}

test "a longer route is listed where it joins the best one" {
  expect detours_in([[1, 3], [2], [3], []], 3) == [(2, 3)]
}

test "a cycle on the way is listed, unless it goes back through the start" {
  expect detours_in([[1, 2, 2], [1, 3, 0], [0], []], 3) == [(1, 1)]
}
