// Finds the other routes to exposed files, so that removing the shortest doesn't just uncover the
// next. Cycles make routes endless, so this lists the entries where they join the best ones.
import ./routes { Routes, Step }
import ./tree { NodeId }

// Returns each entry that's on some route to a target, but isn't on the best route to where it
// leads.
pub fn find(found: Routes, targets: [NodeId]) -> List<Step> {
  leading = leading_to(found, targets)
  var detours = List<Step>()
  for folder, _ in found.arrivals {
    for index, entry in found.nodes[folder].entries {
      step = Step { folder, entry: index }
      if leading.has(entry.node) and found.arrivals[entry.node].last_step != step {
        detours.push(step)
      }
    }
  }

  detours
}

// Returns the targets and the folders that lead to them. A route that returns to its start adds
// nothing, so the start is left out.
fn leading_to(found: Routes, targets: [NodeId]) -> Set<NodeId> {
  var holders = Map<NodeId, List<NodeId>>()
  for folder, _ in found.arrivals {
    for entry in found.nodes[folder].entries { holders.get_or_insert(entry.node, []).push(folder) }
  }

  var leading = Set<NodeId>(), pending = copy targets
  while pending.pop() is some(node) {
    if leading.has(node) or found.starts.has(node) { continue }
    leading.add(node)
    pending.extend(holders[node])
  }

  leading
}
