// Finds the other routes to exposed files, so that removing the shortest doesn't just uncover the
// next. Cycles make routes endless, so this lists the entries where they join the best ones.
part detours_proofs

import ./routes { Routes, Step, best_route, is_route, leads_to, misses_no_route, one_step_before }
import ./tree { NodeId }

spec data Way { steps: List<Step>, target: NodeId }

// Whether there's a way from the node to a target that doesn't go back through a start.
spec fn leads_on(found: Routes, node: NodeId, targets: [NodeId]) -> Bool {
  any way: Way { is_way(found, node, way, targets) }
}

spec fn is_way(found: Routes, from: NodeId, way: Way, targets: [NodeId]) -> Bool {
  targets.has(way.target)
    and is_route(found.nodes, from, way.steps, way.target)
    and every step in way.steps { not found.starts.has(step.folder) }
}

spec fn is_cut(steps: [Step], removed: [Step]) -> Bool {
  any step in steps { removed.has(step) }
}

// Whether an entry has been removed from each path that the report shows, anywhere along it.
spec fn cuts_all(found: Routes, targets: [NodeId], detours: [Step], removed: [Step]) -> Bool {
  (every target in targets { is_cut(best_route(found.arrivals, target), removed) })
    and every step in detours {
      is_cut(best_route(found.arrivals, step.folder) + [step], removed)
    }
}

// Returns each entry that's on some route to a target, but isn't on the best route to where it
// leads.
pub fn find(found: Routes, targets: [NodeId]) -> List<Step> {
  proved require found.starts.size == 1

  // Each one can be reached, isn't the way that's already shown, and leads on to a target.
  claim every step in result {
    found.arrivals.has(step.folder) and any to: NodeId {
      leads_to(found.nodes, step, to)
        and found.arrivals.get(to) is some(arrival)
        and arrival.last_step != step
        and not found.starts.has(to)
        and leads_on(found, to, targets)
    }
  }

  // Cutting each path that's shown leaves no route at all to any target.
  claim every removed: List<Step>, steps: List<Step>, target: NodeId {
    if cuts_all(found, targets, result, removed)
        and targets.has(target)
        and is_route(found.nodes, found.starts[0], steps, target) {
      is_cut(steps, removed)
    }
  }

  leading = leading_to(found, targets)
  detours = side_entries(found, leading)
  prove every removed: List<Step>, steps: List<Step>, target: NodeId {
    if cuts_all(found, targets, detours, removed)
        and targets.has(target)
        and is_route(found.nodes, found.starts[0], steps, target) {
      is_cut(steps, removed)
    }
  } by {
    if not is_cut(steps, removed) {
      best_is_open_too(found, leading, targets, detours, removed, steps, target)
    }
  }

  detours
}

spec fn is_side_entry(found: Routes, leading: Set<NodeId>, step: Step) -> Bool {
  found.arrivals.has(step.folder)
    and step.folder < found.nodes.size
    and found.nodes[step.folder].entries.get(step.entry) is some(entry)
    and leading.has(entry.node)
    and found.arrivals.get(entry.node) is some(arrival)
    and arrival.last_step != step
}

fn side_entries(found: Routes, leading: Set<NodeId>) -> List<Step> {
  claim every step: Step { result.has(step) == is_side_entry(found, leading, step) }

  var detours = List<Step>()
  for folder, _ in found.arrivals {
    invariant every other: Step {
      detours.has(other) == (is_side_entry(found, leading, other) and not _rest.has(other.folder))
    }

    spec earlier = detours
    for index, entry in found.nodes[folder].entries {
      invariant every other: Step {
        detours.has(other)
          == (earlier.has(other)
            or (is_side_entry(found, leading, other)
              and other.folder == folder
              and other.entry < index))
      }

      step = Step { folder, entry: index }
      if leading.has(entry.node) and found.arrivals[entry.node].last_step != step {
        detours.push(step)
      }
    }
  }

  detours
}

// Whether each folder that holds one of these nodes is one of them too, or is a start.
spec fn has_its_holders(found: Routes, nodes: Set<NodeId>) -> Bool {
  every step: Step, to: NodeId {
    if found.arrivals.has(step.folder) and leads_to(found.nodes, step, to) and nodes.has(to) {
      nodes.has(step.folder) or found.starts.has(step.folder)
    }
  }
}

// Returns the targets and the folders that lead to them. A route that returns to its start adds
// nothing, so the start is left out.
pub fn leading_to(found: Routes, targets: [NodeId]) -> Set<NodeId> {
  claim every target in targets { result.has(target) or found.starts.has(target) }
  claim has_its_holders(found, result)
  claim every node in result {
    not found.starts.has(node) and leads_on(found, node, targets)
  }

  holders = holders_in(found)
  var leading = Set<NodeId>(), pending = copy targets
  prove every target in targets { leads_on(found, target, targets) } by {
    prove is_way(found, target, Way { steps: [], target }, targets)
  }

  while pending.pop() is some(node) {
    invariant every target in targets {
      leading.has(target) or pending.has(target) or found.starts.has(target)
    }

    invariant every held in leading {
      holders.has(held) and every folder in holders[held] {
        leading.has(folder) or pending.has(folder) or found.starts.has(folder)
      }
    }

    invariant every other in leading {
      not found.starts.has(other) and leads_on(found, other, targets)
    }

    invariant every other in pending { found.starts.has(other) or leads_on(found, other, targets) }

    if leading.has(node) or found.starts.has(node) { continue }
    leading.add(node)
    pending.extend(holders[node])
    prove every folder in holders[node] {
      found.starts.has(folder) or leads_on(found, folder, targets)
    } by {
      holder_leads_on(found, folder, node, targets)
    }
  }

  leading
}

spec fn holds(found: Routes, folder: NodeId, node: NodeId) -> Bool {
  folder < found.nodes.size and any entry in found.nodes[folder].entries { entry.node == node }
}

// Returns the folders that have an entry for each node.
fn holders_in(found: Routes) -> Map<NodeId, List<NodeId>> {
  claim every step: Step, to: NodeId {
    if found.arrivals.has(step.folder) and leads_to(found.nodes, step, to) {
      result.has(to) and result[to].has(step.folder)
    }
  }

  claim every node, folders in result {
    every folder in folders { holds(found, folder, node) }
  }

  var holders = Map<NodeId, List<NodeId>>()
  for folder, _ in found.arrivals {
    invariant every step: Step, to: NodeId {
      if found.arrivals.has(step.folder)
          and not _rest.has(step.folder)
          and leads_to(found.nodes, step, to) {
        holders.has(to) and holders[to].has(step.folder)
      }
    }

    spec earlier = holders
    for index, entry in found.nodes[folder].entries {
      invariant every node, folders in earlier {
        holders.has(node) and every kept in folders { holders[node].has(kept) }
      }

      invariant every done in found.nodes[folder].entries[..index] {
        holders.has(done.node) and holders[done.node].has(folder)
      }

      holders.get_or_insert(entry.node, []).push(folder)
    }
  }

  holders
}
