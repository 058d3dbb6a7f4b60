// The lemmas behind the claims in detours.stet.
part of detours

proof fn holder_leads_on(found: Routes, folder: NodeId, node: NodeId, targets: [NodeId]) {
  require holds(found, folder, node) and leads_on(found, node, targets)
  claim found.starts.has(folder) or leads_on(found, folder, targets)

  if found.nodes[folder].entries.find_where(entry => entry.node == node) is some(index) {
    step = Step { folder, entry: index }
    prove every way: Way {
      if is_way(found, node, way, targets) and not found.starts.has(folder) {
        leads_on(found, folder, targets)
      }
    } by {
      one_step_before(found.nodes, step, node, way.steps, way.target)
    }
  }
}

// A route that's still open takes no side entry, since the path to the first would have been cut.
proof fn best_is_open_too(
  found: Routes,
  leading: Set<NodeId>,
  targets: [NodeId],
  detours: [Step],
  removed: [Step],
  steps: [Step],
  to: NodeId,
) {
  require found.starts.size == 1 and has_its_holders(found, leading)
  require every step: Step { detours.has(step) == is_side_entry(found, leading, step) }
  require cuts_all(found, targets, detours, removed)
  require is_route(found.nodes, found.starts[0], steps, to) and not is_cut(steps, removed)
  require leading.has(to) or found.starts.has(to)
  claim not is_cut(best_route(found.arrivals, to), removed)

  if not found.starts.has(to) and steps.last() is some(step) {
    before = steps[..steps.size - 1]
    misses_no_route(found, 0, before, step.folder)
    best_is_open_too(found, leading, targets, detours, removed, before, step.folder)

    // The path that's shown for this step would still be open, so the step is on the best route.
    prove not detours.has(step)
  }
}
