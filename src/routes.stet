// Finds all that can be reached from a list of starting points, and the best route to each. A route
// from an earlier start is better than any from a later one, and after that a shorter one is.
import ./campaign { Name }
import ./tree { Entry, Node, NodeId }

// Taking one entry of a folder.
pub data Step { folder: NodeId, entry: Size }

// The best route to a node. `start` is a position in the list of starting points.
pub data Arrival { start: Size, length: Size, last_step: Step? }

// The nodes that can be reached, in the order of their routes.
pub type Arrivals = Map<NodeId, Arrival>

// A finished search. `misses_no_route` and `route_to` say what follows from its claim.
pub type Routes {
  pub readonly nodes: [Node],
  pub readonly starts: List<NodeId>,
  pub readonly arrivals: Arrivals,
}
  claim is_search(@nodes, @starts, @arrivals)

pub spec fn leads_to(nodes: [Node], step: Step, to: NodeId) -> Bool {
  step.folder < nodes.size
    and step.entry < nodes[step.folder].entries.size
    and nodes[step.folder].entries[step.entry].node == to
}

// Whether taking these steps, one after another, gets from `from` to `to`.
pub spec fn is_route(nodes: [Node], from: NodeId, steps: [Step], to: NodeId) -> Bool {
  step = steps.last() else return from == to
  leads_to(nodes, step, to) and is_route(nodes, from, steps[..steps.size - 1], step.folder)
}

// Whether the node was reached by a route that's no worse than one with this start and length.
pub spec fn is_reached_by(arrivals: Arrivals, node: NodeId, start: Int, length: Int) -> Bool {
  arrivals.get(node) is some(arrival)
    and (arrival.start < start or (arrival.start == start and arrival.length <= length))
}

spec fn is_explored(nodes: [Node], arrivals: Arrivals, node: NodeId) -> Bool {
  node < nodes.size and arrivals.get(node) is some(arrival) and every entry in nodes[node].entries {
    is_reached_by(arrivals, entry.node, arrival.start, arrival.length + 1)
  }
}

spec fn is_genuine(nodes: [Node], starts: [NodeId], arrivals: Arrivals, node: NodeId) -> Bool {
  arrival = arrivals.get(node) else return false
  if arrival.start >= starts.size { return false }
  step = arrival.last_step else return arrival.length == 0 and starts[arrival.start] == node
  leads_to(nodes, step, node)
    and arrivals.get(step.folder) is some(before)
    and before.start == arrival.start
    and before.length + 1 == arrival.length
}

pub spec fn is_search(nodes: [Node], starts: [NodeId], arrivals: Arrivals) -> Bool {
  (every start, node in starts { is_reached_by(arrivals, node, start, 0) })
    and (every node, _ in arrivals { is_explored(nodes, arrivals, node) })
    and (every node, _ in arrivals { is_genuine(nodes, starts, arrivals, node) })
}

// A breadth-first search from each start in turn, which visits each node once in all.
pub fn search(nodes: [Node], starts: [NodeId]) -> Routes {
  claim result.nodes == nodes and result.starts == starts

  var arrivals = Map<NodeId, Arrival>()
  for start, first in starts {
    invariant every done in 0..start { is_reached_by(arrivals, starts[done], done, 0) }
    invariant every _, arrival in arrivals { arrival.start < start }
    invariant every node, _ in arrivals { is_explored(nodes, arrivals, node) }
    invariant every node, _ in arrivals { is_genuine(nodes, starts, arrivals, node) }

    if arrivals.has(first) { continue }
    arrivals[first] = Arrival { start, length: 0, last_step: none }
    spread(nodes, starts, edit arrivals, start)
  }

  Routes { nodes, starts, arrivals }
}

spec fn keeps(before: Arrivals, after: Arrivals) -> Bool {
  every node, arrival in before { after.get(node) == arrival }
}

// Explores outward from a start that has just been reached, one length of route at a time.
fn spread(nodes: [Node], starts: [NodeId], edit arrivals: Arrivals, start: Size) {
  proved require start < starts.size
  proved require arrivals.get(starts[start]) == Arrival { start, length: 0, last_step: none }
  proved require every node, arrival in arrivals {
    node == starts[start] or (arrival.start < start and is_explored(nodes, arrivals, node))
  }

  proved require every node, _ in arrivals { is_genuine(nodes, starts, arrivals, node) }
  claim keeps(old arrivals, arrivals)
  claim every _, arrival in arrivals { arrival.start <= start }
  claim every node, _ in arrivals { is_explored(nodes, arrivals, node) }
  claim every node, _ in arrivals { is_genuine(nodes, starts, arrivals, node) }

  var level: List<NodeId> = [starts[start]], length: Size = 0
  while not level.is_empty() {
    var next = List<NodeId>()
    for at, folder in level {
      invariant every node, _ in arrivals { is_reached_by(arrivals, node, start, length + 1) }
      invariant every node in level { is_at(arrivals, node, start, length) }
      invariant every node, _ in arrivals {
        level[at..].has(node) or next.has(node) or is_explored(nodes, arrivals, node)
      }

      explore(nodes, folder, edit arrivals, edit next)
    }

    level = next
    length += 1
  }
}

spec fn is_at(arrivals: Arrivals, node: NodeId, start: Int, length: Int) -> Bool {
  arrivals.get(node) is some(arrival) and arrival.start == start and arrival.length == length
}

// Arrives at each of the folder's entries that's new, and adds those to `next`.
fn explore(nodes: [Node], folder: NodeId, edit arrivals: Arrivals, edit next: List<NodeId>) {
  proved require arrivals.has(folder)
  claim keeps(old arrivals, arrivals)
  claim folder < nodes.size and every entry in nodes[folder].entries { arrivals.has(entry.node) }
  claim every node in old next { next.has(node) }
  claim every node in next {
    (old next).has(node) or (arrivals.has(node) and not (old arrivals).has(node))
  }

  claim every node, arrival in arrivals {
    (old arrivals).has(node)
      or (next.has(node)
        and arrival.start == (old arrivals)[folder].start
        and arrival.length == (old arrivals)[folder].length + 1
        and arrival.last_step is some(step)
        and step.folder == folder
        and leads_to(nodes, step, node))
  }

  Arrival { start, length, .. } = arrivals[folder]
  for index, entry in nodes[folder].entries {
    if arrivals.has(entry.node) { continue }
    arrivals[entry.node] = Arrival {
      start,
      length: length + 1,
      last_step: Step { folder, entry: index },
    }

    next.push(entry.node)
  }
}

// Wherever any route leads, the search got there too, and by one that's no worse.
pub proof fn misses_no_route(found: Routes, start: Size, steps: [Step], to: NodeId) {
  require start < found.starts.size and is_route(found.nodes, found.starts[start], steps, to)
  claim is_reached_by(found.arrivals, to, start, steps.size)

  if steps.last() is some(step) {
    misses_no_route(found, start, steps[..steps.size - 1], step.folder)
  }
}

pub fn Routes.entry_at(self, step: Step) -> read Entry { @nodes[step.folder].entries[step.entry] }

pub spec fn Routes.reaches_folder(self, path: Str) -> Bool {
  any id, node in @nodes { @arrivals.has(id) and node.is_folder() and node.path == path }
}

// The folders that were reached, including those that couldn't be listed.
pub fn Routes.folders_by_path(self) -> Map<Text, NodeId> {
  claim every path: Text { result.has(path) == @reaches_folder(path) }

  var folders = Map<Text, NodeId>()
  for id, node in @nodes {
    if node.is_folder() and @arrivals.has(id) { folders[node.path] = id }
  }

  folders
}

// The first missing name of each broken link that was reached.
pub fn Routes.missing_names(self) -> Set<Name> {
  claim every name: Name {
    result.has(name) == any id, node in @nodes { @arrivals.has(id) and node.kind == :missing(name) }
  }

  var names = Set<Name>()
  for id, node in @nodes {
    if node.kind is :missing(name) and @arrivals.has(id) { names.add(name) }
  }

  names
}

// The route that the search chose.
pub spec fn best_route(arrivals: Arrivals, node: NodeId) -> [Step] {
  decreases if arrivals.get(node) is some(arrival) { arrival.length } else { 0 }

  arrival = arrivals.get(node) else return []
  step = arrival.last_step else return []
  before = arrivals.get(step.folder) else return []
  if before.length < arrival.length { best_route(arrivals, step.folder) + [step] } else { [] }
}

// Returns the steps of the best route to a node that was reached.
pub fn Routes.route_to(self, node: NodeId) -> List<Step> {
  require @arrivals.has(node)
  claim is_route(@nodes, @starts[@arrivals[node].start], result, node)
  claim result.size == @arrivals[node].length
  claim result == best_route(@arrivals, node)

  var backward = List<Step>(), at = node
  while @arrivals[at].last_step is some(step) {
    invariant is_at(@arrivals, at, @arrivals[node].start, @arrivals[node].length - backward.size)

    // The steps that have been gathered lead from here to the node.
    invariant is_route(@nodes, at, backward.reversed(), node)
    invariant best_route(@arrivals, at) + backward.reversed() == best_route(@arrivals, node)

    proof one_step_before(@nodes, step, at, backward.reversed(), node)
    backward.push(step)
    at = step.folder
  }

  backward.reversed()
}

pub proof fn one_step_before(nodes: [Node], first: Step, from: NodeId, steps: [Step], to: NodeId) {
  require leads_to(nodes, first, from) and is_route(nodes, from, steps, to)
  claim is_route(nodes, first.folder, [first] + steps, to)

  if steps.last() is some(step) {
    one_step_before(nodes, first, from, steps[..steps.size - 1], step.folder)
  }
}
