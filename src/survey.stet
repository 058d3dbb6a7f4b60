// Decides what's exposed, and whether the campaign is clear. It uses no ports.
import time { Date }
import ./routes { Routes, Step, is_route, misses_no_route, search }
import ./schedule { Reveal }
import ./tree { NodeId, Tree }

// What the public can reach, and what's still secret. The secret search has a start for each
// reveal.
pub type Survey {
  pub readonly public_routes: Routes,
  pub readonly secret_routes: Routes,
  pub readonly reveals: [Reveal],
}
  claim @public_routes.nodes == @secret_routes.nodes
  claim @public_routes.starts.size == 1 and @secret_routes.starts.size == @reveals.size
  claim schedule.is_latest_first(@reveals)

// Something that should have been read, and wasn't.
pub data Gap { node: NodeId, why: Text }

pub data Findings { exposed: List<NodeId>, gaps: List<Gap> }

pub type Verdict = clear | exposed | incomplete

// `reveals` are those that are still to come, one for each of the tree's private folders.
pub fn Survey.new(tree: Tree, reveals: [Reveal]) -> Survey {
  require tree.private_folders.size == reveals.size
  proved require schedule.is_latest_first(reveals)
  claim result.public_routes.nodes == tree.nodes and result.reveals == reveals
  claim result.public_routes.starts == [tree.public_folder]
  claim result.secret_routes.starts == tree.private_folders

  Survey {
    public_routes: search(tree.nodes, [tree.public_folder]),
    secret_routes: search(tree.nodes, tree.private_folders),
    reveals,
  }
}

pub fn Survey.is_public(self, node: NodeId) -> Bool { @public_routes.arrivals.has(node) }

pub fn Survey.is_secret(self, node: NodeId) -> Bool { @secret_routes.arrivals.has(node) }

pub fn Survey.secret_until(self, node: NodeId) -> Date {
  @reveals[@secret_routes.arrivals[node].start].date
}

// A file under a private folder is secret, and at least until that folder's date.
pub proof fn takes_the_latest_date(survey: Survey, folder: Size, steps: [Step], file: NodeId) {
  require folder < survey.reveals.size
  require is_route(survey.secret_routes.nodes, survey.secret_routes.starts[folder], steps, file)
  claim survey.is_secret(file) and survey.reveals[folder].date <= survey.secret_until(file)

  misses_no_route(survey.secret_routes, folder, steps, file)
}

pub fn Survey.findings(self) -> Findings {
  claim every node: NodeId {
    result.exposed.has(node)
      == (@is_public(node) and @is_secret(node) and @public_routes.nodes[node].kind is :file(_))
  }

  // The campaign is never clear while a reachable folder remains unread.
  claim if result.verdict() is :clear {
    every id, node in @public_routes.nodes {
      if @is_public(id) or @is_secret(id) { node.kind is not :unread(_) }
    }
  }

  Findings { exposed: files_in(@public_routes).filter(file => @is_secret(file)), gaps: @gaps() }
}

fn files_in(found: Routes) -> List<NodeId> {
  found.arrivals.keys().filter(id => found.nodes[id].kind is :file(_))
}

fn Survey.gaps(self) -> List<Gap> {
  var gaps = List<Gap>()
  for id, node in @public_routes.nodes {
    if not (@is_public(id) or @is_secret(id)) { continue }
    if node.kind is :unread(why) { gaps.push(Gap { node: id, why }) }
  }

  gaps
}

pub fn Findings.verdict(self) -> Verdict {
  if not @exposed.is_empty() {
    :exposed
  } else if not @gaps.is_empty() {
    :incomplete
  } else {
    :clear
  }
}
