// Finds the broken links in secret folders through which a file could be saved to a public name.
import ./campaign { Name }
import ./routes { Routes }
import ./survey { Survey }
import ./tree { NodeId }

// Whether the public could get to a file that was saved under this name, which is now missing.
spec fn would_be_public(survey: Survey, name: Name) -> Bool {
  survey.public_routes.reaches_folder(name.folder) or any id, node in survey.public_routes.nodes {
    survey.is_public(id) and node.kind == :missing(name)
  }
}

pub spec fn is_outlet(survey: Survey, id: NodeId) -> Bool {
  survey.is_secret(id)
    and survey.public_routes.nodes.get(id) is some(node)
    and node.kind is :missing(name)
    and would_be_public(survey, name)
}

// Each broken link has a node of its own.
pub fn find(survey: Survey) -> List<NodeId> {
  claim every id: NodeId { result.has(id) == is_outlet(survey, id) }

  folders = survey.public_routes.folders_by_path()
  awaited = missing_names(survey.public_routes)
  survey.secret_routes.arrivals.keys().filter(
    id => survey.secret_routes.nodes[id].kind is :missing(name)
      and (folders.has(name.folder) or awaited.has(name))
  )
}

// The first missing name of each broken link that was reached.
fn missing_names(found: Routes) -> Set<Name> {
  claim every name: Name {
    result.has(name)
      == any id, node in found.nodes { found.arrivals.has(id) and node.kind == :missing(name) }
  }

  var names = Set<Name>()
  for id, node in found.nodes {
    if node.kind is :missing(name) and found.arrivals.has(id) { names.add(name) }
  }

  names
}
