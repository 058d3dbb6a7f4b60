// Finds the public names that expose nothing yet, but would expose what's saved in a secret folder.
import ./detours
import ./routes { Step }
import ./survey { Survey }
import ./tree { NodeId }

// `step` takes the name that's at risk, and is none for the public folder itself.
pub data Lead { step: Step?, secret_folder: NodeId }

// What decides whether a name is at risk.
data Secrets {
  folders: Map<Text, NodeId>,  // These are by path, and include those that couldn't be listed.
  filled: Set<NodeId>,  // The public ones that are or lead to an exposure or something unread.
}

// Whether the node is a secret, other than one of the files that are approved.
fn is_withheld(survey: Survey, approved: Set<NodeId>, id: NodeId) -> Bool {
  // The code and the claims below both ask this, so a slip here would go unnoticed by them.
  claim result == (survey.secret_routes.arrivals.has(id) and not approved.has(id))

  survey.is_secret(id) and not approved.has(id)
}

// Whether the public can reach such a secret that's a file, or is unread.
pub spec fn has_contents(survey: Survey, approved: Set<NodeId>) -> Bool {
  any id, node in survey.public_routes.nodes {
    survey.is_public(id)
      and is_withheld(survey, approved, id)
      and node.kind is :file(_) | :unread(_)
  }
}

pub spec fn is_secret_folder(survey: Survey, path: Str) -> Bool {
  survey.secret_routes.reaches_folder(path)
}

// Whether the node is withheld, or is a broken link that a new name in a secret folder could mend.
pub spec fn touches_secret(survey: Survey, approved: Set<NodeId>, id: NodeId) -> Bool {
  is_withheld(survey, approved, id)
    or (survey.public_routes.nodes.get(id) is some(node)
      and node.kind is :missing(name)
      and is_secret_folder(survey, name.folder))
}

// Whether the public reaches nothing that's withheld, and no broken link into a secret folder.
pub spec fn is_sealed(survey: Survey, approved: Set<NodeId>) -> Bool {
  every id, _ in survey.public_routes.arrivals { not touches_secret(survey, approved, id) }
}

pub fn find(survey: Survey, approved: Set<NodeId>) -> List<Lead> {
  // Wherever the public touches a secret, there's a lead, an exposure or something unread.
  claim if not has_contents(survey, approved) { result.is_empty() == is_sealed(survey, approved) }

  found = survey.public_routes
  secrets = Secrets {
    folders: survey.secret_routes.folders_by_path(),
    filled: filled_secrets(survey, approved),
  }

  leads = survey.entrances().filter_map(step => Lead {
    step,
    secret_folder: try secrets.behind(survey, approved, survey.entry_of(step).node),
  })

  prove if leads.is_empty() and not has_contents(survey, approved) {
    every id, _ in found.arrivals { not touches_secret(survey, approved, id) }
  } by {
    prove every id, _ in found.arrivals { not touches_secret(survey, approved, id) } by {
      stays_outside(survey, approved, id)
    }
  }

  leads
}

// Whether a name in a folder that isn't secret touches a secret.
spec fn has_opening(survey: Survey, approved: Set<NodeId>, folder: NodeId) -> Bool {
  not is_withheld(survey, approved, folder)
    and survey.public_routes.nodes.get(folder) is some(node)
    and any entry in node.entries { touches_secret(survey, approved, entry.node) }
}

spec fn Secrets.knows_folders(self, survey: Survey) -> Bool {
  every path: Text { @folders.has(path) == is_secret_folder(survey, path) }
}

// The first node on a route that touches a secret is the public folder, or is behind an opening.
proof fn stays_outside(survey: Survey, approved: Set<NodeId>, node: NodeId) {
  require survey.is_public(node)
    and not touches_secret(survey, approved, survey.public_routes.starts[0])
  require every folder, _ in survey.public_routes.arrivals {
    not has_opening(survey, approved, folder)
  }

  claim not touches_secret(survey, approved, node)
  decreases survey.public_routes.arrivals[node].length

  if survey.public_routes.arrivals[node].last_step is some(step) {
    stays_outside(survey, approved, step.folder)
  }
}

// Returns the secret folder that puts a name at risk, if the name leads to this public node.
fn Secrets.behind(self, survey: Survey, approved: Set<NodeId>, node: NodeId) -> NodeId? {
  proved require @knows_folders(survey)
  claim if @filled.is_empty() {
    (result is not none) == touches_secret(survey, approved, node)
  }

  if is_withheld(survey, approved, node) {
    return if @filled.has(node) { none } else { node }
  }

  :missing(name) = survey.public_routes.nodes[node].kind else return none
  try @folders.get(name.folder)
}

fn filled_secrets(survey: Survey, approved: Set<NodeId>) -> Set<NodeId> {
  claim has_contents(survey, approved) or result.is_empty()

  found = survey.public_routes
  contents = found.arrivals.keys().filter(
    id => is_withheld(survey, approved, id) and found.nodes[id].kind is :file(_) | :unread(_)
  )
  if contents.is_empty() { return Set() }

  // That search leaves out the public folder, which leads to all of them. No other secret leads
  // through the public folder, unless that's secret too, and then no other name is judged.
  var filled = detours.leading_to(found, contents)
  filled.add(found.starts[0])
  filled
}
