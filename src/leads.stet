// Finds the public names that expose nothing yet, but would expose what's saved in a secret folder.
import ./detours
import ./routes { Step }
import ./survey { Survey }
import ./tree { NodeId }

// `step` takes the name that's at risk, and is none for the public folder itself.
pub data Lead { step: Step?, secret_folder: NodeId }

// What decides whether a name is at risk.
data Secrets {
  folders: Map<Text, NodeId>,  // These are by path, and include those that couldn't be listed.
  filled: Set<NodeId>,         // The public ones that are, or lead to, a file or something unread.
}

pub fn find(survey: Survey) -> List<Lead> {
  found = survey.public_routes
  secrets = Secrets { folders: secret_folders(survey), filled: filled_secrets(survey) }
  var leads = List<Lead>()
  if secrets.behind(survey, found.starts[0]) is some(secret_folder) {
    leads.push(Lead { step: none, secret_folder })
  }

  if survey.public_missing_in is some(path) and secrets.folders.get(path) is some(secret_folder) {
    leads.push(Lead { step: none, secret_folder })
  }

  for folder, _ in found.arrivals {
    if survey.is_secret(folder) { continue }
    for index, entry in found.nodes[folder].entries {
      secret_folder = secrets.behind(survey, entry.node) else continue
      leads.push(Lead { step: Step { folder, entry: index }, secret_folder })
    }
  }

  leads
}

// Returns the secret folder that puts a name at risk, if the name leads to this public node.
fn Secrets.behind(self, survey: Survey, node: NodeId) -> NodeId? {
  if survey.is_secret(node) {
    return if @filled.has(node) { none } else { node }
  }

  :missing(path) = survey.public_routes.nodes[node].kind else return none
  try @folders.get(path)
}

fn secret_folders(survey: Survey) -> Map<Text, NodeId> {
  var folders = Map<Text, NodeId>()
  for id, node in survey.secret_routes.nodes {
    if node.is_folder() and survey.is_secret(id) { folders[node.path] = id }
  }

  folders
}

fn filled_secrets(survey: Survey) -> Set<NodeId> {
  found = survey.public_routes
  contents = found.arrivals.keys()
    .filter(id => survey.is_secret(id) and found.nodes[id].kind is :file(_) | :unread(_))
  if contents.is_empty() { return Set() }

  // That search leaves out the public folder, which leads to all of them. No other secret leads
  // through the public folder, unless that's secret too, and then no other name is judged.
  var filled = detours.leading_to(found, contents)
  filled.add(found.starts[0])
  filled
}
