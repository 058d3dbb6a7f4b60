// Finds the public links that reach an approved file, or lead nowhere, by way of a name in a secret
// folder. Art that was saved in place of that name could be public.
import ./campaign { Name }
import ./leads { Lead, is_secret_folder }
import ./routes { Step }
import ./survey { Survey }
import ./tree { NodeId }

// A name that's at risk if it leads nowhere, or if the file that it leads to is approved.
pub data Candidate { lead: Lead, node: NodeId }

spec fn is_by_secret(survey: Survey, via: [Name], node: NodeId) -> Bool {
  (any name in via { is_secret_folder(survey, name.folder) })
    or (survey.blocker_of(node) is some(file) and is_secret_folder(survey, file.folder))
}

// Whether the public path, or a link in a public folder that isn't secret, leads to the node by way
// of a name in a secret folder.
pub spec fn is_linked_by_secret(survey: Survey, node: NodeId) -> Bool {
  (survey.public_path.node == node and is_by_secret(survey, survey.public_path.via, node))
    or any id, folder in survey.public_routes.nodes {
      survey.is_public(id) and not survey.is_secret(id) and any entry in folder.entries {
        entry.node == node and is_by_secret(survey, entry.via, node)
      }
    }
}

pub spec fn is_dead_end(survey: Survey, id: NodeId) -> Bool {
  survey.public_routes.nodes.get(id) is some(node)
    and node.kind is :nowhere(_)
    and is_linked_by_secret(survey, id)
}

pub fn find(survey: Survey, approved: Set<NodeId>) -> List<Lead> {
  claim result.is_empty() == every file in approved { not is_linked_by_secret(survey, file) }

  if approved.is_empty() { return [] }
  candidates(survey).filter(each => approved.has(each.node)).map(each => each.lead)
}

pub fn dead_ends(survey: Survey) -> List<Lead> {
  claim result.is_empty()
    == every id, _ in survey.public_routes.nodes { not is_dead_end(survey, id) }

  candidates(survey)
    .filter(each => survey.public_routes.nodes[each.node].kind is :nowhere(_))
    .map(each => each.lead)
}

pub fn candidates(survey: Survey) -> List<Candidate> {
  claim every node: NodeId {
    is_linked_by_secret(survey, node) == any each in result { each.node == node }
  }

  folders = survey.secret_routes.folders_by_path()
  survey.entrances().filter_map(step => {
    entry = survey.entry_of(step)
    secret_folder = try folder_on_way(survey, folders, entry.via, entry.node)
    Candidate { lead: Lead { step, secret_folder }, node: entry.node }
  })
}

// Returns the secret folder on a link's way that has the latest date. The folder of a file that the
// link goes on from counts only if there's no other.
fn folder_on_way(survey: Survey, folders: Map<Text, NodeId>, via: [Name], node: NodeId) -> NodeId? {
  proved require every path: Text { folders.has(path) == is_secret_folder(survey, path) }
  claim (result is not none) == is_by_secret(survey, via, node)

  on_the_way = via.filter(name => folders.has(name.folder)).map(name => folders[name.folder])
  if on_the_way.max_by(folder => survey.secret_until(folder)) is some(latest) { return latest }
  blocker = try survey.blocker_of(node)
  try folders.get(blocker.folder)
}
