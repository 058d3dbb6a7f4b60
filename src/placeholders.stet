// Finds the public links that reach an approved file by way of a name in a secret folder. Art that
// was saved in place of that name would be public.
import ./leads { Lead, is_secret_folder }
import ./routes { Step }
import ./survey { Survey }
import ./tree { NodeId }

// A name that's at risk if the file that it leads to is approved.
pub data Candidate { lead: Lead, file: NodeId }

spec fn is_by_secret(survey: Survey, via: [Text], node: NodeId) -> Bool {
  survey.public_routes.nodes.get(node) is some(found)
    and found.kind is :file(_)
    and any path in via { is_secret_folder(survey, path) }
}

// Whether the public path, or a link in a public folder that isn't secret, leads to the file by way
// of a name in a secret folder.
pub spec fn is_linked_by_secret(survey: Survey, file: NodeId) -> Bool {
  (survey.public_routes.starts[0] == file and is_by_secret(survey, survey.public_via, file))
    or any id, folder in survey.public_routes.nodes {
      survey.is_public(id) and not survey.is_secret(id) and any entry in folder.entries {
        entry.node == file and is_by_secret(survey, entry.via, file)
      }
    }
}

pub fn find(survey: Survey, approved: Set<NodeId>) -> List<Lead> {
  claim result.is_empty() == every file in approved { not is_linked_by_secret(survey, file) }

  if approved.is_empty() { return [] }
  candidates(survey).filter(each => approved.has(each.file)).map(each => each.lead)
}

pub fn candidates(survey: Survey) -> List<Candidate> {
  claim every file: NodeId {
    is_linked_by_secret(survey, file) == any each in result { each.file == file }
  }

  folders = survey.secret_routes.folders_by_path()
  var found = List<Candidate>()
  top = survey.public_routes.starts[0]
  if latest_folder(survey, folders, survey.public_via, top) is some(secret_folder) {
    found.push(Candidate { lead: Lead { step: none, secret_folder }, file: top })
  }

  for id, folder in survey.public_routes.nodes {
    if not survey.is_public(id) or survey.is_secret(id) { continue }
    for index, entry in folder.entries {
      secret_folder = latest_folder(survey, folders, entry.via, entry.node) else continue
      step = Step { folder: id, entry: index }
      found.push(Candidate { lead: Lead { step, secret_folder }, file: entry.node })
    }
  }

  found
}

// If a link leads to a file, returns the secret folder on its way that has the latest date.
fn latest_folder(survey: Survey, folders: Map<Text, NodeId>, via: [Text], node: NodeId) -> NodeId? {
  proved require every path: Text { folders.has(path) == is_secret_folder(survey, path) }
  claim (result is not none) == is_by_secret(survey, via, node)

  if survey.public_routes.nodes[node].kind is not :file(_) { return none }
  on_the_way = via.filter(path => folders.has(path)).map(path => folders[path])
  try on_the_way.max_by(folder => survey.secret_until(folder))
}
