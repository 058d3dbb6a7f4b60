// Finds the public names that lead to an approved file, and are or link to a name that the schedule
// keeps secret by itself. A file that was saved in place of that name would be public.
import time { Date }
import ./campaign { Name }
import ./routes { Step }
import ./survey { Survey }
import ./tree { NodeId }

// `step` takes the name that's at risk, and is none for the public folder itself.
pub data NamedFile { step: Step?, until: Date }

spec fn is_named(survey: Survey, name: Name) -> Bool {
  any listed in survey.private_names { listed == name }
}

// Whether the public path, or a name in a public folder that isn't secret, leads to the node, and
// is or links to a name that has a line of its own.
pub spec fn is_reached_by_name(survey: Survey, node: NodeId) -> Bool {
  (survey.public_routes.starts[0] == node
      and any name in survey.public_via { is_named(survey, name) })
    or any id, folder in survey.public_routes.nodes {
      survey.is_public(id) and not survey.is_secret(id) and any entry in folder.entries {
        entry.node == node
          and (is_named(survey, Name { folder: folder.path, name: entry.name })
            or any name in entry.via { is_named(survey, name) })
      }
    }
}

pub fn find(survey: Survey, approved: Set<NodeId>) -> List<NamedFile> {
  claim result.is_empty() == every file in approved { not is_reached_by_name(survey, file) }

  if approved.is_empty() { return [] }
  dates = dates_by_name(survey)
  var found = List<NamedFile>()
  if approved.has(survey.public_routes.starts[0])
      and latest(dates, survey.public_via) is some(until) {
    found.push(NamedFile { step: none, until })
  }

  for id, folder in survey.public_routes.nodes {
    if not survey.is_public(id) or survey.is_secret(id) { continue }
    for index, entry in folder.entries {
      if not approved.has(entry.node) { continue }
      own_name = Name { folder: folder.path, name: entry.name }
      until = latest(dates, [own_name] + entry.via) else continue
      found.push(NamedFile { step: Step { folder: id, entry: index }, until })
    }
  }

  found
}

// The reveals have the latest first, so a name that has several lines keeps its first date.
fn dates_by_name(survey: Survey) -> Map<Name, Date> {
  claim every name: Name { result.has(name) == is_named(survey, name) }

  var dates = Map<Name, Date>()
  for at, listed in survey.private_names {
    if listed is some(name) and not dates.has(name) { dates[name] = survey.reveals[at].date }
  }

  dates
}

fn latest(dates: Map<Name, Date>, names: [Name]) -> Date? {
  claim (result is not none) == any name in names { dates.has(name) }

  names.filter(name => dates.has(name)).map(name => dates[name]).max()
}
