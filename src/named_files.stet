// Finds the public names that lead to an approved file or go on from any file, and are or link to a
// name that the schedule keeps secret by itself. Art that took that name's place would be public.
import time { Date }
import ./campaign { Name }
import ./routes { Step }
import ./survey { Survey }
import ./tree { Entry, Node, NodeId }

// `step` takes the name that's at risk, and is none for the public folder itself.
pub data NamedFile { step: Step?, until: Date }

spec fn is_named(survey: Survey, name: Name) -> Bool {
  any listed in survey.private_names { listed == name }
}

spec fn is_by_name(survey: Survey, via: [Name], node: NodeId) -> Bool {
  (any name in via { is_named(survey, name) })
    or (survey.blocker_of(node) is some(file) and is_named(survey, file))
}

spec fn has_named_way(survey: Survey, folder: Node, entry: Entry) -> Bool {
  is_named(survey, Name { folder: folder.path, name: entry.name })
    or is_by_name(survey, entry.via, entry.node)
}

// Whether the public path, or a name in a public folder that isn't secret, leads to the node, and
// is or links to a name that has a line of its own.
pub spec fn is_reached_by_name(survey: Survey, node: NodeId) -> Bool {
  (survey.public_path.node == node and is_by_name(survey, survey.public_path.via, node))
    or any id, folder in survey.public_routes.nodes {
      survey.is_public(id) and not survey.is_secret(id) and any entry in folder.entries {
        entry.node == node and has_named_way(survey, folder, entry)
      }
    }
}

pub spec fn is_blocked_by_name(survey: Survey, node: NodeId) -> Bool {
  survey.blocker_of(node) is not none and is_reached_by_name(survey, node)
}

// Whether a link to the node meets a file that may be holding the place of real art.
fn is_held(survey: Survey, approved: Set<NodeId>, node: NodeId) -> Bool {
  approved.has(node) or survey.blocker_of(node) is not none
}

pub fn find(survey: Survey, approved: Set<NodeId>) -> List<NamedFile> {
  claim result.is_empty() == every node: NodeId {
    if is_held(survey, approved, node) { not is_reached_by_name(survey, node) }
  }

  dates = dates_by_name(survey)
  survey.entrances().filter_map(step => {
    entry = survey.entry_of(step)
    if not is_held(survey, approved, entry.node) { return none }
    until = match step {
      some(taken) => date_of_way(survey, dates, survey.public_routes.nodes[taken.folder], entry)
      none => latest(dates, entry.via, survey.blocker_of(entry.node))
    }

    NamedFile { step, until: try until }
  })
}

// The reveals have the latest first, so a name that has several lines keeps its first date.
fn dates_by_name(survey: Survey) -> Map<Name, Date> {
  claim every name: Name { result.has(name) == is_named(survey, name) }

  var dates = Map<Name, Date>()
  for at, listed in survey.private_names {
    if listed is some(name) and not dates.has(name) { dates[name] = survey.reveals[at].date }
  }

  dates
}

fn date_of_way(survey: Survey, dates: Map<Name, Date>, folder: Node, entry: Entry) -> Date? {
  proved require every name: Name { dates.has(name) == is_named(survey, name) }
  claim (result is not none) == has_named_way(survey, folder, entry)

  own_name = Name { folder: folder.path, name: entry.name }
  latest(dates, [own_name] + entry.via, survey.blocker_of(entry.node))
}

fn latest(dates: Map<Name, Date>, via: [Name], blocker: Name?) -> Date? {
  claim (result is not none)
    == ((any name in via { dates.has(name) }) or (blocker is some(file) and dates.has(file)))

  var names = copy via
  if blocker is some(file) { names.push(file) }
  names.filter(name => dates.has(name)).map(name => dates[name]).max()
}
