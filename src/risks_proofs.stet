// What the claims mean by a campaign in which nothing is at risk.
part of risks

pub spec fn is_safe(survey: Survey, approved: Set<NodeId>) -> Bool {
  is_sealed(survey, approved) and has_no_risky_link(survey, approved)
}

// Whether the public reaches no secret but approved files, and no broken link into a secret folder.
spec fn is_sealed(survey: Survey, approved: Set<NodeId>) -> Bool {
  every id, _ in survey.public_routes.arrivals { not touches_secret(survey, approved, id) }
}

spec fn touches_secret(survey: Survey, approved: Set<NodeId>, id: NodeId) -> Bool {
  (survey.secret_routes.arrivals.has(id) and not approved.has(id))
    or (survey.public_routes.nodes.get(id) is some(node)
      and node.kind is :missing(name)
      and is_secret_folder(survey, name.folder))
}

spec fn is_secret_folder(survey: Survey, path: Str) -> Bool {
  survey.secret_routes.reaches_folder(path)
}

// Whether the public reaches a secret file that isn't approved, or a secret that's unread.
spec fn reaches_secret_contents(survey: Survey, approved: Set<NodeId>) -> Bool {
  any id, node in survey.public_routes.nodes {
    survey.is_public(id)
      and survey.is_secret(id)
      and not approved.has(id)
      and node.kind is :file(_) | :unread(_)
  }
}

spec fn has_no_risky_link(survey: Survey, approved: Set<NodeId>) -> Bool {
  (every id: NodeId { not is_link_to_public_name(survey, id) })
    and every entrance: Entrance { not has_risky_way(survey, approved, entrance) }
}

spec fn is_link_to_public_name(survey: Survey, id: NodeId) -> Bool {
  survey.is_secret(id)
    and survey.public_routes.nodes.get(id) is some(node)
    and node.kind is :missing(name)
    and would_be_public(survey, name)
}

// Whether the public could get to a file that was saved under this name, which is now missing.
spec fn would_be_public(survey: Survey, name: Name) -> Bool {
  survey.public_routes.reaches_folder(name.folder) or any id, node in survey.public_routes.nodes {
    survey.is_public(id) and node.kind == :missing(name)
  }
}

spec fn entrances_are_safe(survey: Survey, approved: Set<NodeId>) -> Bool {
  every entrance: Entrance { not is_risky(survey, approved, entrance) }
}

spec fn is_risky(survey: Survey, approved: Set<NodeId>, entrance: Entrance) -> Bool {
  survey.is_entrance(entrance)
    and (touches_secret(survey, approved, survey.entry_of(entrance).node)
      or has_risky_way(survey, approved, entrance))
}

// An entrance that touches a secret may be left to the exposure or the unread place behind it.
spec fn Secrets.must_list(self, entrance: Entrance) -> Bool {
  has_risky_way(@survey, @approved, entrance)
    or (@reported.is_empty() and is_risky(@survey, @approved, entrance))
}

// Whether art could get out by taking the place of a name on the entrance's way.
spec fn has_risky_way(survey: Survey, approved: Set<NodeId>, entrance: Entrance) -> Bool {
  if not survey.is_entrance(entrance) { return false }
  entry = survey.entry_of(entrance)
  node = survey.public_routes.nodes.get(entry.node) else return false
  ((approved.has(entry.node) or node.kind is :nowhere(_)) and goes_by_secret_folder(survey, entry))
    or ((approved.has(entry.node) or node.kind is :nowhere(some(_)))
      and goes_by_secret_file(survey, entrance, entry))
    or goes_on_from_secret_file(survey, entry.node)
}

spec fn goes_by_secret_folder(survey: Survey, entry: Entry) -> Bool {
  any name in entry.via { is_secret_folder(survey, name.folder) }
}

// Whether the entrance is, or links to, a name that has a line of its own.
spec fn goes_by_secret_file(survey: Survey, entrance: Entrance, entry: Entry) -> Bool {
  (any name in entry.via { survey.private_names.has(name) })
    or (entrance is some(step)
      and survey.public_routes.nodes.get(step.folder) is some(folder)
      and survey.private_names.has(Name { folder: folder.path, name: entry.name }))
}

// Whether the node is a link that goes on from a file that lies in a secret folder, or has a line
// of its own.
pub spec fn goes_on_from_secret_file(survey: Survey, id: NodeId) -> Bool {
  survey.public_routes.nodes.get(id) is some(node)
    and node.kind is :nowhere(some(file))
    and (is_secret_folder(survey, file.folder) or survey.private_names.has(file))
}

pub spec fn is_linked_by_secret(survey: Survey, id: NodeId) -> Bool {
  any entrance: Entrance {
    survey.is_entrance(entrance)
      and survey.entry_of(entrance).node == id
      and goes_by_secret_folder(survey, survey.entry_of(entrance))
  }
}

spec fn are_files(survey: Survey, approved: Set<NodeId>) -> Bool {
  every id in approved {
    survey.public_routes.nodes.get(id) is some(node) and node.kind is :file(_)
  }
}

// The first node on a route that touches a secret is just behind an entrance.
proof fn stays_outside(survey: Survey, approved: Set<NodeId>, node: NodeId) {
  require survey.is_public(node) and are_files(survey, approved)
  require entrances_are_safe(survey, approved)
  claim not touches_secret(survey, approved, node) and not goes_on_from_secret_file(survey, node)
  decreases survey.public_routes.arrivals[node].length

  entrance = survey.public_routes.arrivals[node].last_step
  if entrance is some(step) { stays_outside(survey, approved, step.folder) }
  prove survey.is_entrance(entrance) and survey.entry_of(entrance).node == node
}
