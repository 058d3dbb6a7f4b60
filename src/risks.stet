// Says what's at risk, which is where nothing is exposed yet but something may get out:
// - a name in the private folder that has no reveal date, as the audit found
// - a broken link in a secret folder, through which art would be saved in public
// - an entrance that would show art that's saved later in a secret place
part risks_proofs

import time { Date }
import ./campaign { Name }
import ./detours
import ./spelling
import ./survey { Entrance, Survey }
import ./tree { Entry, NodeId }

pub data Risk { path: Text, reason: Reason }

pub type Reason =
  | no_date
  | to_public_name
  | into_secret_folder(until: Date)
  | to_secret_file(until: Date)

// `approved` are the public files whose contents are approved. The risks are in no special order.
pub fn find(survey: Survey, approved: Set<NodeId>, undated: [Text]) -> List<Risk> {
  proved require are_files(survey, approved)

  // Nothing is missed, unless an exposure or something unread already stands for it.
  claim if result.is_empty() {
    undated.is_empty()
      and has_no_risky_link(survey, approved)
      and (is_sealed(survey, approved) or reaches_secret_contents(survey, approved))
  }

  // Nor is any public link missed that's waiting for a secret file to become a folder.
  claim if result.is_empty() and not reaches_secret_contents(survey, approved) {
    every id, _ in survey.public_routes.arrivals { not goes_on_from_secret_file(survey, id) }
  }

  // There's no false alarm.
  claim if undated.is_empty() and is_safe(survey, approved) { result.is_empty() }

  secret_side = undated.map(path => Risk { path, reason: :no_date })
    + links_to_public_names(survey)
      .map(link => Risk { path: spelling.secret_path_to(survey, link), reason: :to_public_name })

  taken = Set.of(secret_side.map(risk => risk.path))
  secrets = Secrets.new(survey, approved)
  public_side = secrets.at_entrances(taken)
  prove every id, _ in survey.public_routes.arrivals {
    if entrances_are_safe(survey, approved) {
      not touches_secret(survey, approved, id) and not goes_on_from_secret_file(survey, id)
    }
  } by {
    stays_outside(survey, approved, id)
  }

  secret_side + public_side
}

// The broken secret links whose first missing name would be public. Each has a node of its own.
fn links_to_public_names(survey: Survey) -> List<NodeId> {
  claim every id: NodeId { result.has(id) == is_link_to_public_name(survey, id) }

  folders = survey.public_routes.folders_by_path()
  missing = survey.public_routes.missing_names()
  survey.secret_routes.arrivals.keys().filter(
    id => survey.secret_routes.nodes[id].kind is :missing(name)
      and (folders.has(name.folder) or missing.has(name))
  )
}

// What an entrance is judged by.
type Secrets {
  survey: read Survey,
  approved: read Set<NodeId>,
  folders: Map<Text, NodeId>,  // These are by path, and include those that couldn't be listed.
  files: Map<Name, Date>,      // These are the names that have a line of their own.
  reported: Set<NodeId>,       // These are or lead to an exposure, or to a secret that's unread.
}
  claim every path: Text { @folders.has(path) == is_secret_folder(@survey, path) }
  claim every name: Name { @files.has(name) == @survey.private_names.has(name) }
  claim @reported.is_empty() or reaches_secret_contents(@survey, @approved)

fn Secrets.new(survey: Survey, approved: Set<NodeId>) -> Secrets {
  Secrets {
    survey,
    approved,
    folders: survey.secret_routes.folders_by_path(),
    files: dates_by_name(survey),
    reported: reported_secrets(survey, approved),
  }
}

// `taken` are the paths that are already at risk for another reason.
fn Secrets.at_entrances(self, taken: Set<Text>) -> List<Risk> {
  claim if entrances_are_safe(@survey, @approved) { result.is_empty() }
  claim if result.is_empty() and taken.is_empty() {
    every entrance: Entrance { not @must_list(entrance) }
  }

  entrances = @survey.entrances()
  var risks = List<Risk>()
  for at, entrance in entrances {
    invariant if risks.is_empty() and taken.is_empty() {
      every done in entrances[..at] { not @must_list(done) }
    }

    reason = @reason_for(entrance) else continue
    path = spelling.public_path_of(@survey, entrance)

    // These two cases don't give a path a second line.
    needs_free_path = reason is :to_secret_file(_) or @leads_nowhere(@survey.entry_of(entrance))
    if not (needs_free_path and taken.has(path)) { risks.push(Risk { path, reason }) }
  }

  risks
}

// An entrance has the first reason that applies. NOTES.md gives them in the same order.
fn Secrets.reason_for(self, entrance: Entrance) -> Reason? {
  proved require @survey.is_entrance(entrance)
  claim if @must_list(entrance) { result is not none }
  claim if result is not none { is_risky(@survey, @approved, entrance) }

  entry = @survey.entry_of(entrance)
  if @folder_behind(entry.node) is some(folder) {
    return :into_secret_folder(@survey.secret_until(folder))
  }

  // Art may yet replace a name on the way to an approved file, or to nowhere.
  is_approved = @approved.has(entry.node)
  if not (is_approved or @leads_nowhere(entry)) { return none }
  if @date_of_folders(entry.via) is some(until) { return :into_secret_folder(until) }

  // A file that the link goes on from may yet become a folder.
  file_passed = @file_passed(entry)
  if @date_of_folders(file_passed) is some(until) { return :into_secret_folder(until) }

  // A name may have a line of its own, but that doesn't count for a loop.
  if not is_approved and file_passed.is_empty() { return none }
  :to_secret_file(try @date_of_files(@own_name(entrance) + entry.via + file_passed))
}

// Returns the secret folder that the node is, or that its first missing name would lie in.
fn Secrets.folder_behind(self, node: NodeId) -> NodeId? {
  claim if result is not none { touches_secret(@survey, @approved, node) }
  claim if @reported.is_empty() and touches_secret(@survey, @approved, node) { result is not none }

  if @survey.is_secret(node) and not @approved.has(node) {
    return if @reported.has(node) { none } else { node }
  }

  :missing(name) = @survey.public_routes.nodes[node].kind else return none
  try @folders.get(name.folder)
}

fn Secrets.leads_nowhere(self, entry: Entry) -> Bool {
  @survey.public_routes.nodes[entry.node].kind is :nowhere(_)
}

// The file that the entry goes on from, if any.
fn Secrets.file_passed(self, entry: Entry) -> List<Name> {
  if @survey.public_routes.nodes[entry.node].kind is :nowhere(some(file)) { [file] } else { [] }
}

// This is for a name that's no link, whose `via` is empty. The public path's `via` has its name.
fn Secrets.own_name(self, entrance: Entrance) -> List<Name> {
  step = entrance else return []
  found = @survey.public_routes
  [Name { folder: found.nodes[step.folder].path, name: found.entry_at(step).name }]
}

// The latest date of the secret folders that these names lie in.
fn Secrets.date_of_folders(self, names: [Name]) -> Date? {
  claim (result is not none) == any name in names { is_secret_folder(@survey, name.folder) }

  names
    .filter(name => @folders.has(name.folder))
    .map(name => @survey.secret_until(@folders[name.folder]))
    .max()
}

// The latest date of the lines that these names have.
fn Secrets.date_of_files(self, names: [Name]) -> Date? {
  claim (result is not none) == any name in names { @survey.private_names.has(name) }

  names.filter(name => @files.has(name)).map(name => @files[name]).max()
}

// The reveals have the latest first, so a name that has several lines keeps its first date.
fn dates_by_name(survey: Survey) -> Map<Name, Date> {
  claim every name: Name { result.has(name) == survey.private_names.has(name) }

  var dates = Map<Name, Date>()
  for at, listed in survey.private_names {
    if listed is some(name) and not dates.has(name) { dates[name] = survey.reveals[at].date }
  }

  dates
}

fn reported_secrets(survey: Survey, approved: Set<NodeId>) -> Set<NodeId> {
  claim result.is_empty() or reaches_secret_contents(survey, approved)

  found = survey.public_routes
  contents = found.arrivals.keys().filter(
    id => survey.is_secret(id)
      and not approved.has(id)
      and found.nodes[id].kind is :file(_) | :unread(_)
  )
  if contents.is_empty() { return Set() }

  // That search leaves out the public folder, which leads to all of them. No other secret leads
  // through the public folder, unless that's secret too, and then it's the only entrance.
  var reported = detours.leading_to(found, contents)
  reported.add(survey.public_path.node)
  reported
}

// What the entrances lead to by way of a name in a secret folder. Approving such a file makes a
// risk, even if it's no secret.
pub fn linked_by_secret(survey: Survey) -> List<NodeId> {
  claim every id: NodeId { result.has(id) == is_linked_by_secret(survey, id) }

  folders = survey.secret_routes.folders_by_path()
  survey.entrances()
    .filter(entrance => survey.entry_of(entrance).via.any(name => folders.has(name.folder)))
    .map(entrance => survey.entry_of(entrance).node)
}
