// Decides what's exposed, and whether the campaign is clear. It uses no ports.
import time { Date }
import ./approvals { Approvals }
import ./audit { Audit, Unread }
import ./campaign { Name }
import ./contents { Digest, Readings }
import ./risks { Risk }
import ./routes { Routes, Step, is_route, misses_no_route, search }
import ./schedule { Reveal }
import ./tree { Entry, NodeId, Tree }

// What the public can reach, and what's still secret. The secret search has a start for each
// reveal.
pub type Survey {
  pub readonly public_routes: Routes,
  pub readonly secret_routes: Routes,
  pub readonly reveals: [Reveal],
  pub readonly public_path: read Entry,
  pub readonly private_names: [Name?],
}
  claim @public_routes.nodes == @secret_routes.nodes
  claim @public_routes.starts == [@public_path.node] and @secret_routes.starts.size == @reveals.size
  claim schedule.is_latest_first(@reveals)

// The step that takes a public name, or none for the public path itself.
pub type Entrance = Step?

// Something that should have been read, and wasn't.
pub data Gap { node: NodeId, why: Text }

// Secret files that all have the same contents, and the public files that give them away. The
// secrets have the latest date first, and the public files have the shortest path first.
pub data Leak { secrets: List<NodeId>, exposures: List<NodeId> }

spec fn Leak.pairs(self, file: NodeId, secret: NodeId) -> Bool {
  @exposures.has(file) and @secrets.has(secret)
}

// What would have been a leak, but for the approval with this note.
pub data Spared { note: Text, files: Leak }

pub data Findings {
  leaks: List<Leak>,
  risks: List<Risk> = [],
  gaps: List<Gap>,
  unaudited: List<Unread> = [],  // What the audit couldn't read, if it isn't a gap already.
  spared: List<Spared> = [],
}

pub type Verdict = clear | exposed | incomplete

// `reveals` are those that are still to come, one for each of the tree's private folders.
pub fn Survey.new(tree: Tree, reveals: [Reveal]) -> Survey {
  require tree.private_folders.size == reveals.size
  proved require schedule.is_latest_first(reveals)
  claim result.public_routes.nodes == tree.nodes and result.reveals == reveals
  claim result.public_routes.starts == [tree.public_path.node]
  claim result.secret_routes.starts == tree.private_folders
  claim result.public_path == tree.public_path and result.private_names == tree.private_names

  Survey {
    public_routes: search(tree.nodes, [tree.public_path.node]),
    secret_routes: search(tree.nodes, tree.private_folders),
    reveals,
    public_path: tree.public_path,
    private_names: tree.private_names,
  }
}

pub fn Survey.is_public(self, node: NodeId) -> Bool { @public_routes.arrivals.has(node) }

pub fn Survey.is_secret(self, node: NodeId) -> Bool { @secret_routes.arrivals.has(node) }

// Whether this is the public path, or a name in a public folder that isn't secret. Only by an
// entrance can the public get into anything secret.
pub spec fn Survey.is_entrance(self, entrance: Entrance) -> Bool {
  step = entrance else return true
  @is_public(step.folder)
    and not @is_secret(step.folder)
    and step.folder < @public_routes.nodes.size
    and step.entry < @public_routes.nodes[step.folder].entries.size
}

pub fn Survey.entrances(self) -> List<Entrance> {
  claim every entrance: Entrance { result.has(entrance) == @is_entrance(entrance) }

  var entrances: List<Entrance> = [none]
  for id, folder in @public_routes.nodes {
    if folder.entries.is_empty() or not @is_public(id) or @is_secret(id) { continue }
    for entry in 0..folder.entries.size {
      invariant every entrance: Entrance {
        entrances.has(entrance)
          == (@is_entrance(entrance)
            and (entrance is not some(step)
              or step.folder < id
              or (step.folder == id and step.entry < entry)))
      }

      entrances.push(Step { folder: id, entry })
    }
  }

  entrances
}

pub fn Survey.entry_of(self, entrance: Entrance) -> read Entry {
  // The code and its claims both ask this, so a slip here would go unnoticed by them.
  claim match entrance {
    some(step) => result == @public_routes.nodes[step.folder].entries[step.entry]
    none => result == @public_path
  }

  if entrance is some(step) { @public_routes.entry_at(step) } else { @public_path }
}

// Whether these steps lead from one of the private folders to the node.
pub spec fn Survey.holds(self, folder: Size, steps: [Step], node: NodeId) -> Bool {
  folder < @reveals.size
    and is_route(@secret_routes.nodes, @secret_routes.starts[folder], steps, node)
}

// The private folder that gives a secret its date, as a position in `reveals`.
pub fn Survey.holder_of(self, node: NodeId) -> Size { @secret_routes.arrivals[node].start }

pub fn Survey.secret_until(self, node: NodeId) -> Date {
  require @is_secret(node)

  // The date is that of a folder that holds the file, by the route that the report shows.
  claim if @secret_routes.route_to(node) returns steps {
    @holds(@holder_of(node), steps, node) and result == @reveals[@holder_of(node)].date
  }

  @reveals[@holder_of(node)].date
}

// A file under a private folder is secret, and at least until that folder's date.
pub proof fn takes_the_latest_date(survey: Survey, folder: Size, steps: [Step], file: NodeId) {
  require survey.holds(folder, steps, file)
  claim survey.is_secret(file) and survey.reveals[folder].date <= survey.secret_until(file)

  // The search prefers an earlier start, and that has a later date.
  misses_no_route(survey.secret_routes, folder, steps, file)
}

pub spec fn is_file_in(found: Routes, id: NodeId) -> Bool {
  found.arrivals.has(id) and id < found.nodes.size and found.nodes[id].kind is :file(_)
}

// Whether these are a public file and a different, secret file of the same size.
pub spec fn Survey.may_be_copy(self, file: NodeId, secret: NodeId) -> Bool {
  is_file_in(@public_routes, file)
    and is_file_in(@secret_routes, secret)
    and file != secret
    and @public_routes.nodes[file].kind == @secret_routes.nodes[secret].kind
}

// Whether these are a public file and a secret, and are the same file or have the same digest.
pub spec fn Survey.matches(self, readings: Readings, file: NodeId, secret: NodeId) -> Bool {
  is_file_in(@public_routes, file)
    and is_file_in(@secret_routes, secret)
    and (file == secret
      or (readings.get(file) is some(:digest(_)) and readings.get(file) == readings.get(secret)))
}

// Whether this is a public file that was read, and has contents that are approved.
pub spec fn Survey.is_approved(self, readings: Readings, approvals: Approvals, id: NodeId) -> Bool {
  is_file_in(@public_routes, id)
    and readings.get(id) is some(:digest(digest))
    and approvals.has(digest)
}

pub spec fn Survey.exposes(
  self,
  readings: Readings,
  approvals: Approvals,
  file: NodeId,
  secret: NodeId,
) -> Bool {
  @matches(readings, file, secret) and not @is_approved(readings, approvals, file)
}

spec fn Survey.are_all_leaks(
  self,
  readings: Readings,
  approvals: Approvals,
  leaks: [Leak],
) -> Bool {
  every file: NodeId, secret: NodeId {
    @exposes(readings, approvals, file, secret) == any leak in leaks { leak.pairs(file, secret) }
  }
}

spec fn Survey.are_all_spared(
  self,
  readings: Readings,
  approvals: Approvals,
  spared: [Spared],
) -> Bool {
  every file: NodeId, secret: NodeId {
    (@matches(readings, file, secret) and @is_approved(readings, approvals, file))
      == any each in spared { each.files.pairs(file, secret) }
  }
}

spec fn Survey.rules_out_copies(self, readings: Readings, approvals: Approvals) -> Bool {
  every file: NodeId, secret: NodeId {
    if is_file_in(@public_routes, file) and is_file_in(@secret_routes, secret) {
      @public_routes.nodes[file].kind != @secret_routes.nodes[secret].kind
        or @is_approved(readings, approvals, file)
        or (readings.get(file) is some(:digest(seen))
          and readings.get(secret) is some(:digest(hidden))
          and seen != hidden)
    }
  }
}

spec fn Survey.has_nothing_unread(self) -> Bool {
  every id, node in @public_routes.nodes {
    (if @is_public(id) or @is_secret(id) { node.kind is not :unread(_) })
      and if id == @public_path.node { node.kind is :folder | :file(_) }
  }
}

pub spec fn Survey.is_gap(self, readings: Readings, id: NodeId) -> Bool {
  (@is_public(id) or @is_secret(id))
    and @public_routes.nodes.get(id) is some(node)
    and (node.kind is :unread(_)
      or (id == @public_path.node and node.kind is :missing(_) | :nowhere(_))
      or readings.get(id) is some(:failed(_)))
}

// Most files needn't be read, as nothing on the other side has their size.
pub fn Survey.files_to_compare(self) -> List<NodeId> {
  claim every file: NodeId, secret: NodeId {
    if @may_be_copy(file, secret) { result.has(file) and result.has(secret) }
  }

  public_files = files_by_size(@public_routes)
  secret_files = files_by_size(@secret_routes)
  var files = Set<NodeId>()
  for size, secrets in secret_files {
    invariant every file: NodeId, secret: NodeId {
      if @may_be_copy(file, secret)
          and @secret_routes.nodes[secret].kind is :file(its_size)
          and not _rest.has(its_size) {
        files.has(file) and files.has(secret)
      }
    }

    candidates = public_files.get(size) else continue
    is_only_itself = secrets.size == 1 and candidates == secrets
    if is_only_itself { continue }
    files.extend(candidates)
    files.extend(secrets)
  }

  files.keys()
}

// The files that may need no comparing, but whose approval would change the report.
pub fn Survey.files_to_identify(self) -> List<NodeId> {
  claim every id: NodeId {
    if is_file_in(@public_routes, id) and (@is_secret(id) or risks.is_linked_by_secret(self, id)) {
      result.has(id)
    }
  }

  found = @public_routes
  secrets = found.arrivals.keys().filter(id => @is_secret(id))
  linked = risks.linked_by_secret(self)
  Set.of(secrets + linked).keys().filter(id => found.nodes[id].kind is :file(_))
}

fn Survey.approved_files(self, readings: Readings, approvals: Approvals) -> Set<NodeId> {
  claim every id: NodeId { result.has(id) == @is_approved(readings, approvals, id) }

  var files = Set<NodeId>()
  for id, reading in readings {
    if reading is :digest(digest) and approvals.has(digest) and @is_public(id) {
      if @public_routes.nodes[id].kind is :file(_) { files.add(id) }
    }
  }

  files
}

fn files_by_size(found: Routes) -> Map<Int, List<NodeId>> {
  claim every id, node in found.nodes {
    if found.arrivals.has(id) and node.kind is :file(size) {
      result.has(size) and result[size].has(id)
    }
  }

  var files = Map<Int, List<NodeId>>()
  for id, node in found.nodes {
    if found.arrivals.has(id) and node.kind is :file(size) {
      files.get_or_insert(size, []).push(id)
    }
  }

  files
}

// `changed` is a node that has changed since the scan, if any has.
pub fn Survey.findings(
  self,
  readings: Readings,
  changed: NodeId? = none,
  audit: Audit = Audit {},
  approvals: Approvals = Map(),
) -> Findings {
  proved require every file: NodeId, secret: NodeId {
    if @may_be_copy(file, secret) { readings.has(file) and readings.has(secret) }
  }

  // Every exposure is reported, and nothing else is. So is all that an approval spared.
  claim @are_all_leaks(readings, approvals, result.leaks)
  claim @are_all_spared(readings, approvals, result.spared)

  // The campaign is never clear while a reachable folder remains unread, or has changed.
  claim if result.verdict() is :clear { @has_nothing_unread() and changed is none }

  // Nor is it clear unless each public file is approved, or is known to differ from each secret.
  claim if result.verdict() is :clear { @rules_out_copies(readings, approvals) }

  // Nor while something in the private folder has no reveal date, or may have none.
  claim if result.verdict() is :clear { audit.is_clean() }

  // Nor while a file that's saved in a secret folder could become public.
  claim if result.verdict() is :clear { risks.is_safe(self, @approved_files(readings, approvals)) }

  // Nor while any public link is waiting for a secret file to become a folder.
  claim if result.verdict() is :clear {
    every id, _ in @public_routes.arrivals { not risks.goes_on_from_secret_file(self, id) }
  }

  // There's no false alarm, and a gap doesn't drown out an exposure.
  claim (result.verdict() is :exposed)
    == any file: NodeId, secret: NodeId { @exposes(readings, approvals, file, secret) }

  claim if result.verdict() is :incomplete {
    changed is not none
      or not audit.is_clean()
      or not risks.is_safe(self, @approved_files(readings, approvals))
      or any id, _ in @public_routes.nodes { @is_gap(readings, id) }
  }

  // All that wasn't read is listed, and nothing else is.
  claim every id, _ in @public_routes.nodes {
    (@is_gap(readings, id) or changed == id) == any gap in result.gaps { gap.node == id }
  }

  var gaps = @gaps(readings)
  if changed is some(node) { gaps.push(Gap { node, why: "it changed during the survey" }) }
  (leaks, spared) = @matching_files(readings, approvals)
  prove if not leaks.is_empty() {
    @exposes(readings, approvals, leaks[0].exposures[0], leaks[0].secrets[0])
  }

  gap_paths = Set.of(gaps.map(gap => @public_routes.nodes[gap.node].path))
  Findings {
    leaks,
    risks: risks.find(self, @approved_files(readings, approvals), audit.undated),
    gaps,
    unaudited: audit.unread.filter(unread => not gap_paths.has(unread.place.path)),
    spared,
  }
}

// What a file gives away. One that wasn't read can still match itself.
type Material = contents(Digest) | itself(NodeId)

fn material_of(readings: Readings, file: NodeId) -> Material {
  if readings.get(file) is some(:digest(digest)) { :contents(digest) } else { :itself(file) }
}

fn files_by_material(found: Routes, readings: Readings) -> Map<Material, List<NodeId>> {
  claim every id: NodeId {
    if is_file_in(found, id) {
      result.get(material_of(readings, id)) is some(files) and files.has(id)
    }
  }

  claim every material, files in result {
    not files.is_empty() and every id in files {
      is_file_in(found, id) and material_of(readings, id) == material
    }
  }

  found.arrivals.keys()
    .filter(id => found.nodes[id].kind is :file(_))
    .group_by(id => material_of(readings, id))
}

fn Survey.matching_files(
  self,
  readings: Readings,
  approvals: Approvals,
) -> (List<Leak>, List<Spared>) {
  claim @are_all_leaks(readings, approvals, result.0)
  claim @are_all_spared(readings, approvals, result.1)
  claim every leak in result.0 {
    not leak.exposures.is_empty() and not leak.secrets.is_empty()
  }

  secret_files = files_by_material(@secret_routes, readings)
  public_files = files_by_material(@public_routes, readings)
  leaks = public_files.filter_map((material, exposures) => {
    if material is :contents(digest) and approvals.has(digest) { return none }
    Leak { secrets: try secret_files.get(material), exposures }
  })

  spared = approvals.filter_map((digest, note) => Spared {
    note,
    files: Leak {
      secrets: try secret_files.get(:contents(digest)),
      exposures: try public_files.get(:contents(digest)),
    },
  })

  (leaks, spared)
}

fn Survey.gaps(self, readings: Readings) -> List<Gap> {
  claim every id: NodeId {
    @is_gap(readings, id) == any gap in result { gap.node == id }
  }

  var gaps = List<Gap>()
  for id, node in @public_routes.nodes {
    if not (@is_public(id) or @is_secret(id)) { continue }
    if node.kind is :unread(why) { gaps.push(Gap { node: id, why }) }
    if id == @public_path.node and node.is_absent() {
      gaps.push(Gap { node: id, why: "it doesn't exist" })
    }

    if readings.get(id) is some(:failed(why)) { gaps.push(Gap { node: id, why }) }
  }

  gaps
}

pub fn Findings.verdict(self) -> Verdict {
  if not @leaks.is_empty() { return :exposed }
  if @risks.is_empty() and @gaps.is_empty() and @unaudited.is_empty() {
    :clear
  } else {
    :incomplete
  }
}
