// Checks that each name in the private folder has a reveal date. It opens no files, and makes
// nothing secret.
import ./campaign { Campaign, Destination, Visit, join, leads_outside }
import ./schedule { Reveal }
import ./tree { Stamp, stamp_of }

const default_folder = "private"

// `shown` is a path from the private folder as the user spelled it. `path` is where that really is.
pub data Place { shown: Text, path: Text }

pub data Unread { place: Place, why: Text }

pub data Audit {
  undated: List<Text> = [],
  unread: List<Unread> = [],
  folders: Map<Text, Stamp> = Map(),  // Those that were looked into, for a second audit to compare.
}

pub spec fn Audit.is_clean(self) -> Bool { @undated.is_empty() and @unread.is_empty() }

// The names that were met in following a path. Each is a path from the campaign folder, with no
// link before its last name.
data Way {
  passed: List<Text>,  // The folders and links that the path goes on from.
  named: List<Text>,   // The path's last name, and each that links lead on to.
  end: End,
}

type End = reached(Destination) | failed(why: Text)

fn way_of(campaign: Campaign, folder: Str, path: Str) -> Way {
  var visits = List<Visit>(), passed = List<Text>(), named = List<Text>()
  end = End.reached(campaign.follow(folder, path, edit visits)) catch e { :failed("{e.reason}") }
  for visit in take visits {
    if visit.is_last { named.push(visit.path) } else { passed.push(visit.path) }
  }

  // A path such as `.` or `a/..` leads to a folder without ending in its name.
  if end is :reached(:inside(real_path, _, _)) { named.push_unique(real_path) }
  Way { passed, named, end }
}

// What the schedule's lines name or lead to, and what they pass through.
data Lines { dated: Set<Text> = Set(), passed: Set<Text> = Set() }

fn follow_lines(campaign: Campaign, reveals: [Reveal]) -> Lines {
  var lines = Lines {}
  for listed in reveals {
    way = way_of(campaign, "", listed.folder)
    lines.dated.extend(way.named)
    lines.passed.extend(way.passed)
  }

  lines
}

spec fn is_within(path: Str, folder: Str) -> Bool {
  folder.is_empty() or path == folder or (path.starts_with(folder) and path.get(folder.size) == '/')
}

// Whether a line gives a date to the path, or to a folder above it.
fn Lines.gives_date(self, path: Str) -> Bool {
  claim if result {
    any dated in @dated { is_within(path, dated) }
  }

  for at, byte in path.bytes {
    if byte == '/' and @dated.has(path[..at]) { return true }
  }

  @dated.has(path) or @dated.has("")
}

type Standing = dated | undated | look_inside(path: Text, Stamp) | unread(why: Text)

// The private folder itself is looked into whether or not a line passes through it.
fn Lines.standing_of(self, way: Way, is_top: Bool = false) -> Standing {
  if way.named.any(name => @gives_date(name)) { return :dated }
  is_passed = is_top or way.named.any(name => @passed.has(name))
  match way.end {
    :failed(why) => :unread(why)
    :reached(:inside(path, details, _)) if is_passed and details.kind is :folder =>
      :look_inside(path, stamp_of(details))
    :reached(:outside(target)) if is_passed => :unread(leads_outside(target))
    :reached(_) => :undated
  }
}

// Whether the name was found to have a date, or to lead to one of these folders.
spec fn is_covered(lines: Lines, folders: Map<Text, Stamp>, folder: Str, name: Str) -> Bool {
  any way_of(_, from, followed) returned way {
    from == folder
      and followed == name
      and (way.named.any(each => lines.gives_date(each))
        or (way.end is :reached(:inside(path, _, _)) and folders.has(path)))
  }
}

spec fn was_checked(lines: Lines, folders: Map<Text, Stamp>, folder: Str) -> Bool {
  any Campaign.list(_, path) returned listing {
    path == folder and every name in listing.names { is_covered(lines, folders, folder, name) }
  }
}

// `reveals` are all of the schedule's, past or future. `named_folder` is the private folder, if the
// user gave one. Each folder is looked into once, by its shortest path.
pub fn check(campaign: Campaign, reveals: [Reveal], named_folder: Text?) -> Audit {
  // If it finds nothing, the private folder has a date or was listed, and so has each name in a
  // folder that was listed. Only the default folder may be missing.
  claim if result.is_clean() {
    (named_folder is none and any way_of(_, _, path) returned way {
      path == default_folder and way.end is :reached(:missing(_) | :nowhere(_, _))
    })
      or any follow_lines(_, followed) returned lines {
        followed == reveals
          and is_covered(lines, result.folders, "", named_folder else default_folder)
          and every folder, _ in result.folders { was_checked(lines, result.folders, folder) }
      }
  }

  top = named_folder else default_folder
  top_place = Place { shown: top, path: top }
  top_way = way_of(campaign, "", top)
  if top_way.end is :reached(:missing(_) | :nowhere(_, _)) {
    if named_folder is none { return Audit {} }
    return Audit { unread: [Unread { place: top_place, why: "it doesn't exist" }] }
  }

  lines = follow_lines(campaign, reveals)
  var audit = Audit {}, waiting = Deque<Place>()
  audit.record(top_place, lines.standing_of(top_way, is_top: true), edit waiting)
  while waiting.pop_front() is some(folder) {
    invariant if audit.is_clean() { is_covered(lines, audit.folders, "", top) }
    invariant if audit.is_clean() {
      every path, _ in audit.folders {
        is_waiting(waiting, path) or was_checked(lines, audit.folders, path)
      }
    }

    audit.look_inside(campaign, lines, folder, edit waiting)
  }

  audit
}

spec fn is_waiting(waiting: Deque<Place>, path: Str) -> Bool {
  any place in waiting { place.path == path }
}

// Whether nothing was lost, and each folder that's new is waiting.
spec fn only_adds(
  before: Audit,
  waited: Deque<Place>,
  after: Audit,
  waiting: Deque<Place>,
) -> Bool {
  (before.is_clean() or not after.is_clean())
    and (every path, _ in before.folders { after.folders.has(path) })
    and (every place in waited { is_waiting(waiting, place.path) })
    and every path, _ in after.folders { before.folders.has(path) or is_waiting(waiting, path) }
}

fn Audit.look_inside(
  edit self,
  campaign: Campaign,
  lines: Lines,
  folder: Place,
  edit waiting: Deque<Place>,
) {
  claim only_adds(old self, old waiting, self, waiting)
  claim if @is_clean() { was_checked(lines, @folders, folder.path) }

  listing = campaign.list(folder.path) catch e {
    @unread.push(Unread { place: folder, why: "{e.reason}" })
    return
  }

  for at, name in listing.names {
    invariant if @is_clean() {
      every done in listing.names[..at] { is_covered(lines, @folders, folder.path, done) }
    }

    place = Place {
      shown: join(folder.shown.trim_suffix("/"), name),
      path: join(folder.path, name),
    }

    @record(place, lines.standing_of(way_of(campaign, folder.path, name)), edit waiting)
  }
}

// A name that moves during an audit can dodge it, so a later one has to see just the same.
pub fn Audit.confirm(edit self, later: Audit, named_folder: Text?) {
  claim if @is_clean() {
    (old self).is_clean() and later.is_clean() and old self == later
  }

  if self == later { return }
  top = named_folder else default_folder
  @unread.push(Unread {
    place: Place { shown: top, path: top },
    why: "it changed during the survey",
  })
}

fn Audit.record(edit self, take place: Place, standing: Standing, edit waiting: Deque<Place>) {
  claim only_adds(old self, old waiting, self, waiting)
  claim if @is_clean() {
    standing is :dated or (standing is :look_inside(path, _) and @folders.has(path))
  }

  match standing {
    :dated => {}
    :undated => @undated.push(place.shown)
    :unread(why) => @unread.push(Unread { place, why })
    :look_inside(path, stamp) => if not @folders.has(path) {
      @folders[path] = stamp
      waiting.push_back(Place { shown: place.shown, path })
    }
  }
}
