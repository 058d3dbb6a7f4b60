// The campaign folder on disk. Links are followed here, one name at a time, and never by the
// kernel, so that no link can lead a read out of the folder.
import file_details
import io
import system
import unix { Metadata }
import ./tree { Stamp, stamp_of }

// Linux gives up on a path after following this many links.
const max_links = 40

// A longer path is opened a piece at a time. The library can take one whole, but in a time that
// grows with the square of its length.
const max_piece_bytes = 1000

pub type Campaign {
  top: io.Folder,
  home: List<Text>,    // The names in its real, absolute path.
  alias: List<Text>?,  // The same for the path that the user gave, if that was absolute.
  link: Stamp?,        // This is there if that path's last name is a link.
}

// A name, and the path of the folder that has it or would have it. That folder is inside.
pub data Name { folder: Text, name: Text }

// A link or a folder that a path went by, as it was then.
pub data Waypoint { path: Text, stamp: Stamp, kind: WaypointKind }

// On a disk with a coarse clock, a link that replaces another may have its stamp. Their targets can
// still tell them apart.
pub type WaypointKind = link(target: Text) | folder(modified: system.FileTime)

// A name inside the campaign that was met in following a path.
pub data Visit {
  path: Text,
  is_last: Bool,  // No other name was left to follow. If it's a link, there are then more.
  stamp: Stamp,
  kind: WaypointKind?,  // This is none for a file, and for a link that wasn't followed.
}

pub fn Visit.is_link(self) -> Bool { @kind is some(:link(_)) }

pub fn Visit.into_waypoint(take self) -> Waypoint? {
  claim (result is none) == ((old self).kind is none)
  claim if result is some(made) {
    made.path == (old self).path and made.kind == (old self).kind
  }

  Visit { path, stamp, kind, .. } = take self
  Waypoint { path, stamp, kind: try kind }
}

// Where a path leads. A path that's inside starts at the campaign folder, and has no link in it.
pub type Destination =
  | inside(path: Text, Metadata, links: List<Name>)  // These links were followed on the way.
  | outside(absolute_path: Text)
  | missing(Name)                            // This is the first name on the way that's missing.
  | nowhere(links: List<Name>, file: Name?)  // It loops, or else goes on from this file.

// Each link on the way to a file or to nowhere, and then the own name of a file that's reached.
pub fn Destination.via(self) -> List<Name> {
  match self {
    :inside(path, details, links) if details.kind is :file => links + [name_at(path)]
    :nowhere(links, _) => Set.of(links).keys()  // A loop meets the same links many times.
    else => []
  }
}

pub fn leads_outside(target: Str) -> Text { "it leads outside the campaign folder, to {target}" }

pub fn Campaign.open(path: Path) -> Campaign {
  given = path.display()
  link = link_stamp(path)
  Campaign {
    top: io.Folder.open_to_read(path),
    home: names_in(io.real_path(path)),
    alias: if given.starts_with("/") { names_in(given) } else { none },
    link,
  }
}

fn link_stamp(path: Path) -> Stamp? {
  details = try file_details.metadata(path, follow: false)
  if details.kind is :link { stamp_of(details) } else { none }
}

// Whether the path that was opened still leads to this folder, by the same link and real path.
pub fn Campaign.is_still_at(self, path: Path) -> Bool {
  now = file_details.metadata(path, follow: true) else return false
  now.is_same_file(file_details.metadata_of(@top))
    and names_in(io.real_path(path)) == @home
    and link_stamp(path) == @link
}

pub type Listing {
  pub readonly names: List<Text>,  // These are in order.
  subfolder: io.Folder?,           // This is none for the campaign folder, which is already open.
}

// Lists the folder at a path that's inside.
pub fn Campaign.list(self, path: Str) -> Listing {
  claim if succeeds {
    any io.Folder.list_names returned names { names == result.names }
  }

  if path.is_empty() { return Listing { names: @top.list_names(), subfolder: none } }
  subfolder = @near(path, (above, rest) => above.subfolder(rest))
  names = subfolder.list_names()
  Listing { names, subfolder }
}

// Describes one of the names that were listed, without following it if it's a link.
pub fn Campaign.look_at(self, listing: Listing, name: Str) -> Metadata {
  folder = listing.subfolder else @top
  file_details.metadata_in(folder, name) else fail folder.error(name, :changed)
}

// A regular file that's inside, and the links that led to it.
pub data FoundFile { path: Text, details: Metadata, links: List<Visit> }

// Follows a path that has to lead to a regular file that's inside. A pipe could hang its reader.
pub fn Campaign.find_file(self, path: Str) -> FoundFile {
  var visits = List<Visit>()
  match @follow("", path, edit visits) {
    :inside(real_path, details, _) if details.kind is :file => FoundFile {
      path: real_path,
      details,
      links: visits.filter(each => each.is_link()),
    }
    :inside(_, details, _) if details.kind is :folder => fail @top.error(path, :is_folder)
    :inside(_, _, _) => fail @top.error(path, :not_file)
    :outside(_) => fail @top.error(path, :denied)
    :missing(_) | :nowhere(_, _) => fail @top.error(path, :missing)
  }
}

pub fn Campaign.open_file(self, path: Str) -> io.File {
  @near(path, (above, rest) => above.open(rest))
}

// Takes another look at a waypoint. Returns none if the name is no longer one.
pub fn Campaign.waypoint_at(self, path: Str) -> Waypoint? {
  details = try @metadata(path)
  kind: WaypointKind = match details.kind {
    :link => :link(@link_target(path))
    :folder => :folder(details.modified)
    else => return none
  }

  Waypoint { path, stamp: stamp_of(details), kind }
}

fn Campaign.metadata(self, path: Str) -> Metadata? {
  claim if succeeds { file_details.metadata_in returned result }

  @near(path, (above, rest) => file_details.metadata_in(above, rest))
}

fn Campaign.link_target(self, path: Str) -> Text {
  system.decode_file_name(@near(path, (above, rest) => file_details.link_target_in(above, rest)))
}

// Calls `f` with a folder on the way to `path`, and the short rest of the way.
fn Campaign.near<T: Owned>(self, path: Str, f: fn(io.Folder, Str) -> T fails io.Error) -> T {
  var cut = piece_end(path, 0) else return f(@top, path)
  var above = @top.subfolder(path[..cut])
  while piece_end(path, cut + 1) is some(next_cut) {
    above = above.subfolder(path[cut + 1..next_cut])
    cut = next_cut
  }

  f(above, path[cut + 1..])
}

// Finds the slash that ends the piece that begins at `from`, unless that piece is the last.
fn piece_end(path: Str, from: Size) -> Size? {
  if path.size - from <= max_piece_bytes { return none }
  from + try path.bytes[from..from + max_piece_bytes].find_last('/')
}

pub fn join(folder: Str, name: Str) -> Text {
  if folder.is_empty() { name } else { "{folder}/{name}" }
}

pub fn name_at(path: Str) -> Name {
  (folder, some(name)) = path.cut_last('/') else return Name { folder: "", name: path }
  Name { folder, name }
}

fn names_in(path: Str) -> List<Text> { path.split('/').filter(is_name).map(name => Text(name)) }

fn is_name(part: Str) -> Bool { part != "" and part != "." }

// A path that's being followed.
type Trail {
  at: List<Text>,          // The real, absolute path so far.
  ahead: List<Text> = [],  // The parts that are left, with the next one last.
}

// Works out where `path` leads from `folder`, which has to be a path that's inside. The path may
// climb above the campaign and come back down, since the way down is known without looking.
pub fn Campaign.resolve(self, folder: Str, path: Str) -> Destination {
  var visits = List<Visit>()
  @follow(folder, path, edit visits)
}

// The same, and it adds each name that it meets to `visits`, which keeps them even if it fails.
pub fn Campaign.follow(self, folder: Str, path: Str, edit visits: List<Visit>) -> Destination {
  // A path that couldn't be followed is never taken for one that leads nowhere.
  claim if succeeds {
    Campaign.metadata never failed and Campaign.link_target never failed
  }

  // No link is followed without being recorded.
  claim every Campaign.link_target(_, followed) returned target {
    any each in visits { each.path == followed and each.kind == :link(target) }
  }

  var trail = Trail { at: @home + names_in(folder) }, links = List<Name>()
  @turn_onto(edit trail, path)
  while trail.ahead.pop() is some(part) {
    if not is_name(part) { continue }
    if part == ".." {
      _ = trail.at.pop()
      continue
    }

    trail.at.push(part)
    if trail.at.size <= @home.size {
      if part != @home[trail.at.size - 1] { return trail.outside() }
      continue
    }

    here = trail.at[@home.size..].join("/")
    details = @metadata(here) else return :missing(name_at(here))
    allows_slash = details.kind is :folder | :link
    is_last = if allows_slash { not trail.ahead.any(is_name) } else { trail.ahead.is_empty() }
    stamp = stamp_of(details)
    if details.kind is :folder {
      visits.push(Visit { path: here, is_last, stamp, kind: :folder(details.modified) })
      continue
    }

    visits.push(Visit { path: here, is_last, stamp, kind: none })
    if details.kind is not :link {
      // Not even a slash may follow the name of a file.
      return if is_last { :inside(here, details, links) } else { :nowhere(links, name_at(here)) }
    }

    links.push(name_at(here))
    if links.size > max_links { return :nowhere(links, none) }
    _ = trail.at.pop()
    target = @link_target(here)
    @turn_onto(edit trail, target)
    visits[visits.size - 1].kind = :link(target)
  }

  if trail.at.size < @home.size { return trail.outside() }
  reached = trail.at[@home.size..].join("/")
  :inside(reached, @metadata(reached) else return :nowhere(links, none), links)
}

// Makes `path` the next thing to follow.
fn Campaign.turn_onto(self, edit trail: Trail, path: Str) {
  var parts = path.split('/').map(part => Text(part))
  if path.starts_with("/") {
    trail.at = []
    if @alias is some(alias) and end_of_names(parts, alias) is some(end) {
      trail.at = @home
      parts.remove_range(0, end)
    }
  }

  trail.ahead.append(parts.reversed())
}

// If a path's first names are these, returns how many of its parts they take up.
fn end_of_names(parts: [Text], names: [Text]) -> Size? {
  var end: Size = 0
  for name in names {
    end += try parts[end..].find_where(part => is_name(part))
    if parts[end] != name { return none }
    end += 1
  }

  end
}

fn Trail.outside(self) -> Destination { :outside("/" + (@at + @ahead.reversed()).join("/")) }
