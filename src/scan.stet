// Lists everything that can be reached from the public and private folders. It opens no files.
// Whatever can't be examined becomes an unread node, so that nothing is left out silently.
import unix { Metadata }
import ./campaign { Campaign, Destination, Listing, Name, Visit, join, leads_outside, name_at }
import ./tree { Entry, Node, NodeId, Tree, stamp_of }
import ./waypoints { Waypoints }

pub data Scan { tree: Tree, waypoints: Waypoints }

// A folder is known by its path and not by its inode, since a folder that's mounted in two places
// can have different mounts below it, and its links can lead to different files.
type Identity = folder(path: Text) | file(device: Int, inode: Int)

type Scanner {
  nodes: List<Node> = [],
  known: Map<Identity, NodeId> = Map(),
  waypoints: Waypoints = Map(),
}
  claim every identity, id in @known { id < @nodes.size and stands_for(@nodes[id], identity) }

spec fn stands_for(node: Node, identity: Identity) -> Bool {
  match identity {
    :folder(path) => node.path == path and node.kind is :folder | :unread(_)
    :file(device, inode) => node.kind is :file(_)
      and node.stamp is some(stamp)
      and stamp.device == device
      and stamp.inode == inode
  }
}

// Whether the node is what's at the path, or else is marked as unread.
spec fn shows(node: Node, path: Str, details: Metadata) -> Bool {
  match details.kind {
    :folder => stands_for(node, :folder(path))
    :file => stands_for(node, :file(details.device, details.inode))
    else => node.kind is :unread(_)
  }
}

spec fn arrives_at(node: Node, destination: Destination) -> Bool {
  match destination {
    :inside(path, details, _) => shows(node, path, details)
    :missing(name) => node.kind == :missing(name)
    :nowhere(_, file) => node.kind == :nowhere(file)
    :outside(_) => node.kind is :unread(_)
  }
}

// Whether the entry leads to what its name is, or to what that links to, or is marked as unread.
spec fn is_true(nodes: [Node], folder_path: Str, entry: Entry) -> Bool {
  nodes.get(entry.node) is some(node)
    and (node.kind is :unread(_) or was_seen(node, folder_path, entry))
}

spec fn was_seen(node: Node, folder_path: Str, entry: Entry) -> Bool {
  if entry.is_link {
    any Campaign.follow(_, from, followed, _) returned found {
      from == folder_path
        and followed == entry.name
        and arrives_at(node, found)
        and entry.via == found.via()
    }
  } else {
    any Campaign.look_at(_, _, asked) returned details {
      asked == entry.name and shows(node, join(folder_path, entry.name), details)
    }
  }
}

spec fn accounts_for(nodes: [Node], folder: Node, name: Str) -> Bool {
  any entry in folder.entries { entry.name == name and is_true(nodes, folder.path, entry) }
}

// Whether the folder was listed, and each name in it became an entry.
spec fn was_read(nodes: [Node], node: Node) -> Bool {
  any Campaign.list(_, path) returned listing {
    path == node.path and every name in listing.names { accounts_for(nodes, node, name) }
  }
}

spec fn only_adds(before: [Node], after: [Node]) -> Bool {
  before.size <= after.size and every id, node in before { after[id] == node }
}

// The same, but one folder may gain entries.
spec fn only_fills(before: [Node], after: [Node], folder: NodeId) -> Bool {
  before.size <= after.size and every id, node in before {
    after[id].path == node.path
      and after[id].kind == node.kind
      and after[id].stamp == node.stamp
      and (id == folder or after[id].entries == node.entries)
  }
}

pub fn scan(campaign: Campaign, public_path: Str, private_paths: [Text]) -> Scan {
  // Each folder was either read in full or is marked as unread.
  claim every node in result.tree.nodes {
    if node.kind is :folder { was_read(result.tree.nodes, node) }
  }

  // A starting path isn't dropped, even if it can't be followed.
  claim result.tree.public_path.node < result.tree.nodes.size
  claim result.tree.private_folders.size == private_paths.size

  var scanner = Scanner {}
  public_start = scanner.add_public_path(campaign, public_path)
  private_starts = private_paths.map(path => scanner.add_private_path(campaign, path))

  // Reading a folder adds nodes to the end of the list.
  var next: NodeId = 0
  while next < scanner.nodes.size {
    // Each folder before this one has been read, or else marked.
    invariant every id in 0..next {
      if scanner.nodes[id].kind is :folder { was_read(scanner.nodes, scanner.nodes[id]) }
    }

    if scanner.nodes[next].kind is :folder {
      scanner.read_folder(campaign, next) catch e {
        scanner.nodes[next].kind = :unread("{e.reason}")
      }
    }

    next += 1
  }

  tree = Tree {
    nodes: scanner.nodes,
    public_path: public_start,
    private_folders: private_starts.map(start => start.node),
    private_names: private_starts.map(start => start.file_name),
  }

  Scan { tree, waypoints: scanner.waypoints }
}

fn Scanner.add_public_path(edit self, campaign: Campaign, path: Str) -> Entry {
  claim only_adds(old @nodes, @nodes) and result.node < @nodes.size

  var visits = List<Visit>()
  destination = campaign.follow("", path, edit visits) catch e {
    return Entry { name: path, node: @add_unread(path, "{e.reason}") }
  }

  // Only a link can be waiting for a name that's missing, or for a file to become a folder.
  is_link = visits.first_where(visit => visit.is_last) is some(last) and last.is_link()
  node = if not is_link and destination is :missing(_) | :nowhere(_, _) {
    @add(Node { path, kind: :nowhere(none) })
  } else {
    @add_destination(path, destination)
  }

  @add_waypoints(visits, node)
  Entry { name: path, node, is_link, via: destination.via() }
}

// If a private path leads to a file, `file_name` is the path's own last name.
data PrivateStart { node: NodeId, file_name: Name? = none }

fn Scanner.add_private_path(edit self, campaign: Campaign, path: Str) -> PrivateStart {
  claim only_adds(old @nodes, @nodes) and result.node < @nodes.size

  var visits = List<Visit>()
  destination = campaign.follow("", path, edit visits) catch e {
    return PrivateStart { node: @add_unread(path, "{e.reason}") }
  }

  node = match destination {
    :missing(_) | :nowhere(_, _) => @add_unread(path, "it doesn't exist")
    else => @add_destination(path, destination)
  }

  last_name = visits.first_where(visit => visit.is_last).map(last => name_at(last.path))
  @add_waypoints(visits, node)
  PrivateStart { node, file_name: if @nodes[node].kind is :file(_) { last_name } else { none } }
}

fn Scanner.read_folder(edit self, campaign: Campaign, id: NodeId) {
  proved require id < @nodes.size and @nodes[id].kind is :folder
  claim only_fills(old @nodes, @nodes, id)
  claim if succeeds { was_read(@nodes, @nodes[id]) }

  path = copy @nodes[id].path
  listing = campaign.list(path)
  for at, name in listing.names {
    invariant only_fills(old @nodes, @nodes, id)
    invariant every done in listing.names[..at] { accounts_for(@nodes, @nodes[id], done) }

    entry = @examine(campaign, listing, path, name) catch e {
      Entry { name, node: @add_unread(join(path, name), "{e.reason}") }
    }

    @nodes[id].entries.push(entry)
  }
}

fn Scanner.examine(
  edit self,
  campaign: Campaign,
  listing: Listing,
  folder_path: Str,
  name: Str,
) -> Entry {
  claim only_adds(old @nodes, @nodes)
  claim if succeeds { result.name == name and is_true(@nodes, folder_path, result) }

  path = join(folder_path, name)
  details = campaign.look_at(listing, name)
  if details.kind is not :link { return Entry { name, node: @add_found(path, details) } }
  var visits = List<Visit>()
  destination = campaign.follow(folder_path, name, edit visits)
  node = @add_destination(path, destination)
  @add_waypoints(visits, node)
  Entry { name, node, is_link: true, via: destination.via() }
}

fn Scanner.add_waypoints(edit self, take visits: List<Visit>, node: NodeId) {
  for visit in take visits {
    if visit.into_waypoint() is some(waypoint) { _ = @waypoints.get_or_insert(waypoint, node) }
  }
}

fn Scanner.add_destination(edit self, path: Str, destination: Destination) -> NodeId {
  claim only_adds(old @nodes, @nodes)
  claim result < @nodes.size and arrives_at(@nodes[result], destination)

  match destination {
    :inside(real_path, details, _) => @add_found(real_path, details)
    :outside(target) => @add_unread(path, leads_outside(target))
    :missing(name) => @add(Node { path, kind: :missing(name) })
    :nowhere(_, file) => @add(Node { path, kind: :nowhere(file) })
  }
}

fn Scanner.add_found(edit self, path: Str, details: Metadata) -> NodeId {
  claim only_adds(old @nodes, @nodes)
  claim result < @nodes.size and shows(@nodes[result], path, details)

  Metadata { device, inode, size, .. } = details
  stamp = stamp_of(details)
  match details.kind {
    :folder => @add_once(:folder(path), Node { path, kind: :folder, stamp })
    :file => @add_once(:file(device, inode), Node { path, kind: :file(size), stamp })
    else => @add_unread(path, "it's a pipe, a socket or a device")
  }
}

fn Scanner.add_once(edit self, identity: Identity, take node: Node) -> NodeId {
  proved require stands_for(node, identity)

  if @known.get(identity) is some(id) { return id }
  id = @add(node)
  @known[identity] = id
  id
}

fn Scanner.add_unread(edit self, path: Str, why: Str) -> NodeId {
  @add(Node { path, kind: :unread(why) })
}

fn Scanner.add(edit self, take node: Node) -> NodeId {
  @nodes.push(node)
  @nodes.size - 1
}
