// Lists everything that can be reached from the public and private folders. It opens no files.
// Whatever can't be examined becomes an unread node, so that nothing is left out silently.
import file_details
import io
import unix { Metadata }
import ./campaign { Campaign, Destination, join }
import ./tree { Entry, Node, NodeId, Stamp, Tree }

// A folder is known by its path and not by its inode, since a folder that's mounted in two places
// can have different mounts below it, and its links can lead to different files.
type Identity = folder(path: Text) | file(device: Int, inode: Int)

type Scanner { nodes: List<Node> = [], known: Map<Identity, NodeId> = Map() }

pub fn scan(campaign: Campaign, public_path: Str, private_paths: [Text]) -> Tree {
  var scanner = Scanner {}
  public_folder = scanner.add_start(campaign, public_path)
  private_folders = private_paths.map(path => scanner.add_start(campaign, path))

  // Reading a folder adds nodes to the end of the list.
  var next: NodeId = 0
  while next < scanner.nodes.size {
    if scanner.nodes[next].kind is :folder {
      scanner.read_folder(campaign, next) catch e {
        scanner.nodes[next].kind = :unread("{e.reason}")
      }
    }

    next += 1
  }

  Tree { nodes: scanner.nodes, public_folder, private_folders }
}

fn Scanner.add_start(edit self, campaign: Campaign, path: Str) -> NodeId {
  destination = campaign.resolve("", path) catch e { return @add_unread(path, "{e.reason}") }
  @add_destination(path, destination) else @add_unread(path, "it doesn't exist")
}

fn Scanner.read_folder(edit self, campaign: Campaign, id: NodeId) {
  path = copy @nodes[id].path
  campaign.with_folder(path, folder => {
    for name in folder.list_names() {
      found = @examine(campaign, folder, path, name) catch e {
        Entry { name, node: @add_unread(join(path, name), "{e.reason}") }
      }

      if found is some(entry) { @nodes[id].entries.push(entry) }
    }
  })
}

// Returns none for a broken link.
fn Scanner.examine(
  edit self,
  campaign: Campaign,
  folder: io.Folder,
  folder_path: Str,
  name: Str,
) -> Entry? {
  path = join(folder_path, name)
  details = file_details.metadata_in(folder, name) else fail folder.error(name, :changed)
  if details.kind is not :link { return Entry { name, node: @add_found(path, details) } }
  node = try @add_destination(path, campaign.resolve(folder_path, name))
  Entry { name, node, is_link: true }
}

fn Scanner.add_destination(edit self, path: Str, destination: Destination) -> NodeId? {
  match destination {
    :inside(real_path, details) => @add_found(real_path, details)
    :outside(target) => @add_unread(path, "it leads outside the campaign folder, to {target}")
    :nowhere => none
  }
}

fn Scanner.add_found(edit self, path: Str, details: Metadata) -> NodeId {
  Metadata { device, inode, changed, size, .. } = details
  stamp = Stamp { device, inode, changed }
  match details.kind {
    :folder => @add_once(:folder(path), Node { path, kind: :folder, stamp })
    :file => @add_once(:file(device, inode), Node { path, kind: :file(size), stamp })
    else => @add_unread(path, "it's a pipe, a socket or a device")
  }
}

fn Scanner.add_once(edit self, identity: Identity, take node: Node) -> NodeId {
  if @known.get(identity) is some(id) { return id }
  id = @add(node)
  @known[identity] = id
  id
}

fn Scanner.add_unread(edit self, path: Str, why: Str) -> NodeId {
  @add(Node { path, kind: :unread(why) })
}

fn Scanner.add(edit self, take node: Node) -> NodeId {
  @nodes.push(node)
  @nodes.size - 1
}
