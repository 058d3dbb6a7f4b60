// What was seen of a campaign, as plain values. Links make it a graph, which may have cycles. Each
// folder and file is one node, however many names lead to it.
import system { FileTime }
import unix { Metadata }
import ./campaign { Name }

// A position in the list of nodes.
pub type NodeId = Size

pub data Tree {
  nodes: List<Node>,

  // The public path, as if it were a name in a folder. Its node has a missing name, or a file that
  // it goes on from, only if it's a link. Any other public path that's absent is `nowhere(none)`.
  public_path: Entry,

  // A private path that's missing or leads nowhere has a node that's unread.
  private_folders: List<NodeId>,

  // For each private path, its own last name if it leads to a file. That name may be a link.
  private_names: List<Name?> = [],
}

pub data Node {
  path: Text,  // A path from the campaign folder that passes through no link.
  kind: Kind,
  stamp: Stamp? = none,
  entries: List<Entry> = [],  // These are in name order.
} where kind is not :file(_) or entries.is_empty()

pub type Kind =
  | folder
  | file(size: Int)
  | unread(why: Text)
  | missing(Name)         // It's a broken link, and this is its first missing name.
  | nowhere(file: Name?)  // It's a link that loops, or else goes on from this file.

// A folder that couldn't be listed is unread, but it's the only such node that has a stamp.
pub fn Node.is_folder(self) -> Bool {
  claim if @kind is :folder { result }

  @kind is :folder or (@kind is :unread(_) and @stamp is not none)
}

pub fn Node.is_absent(self) -> Bool { @kind is :missing(_) | :nowhere(_) }

// A name in a folder. If it's a symbolic link, `node` is where the link finally leads. If that's a
// file or nowhere, `via` has each link on the way, and then the file's own name.
pub data Entry { name: Text, node: NodeId, is_link: Bool = false, via: List<Name> = [] }

// Tells one version of a file or a folder from another. No tool can set the time of a change back.
pub data Stamp { device: Int, inode: Int, changed: FileTime }

pub fn stamp_of(details: Metadata) -> Stamp {
  Stamp { device: details.device, inode: details.inode, changed: details.changed }
}

// Returns a node that a later scan saw differently. One change can renumber all the nodes after it,
// so only the first difference means anything.
pub fn Tree.first_change(self, later: Tree) -> NodeId? {
  claim (result is none) == (self == later)

  if self == later { return none }
  for id, node in @nodes {
    now = later.nodes.get(id) else return id

    // A public path that's absent is listed as not read anyway, and would hide a later change.
    if id == @public_path.node and node.is_absent() and now.is_absent() { continue }
    if now != node { return id }
  }

  // All that differs is where the starting paths lead.
  @public_path.node
}
