// What was seen of a campaign, as plain values. Links make it a graph, which may have cycles. Each
// folder and file is one node, however many names lead to it.
import system { FileTime }
import unix { Metadata }
import ./campaign { Name }

// A position in the list of nodes.
pub type NodeId = Size

pub data Tree {
  nodes: List<Node>,
  public_folder: NodeId,
  private_folders: List<NodeId>,

  // If the public folder is a broken link or leads nowhere, its node is unread.
  public_missing: Name? = none,  // This is its first missing name.
  public_via: List<Name> = [],   // This is as for an Entry.
  public_blocker: Name? = none,  // This is the file that it goes on from, if it's a link.

  // For each private path, its own last name if it leads to a file. That name may be a link.
  private_names: List<Name?> = [],
}

pub data Node {
  path: Text,  // A path from the campaign folder that passes through no link.
  kind: Kind,
  stamp: Stamp? = none,
  entries: List<Entry> = [],  // These are in name order.
}

pub type Kind =
  | folder
  | file(size: Int)
  | unread(why: Text)
  | missing(Name)            // It's a broken link, and this is its first missing name.
  | nowhere(blocker: Name?)  // It's a link that loops, or else goes on from this file.

// A folder that couldn't be listed is unread, but it's the only such node that has a stamp.
pub fn Node.is_folder(self) -> Bool {
  claim if @kind is :folder { result }

  @kind is :folder or (@kind is :unread(_) and @stamp is not none)
}

// A name in a folder. If it's a symbolic link, `node` is where the link finally leads. If that's a
// file or nowhere, `via` has each link on the way, and then the file's own name.
pub data Entry { name: Text, node: NodeId, is_link: Bool = false, via: List<Name> = [] }

// Tells one version of a file or a folder from another. No tool can set the time of a change back.
pub data Stamp { device: Int, inode: Int, changed: FileTime }

pub fn stamp_of(details: Metadata) -> Stamp {
  Stamp { device: details.device, inode: details.inode, changed: details.changed }
}

// Returns a node that a later scan saw differently. One change can renumber all the nodes after it,
// so only the first difference means anything.
pub fn Tree.first_change(self, later: Tree) -> NodeId? {
  claim (result is none) == (self == later)

  if self == later { return none }
  for id, node in @nodes {
    if id >= later.nodes.size or later.nodes[id] != node { return id }
  }

  // All that differs is where the starting paths lead.
  @public_folder
}
