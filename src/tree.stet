// What was seen of a campaign, as plain values. Links make it a graph, which may have cycles. Each
// folder and file is one node, however many names lead to it.

// A position in the list of nodes.
pub type NodeId = Size

pub data Tree { nodes: List<Node>, public_folder: NodeId, private_folders: List<NodeId> }

pub data Node {
  path: Text,  // A path from the campaign folder that passes through no link.
  kind: Kind,
  entries: List<Entry> = [],  // These are in name order.
}

pub type Kind = folder | file(size: Int) | unread(why: Text)

// A name in a folder. If it's a symbolic link, `node` is where the link finally leads.
pub data Entry { name: Text, node: NodeId, is_link: Bool = false }
