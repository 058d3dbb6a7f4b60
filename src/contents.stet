// Reads files to tell which are byte-identical.
import cores
import file_details
import io
import sha256 { Sha256 }
import ./campaign { Campaign }
import ./tree { Node, NodeId }

pub type Digest = [u8; 32]
pub type Reading = digest(Digest) | failed(why: Text)
pub type Readings = Map<NodeId, Reading>

// Reads each of the files once, on all cores.
pub fn read_all(campaign: Campaign, nodes: [Node], files: [NodeId]) -> Readings {
  claim every file in files { result.has(file) }

  in_order = cores.map(files, file => read_one(campaign, nodes[file]))
  var readings = Map<NodeId, Reading>()
  for at, file in files { readings[file] = in_order[at] }
  readings
}

// Adds the digest of each of these files that hasn't been tried, and can be read. One that can't is
// left out, since it only misses an approval, and isn't a place that should have been read.
pub fn add_digests(campaign: Campaign, nodes: [Node], files: [NodeId], edit readings: Readings) {
  claim every file, reading in old readings { readings.get(file) == reading }
  claim every file, reading in readings { (old readings).has(file) or reading is :digest(_) }

  untried = files.filter(file => not readings.has(file))
  for file, reading in read_all(campaign, nodes, untried) {
    if reading is :digest(_) and not readings.has(file) { readings[file] = reading }
  }
}

fn read_one(campaign: Campaign, node: Node) -> Reading {
  // A file has a digest only if it's the one that was scanned, and it was read to its end.
  claim if result is :digest(_) {
    io.File.read_with returned _ and any file_details.metadata_of returned opened {
      node.stamp is some(stamp) and stamp.device == opened.device and stamp.inode == opened.inode
    }
  }

  hash_file(campaign, node) catch e { :failed("{e.reason}") }
}

fn hash_file(campaign: Campaign, node: Node) -> Reading {
  file = campaign.open_file(node.path)

  // The second scan would miss a folder above the file that was swapped and then put back.
  opened = file_details.metadata_of(file)
  is_same =
    node.stamp is some(stamp) and stamp.device == opened.device and stamp.inode == opened.inode
  if not is_same { return :failed("it was replaced during the survey") }

  var hash = Sha256.new()
  file.read_with(chunk => hash.add(chunk))
  :digest(hash.digest())
}
