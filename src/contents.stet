// Reads files to tell which are byte-identical.
import cores
import io
import sha256 { Sha256 }
import ./campaign { Campaign }
import ./tree { Node, NodeId }

pub type Digest = [u8; 32]
pub type Reading = digest(Digest) | failed(why: Text)
pub type Readings = Map<NodeId, Reading>

// Reads each of the files once, on all cores.
pub fn read_all(campaign: Campaign, nodes: [Node], files: [NodeId]) -> Readings {
  claim every file in files { result.has(file) }

  in_order = cores.map(files, file => read_one(campaign, nodes[file].path))
  var readings = Map<NodeId, Reading>()
  for at, file in files { readings[file] = in_order[at] }
  readings
}

fn read_one(campaign: Campaign, path: Str) -> Reading {
  // A file has a digest only if it was read to its end.
  claim if result is :digest(_) { io.File.read_with returned _ }

  var hash = Sha256.new()
  campaign.open_file(path).read_with(chunk => hash.add(chunk)) catch e {
    return :failed("{e.reason}")
  }

  :digest(hash.digest())
}
