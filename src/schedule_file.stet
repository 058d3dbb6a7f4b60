// The schedule on disk. It's the file that the user named, if any, or else the campaign's own.
import file_details
import io
import ./campaign { Campaign }
import ./tree { Stamp, stamp_of }

const own_name = "reveals.txt"

pub fn read_all(campaign: Campaign, named: Path?) -> List<u8> {
  if named is some(path) { return io.read(path) }
  (path, _) = campaign.find_file(own_name)
  campaign.open_file(path).read_all()
}

// Returns none if the user named a pipe, which has no versions, or a file that's missing.
pub fn stamp(campaign: Campaign, named: Path?) -> Stamp? {
  details = match named {
    some(path) => try file_details.metadata(path, follow: true)
    none => campaign.find_file(own_name).1
  }

  if details.kind is not :file { return none }
  stamp_of(details)
}
