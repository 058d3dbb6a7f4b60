// The schedule and the approvals on disk. Each is the file that the user named, if any, or else the
// campaign's own.
import file_details
import io
import ./campaign { Campaign, Visit }
import ./tree { Stamp, stamp_of }

const own_schedule = "reveals.txt"
const own_approvals = "approved.txt"

// A version is none for a file that's missing, or if the user named a pipe, which has no versions.
pub data Stamps { schedule: Version?, approvals: Version? }

// `links` are those on the way to the campaign's own file, which could be switched and then back.
pub data Version { file: Stamp, links: List<Visit> }

pub fn stamps(campaign: Campaign, named_schedule: Path?, named_approvals: Path?) -> Stamps {
  schedule = stamp(campaign, named_schedule, own_schedule)
  approvals = stamp(
    campaign, named_approvals, own_approvals,
  ) catch io.Error { reason: :missing, .. } {
    none
  }

  Stamps { schedule, approvals }
}

pub fn read_schedule(campaign: Campaign, named: Path?) -> List<u8> {
  read_all(campaign, named, own_schedule)
}

// The campaign needn't have a file of its own.
pub fn read_approvals(campaign: Campaign, named: Path?, seen: Stamps) -> List<u8> {
  if named is none and seen.approvals is none { return [] }
  read_all(campaign, named, own_approvals)
}

fn read_all(campaign: Campaign, named: Path?, own_name: Str) -> List<u8> {
  if named is some(path) { return io.read(path) }
  campaign.open_file(campaign.find_file(own_name).path).read_all()
}

fn stamp(campaign: Campaign, named: Path?, own_name: Str) -> Version? {
  if named is some(path) {
    details = try file_details.metadata(path, follow: true)
    if details.kind is not :file { return none }
    return Version { file: stamp_of(details), links: [] }
  }

  own = campaign.find_file(own_name)
  Version { file: stamp_of(own.details), links: own.links }
}
