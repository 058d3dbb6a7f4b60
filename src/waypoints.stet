// Tells whether the way to anything was switched during a survey. Two scans can't, since a link
// that's switched back leads to the same place again.
import system { FileTime }
import ./campaign { Campaign, Waypoint }
import ./tree { NodeId }

// Each waypoint that a scan passed, with the first node that it reached that way. It's here once
// for each state that it was seen in.
pub type Waypoints = Map<Waypoint, NodeId>

// Returns a node whose way has been switched since the survey began, or may have been.
pub fn first_switched(campaign: Campaign, waypoints: Waypoints, began: Moment) -> NodeId? {
  // Nothing is let off unless it was looked at again.
  claim if result is none {
    every passed, _ in waypoints {
      any Campaign.waypoint_at(_, path) returned now {
        path == passed.path and (now == passed or is_only_written_in(passed, now))
      }
    }
  }

  // A link that was switched before the scan got to it shows that only by its time. A time that's
  // still to come is from another clock.
  from = FileTime.of(began)
  until = FileTime.of(Clock.now())
  for passed, node in waypoints {
    now = campaign.waypoint_at(passed.path) catch _ { return node }
    if now != passed and not is_only_written_in(passed, now) { return node }
    if passed.kind is :link(_) and from < passed.stamp.changed <= until { return node }
  }

  none
}

// A folder's stamp changes when it's moved, but also when a name is added beside the way, which
// doesn't matter. Only that changes the time at which it was modified.
fn is_only_written_in(passed: Waypoint, now: Waypoint?) -> Bool {
  claim if result { passed.kind is :folder(_) }

  now is some(later)
    and passed.kind is :folder(_)
    and later.kind is :folder(_)
    and later.kind != passed.kind
    and later.stamp.device == passed.stamp.device
    and later.stamp.inode == passed.stamp.inode
}
