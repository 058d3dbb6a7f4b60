// Tells whether the way to anything was switched during a survey. Two scans can't, since a link
// that's switched back leads to the same place again.
import system { FileTime }
import ./campaign { Campaign, Waypoint }
import ./tree { NodeId }

// Each waypoint that a scan passed, with the first node that it reached that way. A link that was
// seen in two states is here twice, so at least one of them is out of date.
pub type Waypoints = Map<Waypoint, NodeId>

// Returns a node whose way has been switched since the survey began, or may have been.
pub fn first_switched(campaign: Campaign, waypoints: Waypoints, began: Moment) -> NodeId? {
  // Nothing is let off unless it was looked at again.
  claim if result is none {
    every passed, _ in waypoints {
      any Campaign.waypoint_at(_, path) returned now { path == passed.path and now == passed }
    }
  }

  // A link that was switched before the scan got to it shows that only by its time. A time that's
  // still to come is from another clock.
  from = FileTime.of(began)
  until = FileTime.of(Clock.now())
  for passed, node in waypoints {
    now = campaign.waypoint_at(passed.path) catch _ { return node }
    if now != passed or from < passed.stamp.changed <= until { return node }
  }

  none
}
