// Notices a change during a survey, which could make a campaign look clear that never was. There
// are five checks, and each catches something that the others can't:
//
// 1. A second scan catches a file that was changed, or that dodged the first scan by moving.
// 2. A second audit catches a name with no date that dodged the first. No scan need reach it.
// 3. A look at the campaign's path catches a new release. The folder that's open stays the old one.
// 4. The stamps of the schedule and the approvals catch a new version of either.
// 5. The waypoints catch a link or a folder on the way that was switched, and then switched back.
//
// They run in that order, after all the files have been read, since a check can only vouch for what
// came before it. 3 and 4 follow both second looks, so that neither saw a new release's files under
// the old one's schedule. 3 comes first because a new release explains a new schedule. 5 is last,
// so that all the rest was seen by way of the same links.
//
// After 3 or 4 there's no report. The others each give a place that's not read.
import ./audit { Audit }
import ./campaign { Campaign }
import ./input_files { Stamps }
import ./plan { Plan }
import ./scan { Scan }
import ./tree { NodeId }
import ./waypoints

pub table Unsettled | message: LogLine {
  campaign_replaced | "the campaign folder was moved or replaced during the survey"
  schedule_changed  | "the schedule changed during the survey"
  approvals_changed | "the approvals changed during the survey"
}

// An open campaign, and how things stood before anything in it was read.
pub type Watch {
  pub readonly campaign: Campaign,
  pub readonly stamps: Stamps,
  began: Moment,
  path: Path,
  named_schedule: Path?,
  named_approvals: Path?,
}

pub fn Watch.begin(path: Path, named_schedule: Path?, named_approvals: Path?) -> Watch {
  began = Clock.now()
  campaign = Campaign.open(path)
  stamps = input_files.stamps(campaign, named_schedule, named_approvals)
  Watch { campaign, stamps, began, path, named_schedule, named_approvals }
}

// Makes the five checks, against the first scan and the first audit. Returns a node that has
// changed, if any has. A change that the second audit sees is added to `names`.
pub fn Watch.finish(self, plan: Plan, first: Scan, edit names: Audit) -> NodeId? {
  changed = first.tree.first_change(plan.scan(@campaign).tree)
  names.confirm(plan.audit(@campaign), plan.private_path)
  if not @campaign.is_still_at(@path) { fail Unsettled.campaign_replaced }

  stamps_now = input_files.stamps(@campaign, @named_schedule, @named_approvals)
  if stamps_now.schedule != @stamps.schedule { fail Unsettled.schedule_changed }
  if stamps_now.approvals != @stamps.approvals { fail Unsettled.approvals_changed }

  switched = waypoints.first_switched(@campaign, first.waypoints, @began)
  changed else switched
}
