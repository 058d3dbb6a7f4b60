// What a survey goes by, once its options, its schedule and its approvals have been read.
import ./approvals { Approvals }
import ./audit { Audit }
import ./campaign { Campaign }
import ./scan { Scan }
import ./schedule { Reveal }

pub data Plan {
  public_path: Text,
  private_path: Text?,        // This is the folder to audit, if the user named one.
  all_reveals: List<Reveal>,  // These are all of the schedule's, past or future.
  secret: List<Reveal>,       // These are still to come, the latest first.
  approved: Approvals,
}

pub fn Plan.scan(self, campaign: Campaign) -> Scan {
  scan.scan(campaign, @public_path, @secret.map(each => each.folder))
}

pub fn Plan.audit(self, campaign: Campaign) -> Audit {
  audit.check(campaign, @all_reveals, @private_path)
}
