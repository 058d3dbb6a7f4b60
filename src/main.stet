import cli
import file_details
import io
import system
import time { Date }
import ./approvals { Approvals }
import ./audit
import ./campaign { Campaign }
import ./changes { Unsettled, Watch }
import ./contents { Readings }
import ./input_files
import ./plan { Plan }
import ./report { Report }
import ./scan
import ./schedule { Reveal }
import ./survey { Survey, Verdict }
import ./waypoints

// Finds every route from a campaign's public folder to files that are still secret.
// Exits with 0 if it's clear, 1 if something is exposed, 3 if none was found but something is at
// risk or couldn't be read, and 2 if the survey couldn't be made.
data Options {
  campaign: cli.File,
  on: Date,                      // the date to check, such as 2027-01-07
  public_path: Text = "public",  // the public folder, from the campaign folder
  private_path: Text?,           // where each name needs a reveal date, if not CAMPAIGN/private
  reveals: cli.File?,            // the reveal dates, if they aren't in CAMPAIGN/reveals.txt
  approved: cli.File?,           // what's harmless to share, if it isn't in CAMPAIGN/approved.txt
  shown_early: Text?,            // a folder in the schedule that counts as revealed, for this run
}

Options is cli.Cli {
  campaign as "CAMPAIGN",
  on as "--on DATE",
  public_path as "--public FOLDER",
  private_path as "--private FOLDER",
  reveals as "--reveals FILE",
  approved as "--approved FILE",
  shown_early as "--show-early FOLDER"
}

// The disk is reached only by these library calls, none of which changes it. List no function of
// this program here, since that would let off all that it calls.
claim never uses files except [
  // These take a whole path and follow links, so the rules below say which paths they may be given.
  io.Folder.open_to_read,
  io.real_path,
  file_details.metadata,
  io.read,

  // These stay below the folder that's open, and follow no link.
  io.Folder.subfolder,
  io.Folder.list_names,
  io.Folder.open,
  io.File.read_all,
  io.File.read_with,
  file_details.metadata_in,
  file_details.metadata_of,
  file_details.link_target_in,
]

spec fn is_campaign(path: Path) -> Bool {
  any cli.read<Options> returned options { identical(path, options.campaign.path()) }
}

spec fn is_named_input(path: Path) -> Bool {
  any cli.read<Options> returned options {
    (options.reveals is some(reveals) and identical(path, reveals.path()))
      or (options.approved is some(approved) and identical(path, approved.path()))
  }
}

claim before io.Folder.open_to_read(path) {
  is_campaign(path) and not io.Folder.open_to_read called
}

claim before io.real_path(path) { is_campaign(path) }
claim before file_details.metadata(path, _) { is_campaign(path) or is_named_input(path) }
claim before io.read(path, _) { is_named_input(path) }

table exit_code(verdict: Verdict) -> u8 {
  :clear      => 0
  :exposed    => 1
  :incomplete => 3
}

// The folder that was to be shown early isn't in the schedule.
type Unlisted { folder: Text }

// A missing folder stops mattering on its date, and so would a later reveal that was run into its
// line. Only the disk can tell that from a folder with a date in its name.
fn check_past_reveals(campaign: Campaign, reveals: [Reveal], on: Date) {
  for listed in reveals {
    if on < listed.date or not listed.may_hide_another(on) { continue }
    if campaign.resolve("", listed.folder) is not :inside(_, _, _) {
      fail schedule.Invalid.run_together(listed.folder)
    }
  }
}

fn read_plan(options: Options, watch: Watch) -> Plan {
  campaign = watch.campaign
  all_reveals = schedule.parse(input_files.read_schedule(campaign, options.reveals?.path()))
  check_past_reveals(campaign, all_reveals, options.on)
  if options.shown_early is some(folder) and not all_reveals.any(listed => listed.is_for(folder)) {
    fail Unlisted { folder }
  }

  all_approvals =
    approvals.parse(input_files.read_approvals(campaign, options.approved?.path(), watch.stamps))
  approved = approvals.in_force(all_approvals, options.on)
  secret = schedule.still_secret(all_reveals, options.on, options.shown_early)
  Plan {
    public_path: options.public_path,
    private_path: options.private_path,
    all_reveals,
    secret,
    approved,
  }
}

// Reads each file that could be a copy, or whose approval would change the report.
fn read_contents(campaign: Campaign, survey: Survey, approved: Approvals) -> Readings {
  nodes = survey.public_routes.nodes
  var readings = contents.read_all(campaign, nodes, survey.files_to_compare())
  if not approved.is_empty() {
    contents.add_digests(campaign, nodes, survey.files_to_identify(), edit readings)
  }

  readings
}

fn run(options: Options) -> Verdict {
  // What's judged is a scan of the public folder and of those that are secret on the chosen date.
  claim before Survey.new(judged, secret) {
    (any schedule.still_secret(listed, on, shown_early) returned kept {
      on == options.on
        and shown_early == options.shown_early
        and kept == secret
        and any schedule.parse returned parsed { parsed == listed }
    })
      and any scan.scan(_, public_path, paths) returned scanned {
        scanned.tree == judged
          and public_path == options.public_path
          and paths == secret.map(each => each.folder)
      }
  }

  // It's judged by the approvals that were parsed, and are in force on that date.
  claim before Survey.findings(_, _, _, _, applied) {
    any approvals.in_force(listed, on) returned kept {
      on == options.on
        and kept == applied
        and any approvals.parse returned parsed { parsed == listed }
    }
  }

  // The verdict is that of the findings, and a report was delivered.
  claim if succeeds {
    io.write_stdout returned _
      and any Survey.findings returned findings { result == findings.verdict() }
  }

  // A folder is shown early only if the schedule has a line for it, and the report begins by
  // saying so.
  claim before io.write_stdout(text) {
    if options.shown_early is some(folder) {
      text.starts_with(report.heading(folder)) and any schedule.parse returned parsed {
        any listed in parsed { listed.is_for(folder) }
      }
    }
  }

  // It's clear only if a second scan saw just what the first did.
  claim if succeeds and result is :clear {
    scan.scan.calls.size == 2 and every scan.scan returned first {
      every scan.scan returned second { first.tree == second.tree }
    }
  }

  // Nor unless each waypoint of a scan was then found not to have been switched.
  claim if succeeds and result is :clear {
    any waypoints.first_switched(_, checked, _) returned switched {
      switched is none and any scan.scan returned scanned { identical(scanned.waypoints, checked) }
    }
  }

  // The findings include an audit of the chosen private folder, against the whole schedule.
  claim before audit.check(_, listed, folder) {
    folder == options.private_path and any schedule.parse returned parsed { parsed == listed }
  }

  // It's clear only if two audits saw the same, and found a date for everything.
  claim if succeeds and result is :clear {
    audit.check.calls.size == 2 and every audit.check returned first {
      first.is_clean() and every audit.check returned second { first == second }
    }
  }

  // There's a verdict only if the campaign was still in place, and its schedule and approvals
  // looked the same.
  claim if succeeds {
    Campaign.is_still_at returned true
      and input_files.stamps.calls.size == 2
      and every input_files.stamps returned first {
        every input_files.stamps returned second { first == second }
      }
  }

  watch = Watch.begin(options.campaign.path(), options.reveals?.path(), options.approved?.path())
  plan = read_plan(options, watch)
  first_scan = plan.scan(watch.campaign)
  var names = plan.audit(watch.campaign)
  survey = Survey.new(first_scan.tree, plan.secret)
  readings = read_contents(watch.campaign, survey, plan.approved)
  changed = watch.finish(plan, first_scan, edit names)
  findings = survey.findings(readings, changed, names, plan.approved)
  io.write_stdout(
    Report { survey, on: options.on, shown_early: options.shown_early }.text(findings)
  )
  findings.verdict()
}

fn main() -> u8 {
  // Once a survey has begun, the exit code is its verdict, or 2 if it has none.
  claim every run returned verdict {
    (result == 0) == (verdict is :clear) and (result == 1) == (verdict is :exposed)
  }

  claim if run failed _ { result == 2 }

  options = cli.read<Options>("prize-survey", reject_repeats: true) catch e { return cli.report(e) }
  verdict = run(options) catch e {
    return match e {
      schedule.Invalid(problem) => io.report(2, "prize-survey: the schedule is invalid: {problem}")
      approvals.Invalid(problem) =>
        io.report(2, "prize-survey: the approvals are invalid: {problem}")
      Unlisted(unlisted) => {
        folder = system.unquoted_line(report.folder_name(unlisted.folder))
        io.report(2, "prize-survey: the schedule has no line for {folder}")
      }
      Unsettled(change) => io.report(2, "prize-survey: {change.message}")
      io.Error(failure) => io.report(2, "prize-survey: {failure}")
    }
  }

  exit_code(verdict)
}
