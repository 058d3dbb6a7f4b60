// These tests run the real main on a simulated machine. This file has the campaigns that they start
// from (`with_…`), the reports that they expect (`expect_…`), and then the tests of the options.
// The rest are in end_to_end/, by subject:
//
//     exposures.tests      What's exposed, by which path and until when.
//     not_read.tests       What counts as not read, and how it's listed.
//     bad_schedules.tests  Schedules that could hide a secret, and are refused.
//     no_date.tests        Names in the private folder that have no reveal date.
//     risky_links.tests    Links that are at risk, whatever is approved.
//     approved.tests       What an approval spares, and which approvals are refused.
//     placeholders.tests   Links that are at risk because they lead to an approved file.
//     shown_early.tests    What `--show-early` reveals, and what it doesn't.
//     disturbances.tests   Changes and disk failures during a survey.
import io
import server/scenarios { CommandResult, run_command }
import ./fixtures { digest_of, write }

// Runs a scene with a campaign that has just this schedule and these files.
pub fn with_files(schedule_text: Str, files: [(Str, Str)], scene: fn()) {
  scenarios.run(main, autostart: false, () => {
    write("game/reveals.txt", schedule_text)
    for (path, contents) in files { write("game/{path}", contents) }
    scene()
  })
}

// Runs a scene with a campaign in the folder game, which starts out clear.
pub fn with_game(scene: fn()) {
  scenarios.run(main, autostart: false, () => {
    write("game/reveals.txt", "2027-01-08 private/8\n2027-01-09 private/9/\n")
    write("game/private/8/answer", "otter")
    write("game/private/9/answer", "heron")
    write("game/public/index.html", "hello")
    scene()
  })
}

// Runs a scene with a campaign whose only day is private/9, which starts out empty.
pub fn with_one_day(scene: fn()) {
  with_files("2027-01-09 private/9", [], () => {
    io.make_folders("game/private/9")
    scene()
  })
}

// Runs a scene with a campaign of one past day and two to come, and these files too.
pub fn with_three_days(files: [(Str, Str)], scene: fn()) {
  with_files("2027-01-06 private/6\n2027-01-08 private/8\n2027-01-09 private/9\n", files, () => {
    write("game/private/6/answer", "stoat\n")
    write("game/private/8/answer", "otter\n")
    write("game/private/9/answer", "heron\n")
    scene()
  })
}

// Runs a scene with a campaign whose only day is private/9. Empty files and a stylesheet are
// approved.
pub fn with_approvals(scene: fn()) {
  with_one_day(() => {
    write("game/approved.txt", "{digest_of("")} empty\n{digest_of("p \{}")} css\n")
    write("game/public/site.css", "p \{}")
    scene()
  })
}

pub fn expect_report(options: Str, code: u8, report: Str) {
  expect run_command("game {options}") == CommandResult { exit_code: code, stdout: "{report}\n" }
}

pub fn expect_clear(date: Str) {
  expect_report("--on {date}", 0, "CLEAR on {date}: nothing secret can be reached")
}

pub fn expect_approved(note: Str) {
  expect_report("--on 2027-01-07", 0, """
    Approved:
      {note}: 1 public file, 1 secret file

    CLEAR on 2027-01-07: nothing secret can be reached (1 public file approved)
    """)
}

pub fn expect_early(folder: Str, code: u8, report: Str) {
  expect_report("--on 2027-01-07 --show-early {folder}", code, "Showing {folder} early\n\n{report}")
}

pub fn expect_clear_early(folder: Str) {
  expect_early(folder, 0, "CLEAR on 2027-01-07: nothing secret can be reached")
}

pub const into_day_9 = "it leads into a folder that's secret until 2027-01-09"
pub const to_public_name = "it leads to a name that would be public"

pub fn to_file_until(date: Str) -> Text { "it leads to a file that's secret until {date}" }

// Expects just one place at risk on 2027-01-07. `approved` is the note of an approval that spared
// one file on each side, if any did.
pub fn expect_risk(path: Str, why: Str, approved: Str? = none, options: Str = "") {
  var spared = "", total = ""
  if approved is some(note) {
    spared = "Approved:\n  {note}: 1 public file, 1 secret file\n\n"
    total = " (1 public file approved)"
  }

  expect_report("--on 2027-01-07 {options}", 3, """
    At risk:
      {path}: {why}

    {spared}INCOMPLETE on 2027-01-07: no exposure found, but 1 place at risk{total}
    """)
}

test "another folder can be the public one" with scenarios {
  with_game(() => {
    expect run_command("game --on 2027-01-08 --public .").stdout
      .contains("same file: ./private/9/answer\n")
    expect run_command("game --on 2027-01-08 --public www").exit_code == 3
  })
}

test "a named schedule and public folder stand in for the campaign's own" with scenarios {
  with_files("2027-01-01 private\n", [], () => {
    for path in ["private/day 9/answer", "www/hint", "public/teaser"] {
      write("game/{path}", "heron\n")
    }

    write("plan.txt", "# week two\r\n\r\n2027-01-09\tprivate/day 9 \r\n")
    expect_report("--on 2027-01-07 --public www --reveals plan.txt", 1, """
      private/day 9/answer is secret until 2027-01-09
        copy: www/hint

      EXPOSED on 2027-01-07: 1 early exposure
      """)
  })
}

test "an option that's given twice is refused, and not half surveyed" with scenarios {
  with_game(() => {
    write("game/public/teaser", "heron")
    write("game/www/index.html", "hello")
    write("8.txt", "2027-01-08 private/8")
    write("9.txt", "2027-01-09 private/9")
    (option, arguments) = each(
      ("--public", "--on 2027-01-07 --public public --public www"),
      ("--reveals", "--on 2027-01-07 --reveals 9.txt --reveals 8.txt"),
      ("--private", "--on 2027-01-07 --private private --private www"),
      ("--approved", "--on 2027-01-07 --approved 9.txt --approved 8.txt"),
      ("--show-early", "--on 2027-01-07 --show-early private/8 --show-early private/9"),
      ("--on", "--on 2027-01-07 --on 2027-01-09"),
    )
    expect run_command("game {arguments}") == CommandResult {
      exit_code: 2,
      stderr: "prize-survey: {option} was given twice (see --help)\n",
    }
  })
}

test "a survey that can't be made exits with 2" with scenarios {
  with_game(() => {
    expect run_command("game").exit_code == 2
    expect run_command("game --on 2027-02-30").exit_code == 2
    expect run_command("gone --on 2027-01-07")
      == CommandResult { exit_code: 2, stderr: "prize-survey: \"gone\": no such file or folder\n" }
    write("game/reveals.txt", "2027-01-08")
    expect run_command("game --on 2027-01-07") == CommandResult {
      exit_code: 2,
      stderr: "prize-survey: the schedule is invalid: line 1 has no folder after its date\n",
    }
  })
}
