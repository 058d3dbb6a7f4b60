// Schedules that could hide a secret, and are refused.
import server/scenarios { CommandResult, run_command }
import ../fixtures { link, write }
import ../main { expect_clear, expect_report, with_files, with_game }

type Day = Int where 1 <= it <= 4

// What may be left between two reveals, once a schedule has been pasted, joined or converted.
table Separator | text: Str {
  line_feed     | "\n"
  windows       | "\r\n"
  old_mac       | "\r"
  nothing       | ""
  space         | " "
  tab           | "\t"
  comma         | ", "
  slash         | "/"
  escaped       | `\n`
  nul           | "\u{0}"
}

test "a schedule that could hide a secret is refused" with scenarios {
  with_game(() => {
    link("game/public/all", "../private")
    (schedule_text, problem) = each(
      (
        "2027-01-08 private/8\r2027-01-09 private/9\r",
        "line 1 has a line break that isn't LF or CR LF",
      ),
      (
        "2027-01-08 private/8\n2027-1-9 private/9",
        "line 2 doesn't begin with a date such as 2027-01-09",
      ),
      (
        "# week two\n\n2027-02-30 private/9\nprivate/10\r#\n",
        "line 3 doesn't begin with a date such as 2027-01-09",
      ),
      ("# 2027-01-09 private/9", "it lists no private folders"),
      ("\n# 2027-01-09 private/9\n", "it lists no private folders"),
    )
    write("game/reveals.txt", schedule_text)
    expect run_command("game --on 2027-01-08") == CommandResult {
      exit_code: 2,
      stderr: "prize-survey: the schedule is invalid: {problem}\n",
    }
  })
}

test "a reveal that's run into the line above isn't lost on that line's date" with scenarios {
  with_game(() => {
    write("game/public/teaser", "heron")

    // This is what `cat` makes of two schedules, if the first has no line break at its end.
    write("game/reveals.txt", "2027-01-08 private/82027-01-09 private/9\n")
    expect run_command("game --on 2027-01-08") == CommandResult {
      exit_code: 2,
      stderr: "prize-survey: the schedule is invalid: \"private/82027-01-09 private/9\" "
        + "can't be found, and may be two lines run together\n",
    }

    expect_report("--on 2027-01-09", 3, """
      At risk:
        private/8: it has no reveal date
        private/9: it has no reveal date

      INCOMPLETE on 2027-01-09: no exposure found, but 2 places at risk
      """)
  })
}

test "a folder's name may have a later date in it" with scenarios {
  with_game(() => {
    write("game/private/2027-01-09 preview/art", "robin")
    write("game/public/teaser", "robin")
    write(
      "game/reveals.txt",
      """
        2027-01-08 private/2027-01-09 preview
        2027-01-01 private
        2027-01-01 removed/2027-01-09
        2027-01-01 removed/2027-01-02 preview
        """,
    )
    expect run_command("game --on 2027-01-07").exit_code == 1
    expect_clear("2027-01-08")
  })
}

test "a listed folder is never clear before its date, whatever comes between the reveals" (
  lines: [(Day, Separator); 3],
  on: Day,
) with scenarios {
  with_files("", [], () => {
    var text = ""
    for number, (day, separator) in lines {
      write("game/private/{number}/answer", "answer {number}")
      text.add("2027-01-0{day} private/{number}{separator.text}")
    }

    write("game/reveals.txt", text)
    copied = each(0..3)
    write("game/public/teaser", "answer {copied}")
    code = run_command("game --on 2027-01-0{on}").exit_code
    is_early = on < lines[copied].0
    if lines.all(line => line.1 is :line_feed | :windows) {
      expect code == if is_early { 1 } else { 0 }
    } else if is_early {
      expect code is 1 | 2 | 3
    }
  })
}
