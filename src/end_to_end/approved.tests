// What an approval spares, and which approvals are refused.
import file_details
import io
import server/scenarios { CommandResult, run_command }
import ../fixtures { digest_of, hard_link, link, write }
import ../main {
  expect_approved, expect_report, with_approvals, with_files, with_game, with_one_day,
  with_three_days,
}

test "each approval that spared a file is listed, in the order of their lines" with scenarios {
  files = [
    ("public/logo.png", "LOGO\n"),
    ("public/day6/logo.png", "LOGO\n"),
    ("public/.gitkeep", ""),
    ("public/index.html", "Play daily\n"),
  ]
  with_three_days(files, () => {
    for day in [6, 8, 9] {
      write("game/private/{day}/logo.png", "LOGO\n")
      write("game/private/{day}/.gitkeep")
    }

    write(
      "game/approved.txt",
      """
        # shared art
        f64ac8bebb72c48b5ea8435f882f7d581a130d09391aea9b6989136769aa4c2e  public/logo.png

        7af67c3d6ef7c81eb6e94ad529e10e1e6321411ca7c451cc4ca1b17287f945f4  front page
        e3b0c44298fc1c149afbf4c8996fb92427ae41e4649b934ca495991b7852b855  empty files
        """,
    )
    expect_report("--on 2027-01-07", 0, """
      Approved:
        public/logo.png: 2 public files, 2 secret files
        empty files: 1 public file, 2 secret files

      CLEAR on 2027-01-07: nothing secret can be reached (3 public files approved)
      """)
  })
}

test "an approval is of contents, and its note is only a label" with scenarios {
  files = [
    ("private/8/logo.png", "LOGO\n"),
    ("private/9/logo.png", "LOGO 9\n"),
    ("public/logo.png", "LOGO 9\n"),
    ("public/old/logo.png", "LOGO\n"),
  ]
  with_three_days(files, () => {
    write("game/approved.txt", "{digest_of("LOGO\n")}  public/logo.png\n")
    expect_report("--on 2027-01-07", 1, """
      private/9/logo.png is secret until 2027-01-09
        copy: public/logo.png

      Approved:
        public/logo.png: 1 public file, 1 secret file

      EXPOSED on 2027-01-07: 1 early exposure (1 public file approved)
      """)
  })
}

test "art is approved from the latest of its dates" with scenarios {
  art = "a grey wing\n"
  with_three_days([("private/9/art.png", art), ("public/teaser.png", art)], () => {
    write(
      "game/approved.txt",
      """
        {digest_of(art)} any day
        2027-01-08 {digest_of(art)} teaser for day 9
        2027-01-05 {digest_of(art)} first plan
        2027-01-08 {digest_of(art)} said twice
        """,
    )
    expect_report("--on 2027-01-07", 1, """
      private/9/art.png is secret until 2027-01-09
        copy: public/teaser.png

      EXPOSED on 2027-01-07: 1 early exposure
      """)
    expect_report("--on 2027-01-08", 0, """
      Approved:
        teaser for day 9: 1 public file, 1 secret file

      CLEAR on 2027-01-08: nothing secret can be reached (1 public file approved)
      """)
  })
}

test "an approval gives nothing a date, and comes after the places not read" with scenarios {
  files = [
    ("private/8/answer", "otter\n"),
    ("private/8/.gitkeep", ""),
    ("private/.gitkeep", ""),
    ("public/9/.gitkeep", ""),
  ]
  with_files("2027-01-08 private/8\n2027-01-09 public/9\n2027-01-10 private/10\n", files, () => {
    write("game/approved.txt", "{digest_of("")}  empty\n")
    expect_report("--on 2027-01-07", 3, """
      At risk:
        private/.gitkeep: it has no reveal date
        public/9: it leads into a folder that's secret until 2027-01-09

      Not read:
        private/10: it doesn't exist

      Approved:
        empty: 1 public file, 2 secret files

      INCOMPLETE on 2027-01-07: no exposure found, but 2 places at risk, and 1 place not read (1 public file approved)
      """)
  })
}

test "a named file of approvals stands in for the campaign's, and has to exist" with scenarios {
  files = [
    ("private/9/logo.png", "LOGO\n"),
    ("public/logo.png", "LOGO\n"),
    ("public/hint", "otter\n"),
  ]
  with_three_days(files, () => {
    write("game/approved.txt", "{digest_of("otter\n")}  hint\n")
    expect run_command("game --on 2027-01-07 --approved ok.txt") == CommandResult {
      exit_code: 2,
      stderr: "prize-survey: \"ok.txt\": no such file or folder\n",
    }

    write("ok.txt", "{digest_of("LOGO\n").upper_ascii()} art\\logo  \r\n")
    expect_report("--on 2027-01-07 --approved ok.txt", 1, """
      private/8/answer is secret until 2027-01-08
        copy: public/hint

      Approved:
        art\\\\logo: 1 public file, 1 secret file

      EXPOSED on 2027-01-07: 1 early exposure (1 public file approved)
      """)
  })
}

test "a line that's no approval stops the survey" with scenarios {
  with_game(() => {
    write(
      "game/approved.txt",
      """
        # shared art
        {digest_of("")}  empty
        {digest_of("LOGO\n")[..63]}  logo
        {digest_of("a grey wing\n")}
        """,
    )
    expect run_command("game --on 2027-01-07") == CommandResult {
      exit_code: 2,
      stderr: "prize-survey: the approvals are invalid: "
        + "line 3 doesn't begin with 64 hex digits, or with a date and then those\n",
    }
  })
}

test "an approval can't hide in a comment, behind a line break of another kind" with scenarios {
  with_game(() => {
    empty = digest_of("")
    write("game/approved.txt", "{empty}  empty\r\n# shared art\r2027-01-09 {empty} empty\n")
    expect run_command("game --on 2027-01-07") == CommandResult {
      exit_code: 2,
      stderr: "prize-survey: the approvals are invalid: "
        + "line 2 has a line break that isn't LF or CR LF\n",
    }
  })
}

test "an approval whose date would be lost in a note stops the survey, on any date" with scenarios {
  with_one_day(() => {
    for path in ["private/9/answer", "public/teaser"] { write("game/{path}", "heron\n") }
    teaser = digest_of("heron\n")
    art = digest_of("a grey wing\n")
    logo = digest_of("LOGO\n").upper_ascii()
    joined = "has another digest in its note, and may be two lines run together"
    (text, problem) = each(
      ("# shared art\n{teaser} teaser2027-01-09 {teaser} teaser\n", "line 2 {joined}"),
      ("{teaser} 2027-01-09 teaser\n", "line 1 has a date after its digest, and not before it"),
      ("{teaser}  teaser\n\n2027-01-01 {art}  public/art{logo}\tpublic/logo\n", "line 3 {joined}"),
    )
    write("game/approved.txt", text)
    expect run_command("game --on {each("2027-01-07", "2027-02-01")}") == CommandResult {
      exit_code: 2,
      stderr: "prize-survey: the approvals are invalid: {problem}\n",
    }
  })
}

test "any other note may have a date or a digest in it, and so may a comment" with scenarios {
  with_one_day(() => {
    for at, contents in ["heron\n", "LOGO\n", "a grey wing\n", "serif\n"] {
      for folder in ["private/9", "public"] { write("game/{folder}/{at}", contents) }
    }

    art = digest_of("a grey wing\n")
    font = digest_of("serif\n")
    write(
      "game/approved.txt",
      """
        # 2027-01-09 {digest_of("heron\n")} not any more
        2027-01-06 {digest_of("heron\n")} teaser for 2027-01-09 only
        {digest_of("LOGO\n")}  2027-01-09.png
        {art}  store/{art}{"  "}
        {font}  assets/{font}.woff from the agency
        """,
    )
    expect_report("--on 2027-01-07", 0, """
      Approved:
        teaser for 2027-01-09 only: 1 public file, 1 secret file
        2027-01-09.png: 1 public file, 1 secret file
        store/{art}: 1 public file, 1 secret file
        assets/{font}.woff from the agency: 1 public file, 1 secret file

      CLEAR on 2027-01-07: nothing secret can be reached (4 public files approved)
      """)
  })
}

test "a shared file is approved by any of its names, until one byte changes" with scenarios {
  with_approvals(() => {
    link("game/public/alias.css", "site.css")
    for name in ["site.css", "again.css"] {
      if each(true, false) {
        link("game/private/9/{name}", "../../public/site.css")
      } else {
        hard_link("game/private/9/{name}", "game/public/site.css")
      }
    }

    expect_approved("css")
    io.open_to_write("game/public/site.css").write_at(0, "q")
    expect_report("--on 2027-01-07", 1, """
      private/9/again.css is secret until 2027-01-09
        same file: public/alias.css (a link)

      Other routes:
        public/site.css also leads to public/alias.css

      EXPOSED on 2027-01-07: 1 early exposure
      """)
  })
}

test "a file that can't be read isn't approved, and is no new place not read" with scenarios {
  with_approvals(() => {
    link("game/private/9/site.css", "../../public/site.css")
    file_details.chmod("game/public/site.css", 0o200)
    expect_report("--on 2027-01-07", 1, """
      private/9/site.css is secret until 2027-01-09
        same file: public/site.css

      EXPOSED on 2027-01-07: 1 early exposure
      """)
  })
}
