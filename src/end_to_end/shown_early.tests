// What `--show-early` reveals, and what it doesn't.
import server/scenarios { CommandResult, run_command }
import ../fixtures { digest_of, link, write }
import ../main {
  expect_clear_early, expect_early, expect_report, with_files, with_game, with_one_day,
  with_three_days,
}

test "a day that's shown early may be copied, and no other may" with scenarios {
  with_game(() => {
    write("game/public/teaser", "heron")
    expect_clear_early("private/9")

    write("game/public/today", "otter")
    expect_report("--on 2027-01-07 --show-early private/8{each("", "/", "//")}", 1, """
      Showing private/8 early

      private/9/answer is secret until 2027-01-09
        copy: public/teaser

      EXPOSED on 2027-01-07: 1 early exposure
      """)
  })
}

test "a day that's shown early may be linked to, with or without its answer" with scenarios {
  with_one_day(() => {
    link("game/public/a", "../private/9")
    expect_clear_early("private/9")

    write("game/private/9/answer", "heron")
    link("game/public/art", "../private/9/art.png")
    link("game/private/9/poster.png", "../../public/poster.png")
    expect_clear_early("private/9")
  })
}

test "a folder to show early has to be spelled as in the schedule" with scenarios {
  with_game(() => {
    (given, shown) = each(
      ("private/90", "private/90"),
      ("private/", "private"),
      ("./private/9", "./private/9"),
      ("private/9/answer", "private/9/answer"),
      ("'day 9\n\\//'", `day 9\x0a\\`),
    )
    expect run_command("game --on 2027-01-07 --show-early {given}") == CommandResult {
      exit_code: 2,
      stderr: "prize-survey: the schedule has no line for {shown}\n",
    }
  })
}

test "a day that's shown early may be past, and the other days still need dates" with scenarios {
  with_three_days([("public/old", "stoat\n"), ("private/10/answer", "finch\n")], () => {
    expect_early("private/6", 3, """
      At risk:
        private/10: it has no reveal date

      INCOMPLETE on 2027-01-07: no exposure found, but 1 place at risk
      """)
  })
}

test "a day that's shown early may be missing, and its name is escaped" with scenarios {
  with_game(() => {
    (folder, shown) = each(
      ("private/10", "private/10"),
      ("private/2027-01-10 a\tb\\", `private/2027-01-10 a\x09b\\`),
    )
    write("game/reveals.txt", "2027-01-08 private/8\n2027-01-09 private/9\n2027-01-10 {folder}")
    expect_report("--on 2027-01-07 --show-early '{folder}'", 0, """
      Showing {shown} early

      CLEAR on 2027-01-07: nothing secret can be reached
      """)
  })
}

test "a past line that looks like two run together is refused, even if it's shown early"
    with scenarios {
  with_game(() => {
    folder = "private/for 2027-01-20 launch"
    write("game/reveals.txt", "2027-01-06 {folder}\n2027-01-09 private/9\n")
    expect run_command("game --on 2027-01-07 --show-early '{folder}'") == CommandResult {
      exit_code: 2,
      stderr: "prize-survey: the schedule is invalid: \"{folder}\" "
        + "can't be found, and may be two lines run together\n",
    }
  })
}

test "a file with a line of its own stays secret when the rest of its day is shown" with scenarios {
  with_files("2027-01-09 private/9\n2027-01-10 private/9/answer\n", [], () => {
    for path in ["private/9/answer", "public/teaser"] { write("game/{path}", "heron\n") }
    for path in ["private/9/art", "public/art"] { write("game/{path}", "a grey wing\n") }
    expect_early("private/9", 1, """
      private/9/answer is secret until 2027-01-10
        copy: public/teaser

      EXPOSED on 2027-01-07: 1 early exposure
      """)
  })
}

test "showing a day early brings no approval forward" with scenarios {
  with_three_days([("public/today", "otter\n")], () => {
    for folder in ["private/9", "public"] {
      write("game/{folder}/art", "a tall bird\n")
      write("game/{folder}/logo", "our logo\n")
    }

    write(
      "game/approved.txt",
      "2027-01-08 {digest_of("a tall bird\n")} teaser\n{digest_of("our logo\n")} logo\n",
    )
    expect_early("private/8", 1, """
      private/9/art is secret until 2027-01-09
        copy: public/art

      Approved:
        logo: 1 public file, 1 secret file

      EXPOSED on 2027-01-07: 1 early exposure (1 public file approved)
      """)
  })
}

test "a file in a day that's shown early stays secret if another line holds it" with scenarios {
  with_game(() => {
    write("game/public/today", "otter")
    (folder, secret) = each(
      ("private", "private/8/answer"),
      ("private/8/answer", "private/8/answer"),
      ("./private/8", "./private/8/answer"),
      ("private/9", "private/9/again"),
    )
    if folder == "private/9" { link("game/private/9/again", "../8/answer") }
    write("game/reveals.txt", "2027-01-08 private/8\n2027-01-09 private/9\n2027-02-01 {folder}")
    expect_early("private/8", 1, """
      {secret} is secret until 2027-02-01
        copy: public/today

      EXPOSED on 2027-01-07: 1 early exposure
      """)
  })
}
