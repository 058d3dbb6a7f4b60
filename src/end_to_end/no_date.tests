// Names in the private folder that have no reveal date.
import server/scenarios
import ../fixtures { write }
import ../main { expect_clear, expect_report, with_files, with_game }

test "a day that the schedule forgets is at risk, and doesn't become secret" with scenarios {
  files = [("private/8/answer", "otter"), ("private/9/answer", "heron"), ("public/teaser", "heron")]
  with_files("2027-01-08 private/8\n", files, () => {
    expect_report("--on 2027-01-07", 3, """
      At risk:
        private/9: it has no reveal date

      INCOMPLETE on 2027-01-07: no exposure found, but 1 place at risk
      """)
  })
}

test "a folder that a line passes through is checked name by name" with scenarios {
  files = [
    ("private/week1/1/answer", "stoat"),
    ("private/week1/2/answer", "vole"),
    ("private/week2/8/answer", "otter"),
    ("private/week3/15/answer", "crane"),
    ("private/week3/16/answer", "finch"),
    ("private/notes.txt", "ideas"),
    ("public/index.html", "Play daily"),
  ]
  with_files("2027-01-01 private/week1/1\n2027-01-08 private/week2/8\n", files, () => {
    expect_report("--on 2027-01-07", 3, """
      At risk:
        private/notes.txt: it has no reveal date
        private/week1/2: it has no reveal date
        private/week3: it has no reveal date

      INCOMPLETE on 2027-01-07: no exposure found, but 3 places at risk
      """)
  })
}

test "a day whose line is run into a comment is at risk, beside other findings" with scenarios {
  schedule_text = "2027-01-08 private/8\n# week two2027-01-09 private/9\n2027-01-10 private/10\n"
  files = [("private/8/answer", "otter"), ("private/9/answer", "heron"), ("public/teaser", "otter")]
  with_files(schedule_text, files, () => {
    expect_report("--on 2027-01-07", 1, """
      private/8/answer is secret until 2027-01-08
        copy: public/teaser

      At risk:
        private/9: it has no reveal date

      Not read:
        private/10: it doesn't exist

      EXPOSED on 2027-01-07: 1 early exposure, and 1 place at risk, and 1 place not read
      """)
  })
}

test "a line gives a date whether it's past or future, however it's spelled" with scenarios {
  schedule_text = """
    2027-01-06 private/6
    2027-01-05 private/archived
    2027-01-08 ./private/8/
    2027-01-09 private/8/../9
    2027-02-01 private/winner.txt
    """
  files = [
    ("private/6/answer", "stoat"),
    ("private/8/art/big.png", "otter"),
    ("private/9/answer", "heron"),
    ("private/winner.txt", "ticket 41"),
    ("public/yesterday", "stoat"),
  ]
  with_files(schedule_text, files, () => expect_clear("2027-01-07"))
}

test "another folder can be the private one" with scenarios {
  files = [
    ("days/8/answer", "otter"),
    ("days/90/answer", "heron"),
    ("private/budget.txt", "400"),
    ("public/index.html", "Play daily"),
  ]
  with_files("2027-01-08 days/8\n2027-01-09 days/9\n", files, () => {
    expect_report("--on 2027-01-07 --private days", 3, """
      At risk:
        days/90: it has no reveal date

      Not read:
        days/9: it doesn't exist

      INCOMPLETE on 2027-01-07: no exposure found, but 1 place at risk, and 1 place not read
      """)
  })
}

test "the private folder may be missing, unless the option names it" with scenarios {
  files = [("days/8/answer", "otter"), ("public/index.html", "Play daily")]
  with_files("2027-01-08 days/8\n", files, () => {
    expect_clear("2027-01-07")
    expect_report("--on 2027-01-07 --private private", 3, """
      Not read:
        private: it doesn't exist

      INCOMPLETE on 2027-01-07: no exposure found, but 1 place not read
      """)
  })
}

test "the lines at risk are escaped, and in byte order" with scenarios {
  with_game(() => {
    for name in ["a", "a.txt", "B", "\nCLEAR"] { write("game/private/{name}") }
    expect_report("--on 2027-01-07", 3, """
      At risk:
        private/B: it has no reveal date
        private/\\x0aCLEAR: it has no reveal date
        private/a.txt: it has no reveal date
        private/a: it has no reveal date

      INCOMPLETE on 2027-01-07: no exposure found, but 4 places at risk
      """)
  })
}
