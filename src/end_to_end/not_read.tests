// What counts as not read, and how it's listed.
import file_details
import system
import server/scenarios { CommandResult, run_command }
import ../fixtures { link, write }
import ../main { expect_clear, expect_report, with_files, with_game }

test "a file that can't be read matters only if it could be a copy" with scenarios {
  with_game(() => {
    locked = each("public/index.html", "private/9/answer")
    file_details.chmod(system.any_path("game/{locked}"), 0o200)
    expect_report("--on 2027-01-08", 3, """
      Not read:
        {locked}: access is denied

      INCOMPLETE on 2027-01-08: no exposure found, but 1 place not read
      """)
    write("game/reveals.txt", "2027-01-01 private\n2027-01-09 private/long")
    write("game/private/long/answer", "pelican")
    expect_clear("2027-01-08")
  })
}

test "a folder that can't be read keeps the campaign from being clear" with scenarios {
  with_game(() => {
    write("game/drafts/sketch")
    file_details.chmod("game/drafts", 0o100)
    expect_clear("2027-01-07")

    link("game/public/drafts", "../drafts")
    expect_report("--on 2027-01-07", 3, """
      Not read:
        public/drafts: access is denied

      INCOMPLETE on 2027-01-07: no exposure found, but 1 place not read
      """)

    link("game/public/x\nCLEAR", "../private/9/answer")
    expect_report("--on 2027-01-07", 1, """
      private/9/answer is secret until 2027-01-09
        same file: public/x\\x0aCLEAR (a link)

      Not read:
        public/drafts: access is denied

      EXPOSED on 2027-01-07: 1 early exposure, and 1 place not read
      """)
  })
}

test "a missing private folder matters only until its date" with scenarios {
  with_game(() => {
    write("other.txt", "2027-01-01 private\n2027-01-08 privat/8")
    expect run_command("game --on 2027-01-07 --reveals other.txt") == CommandResult {
      exit_code: 3,
      stdout: "Not read:\n  privat/8: it doesn't exist\n\n"
        + "INCOMPLETE on 2027-01-07: no exposure found, but 1 place not read\n",
    }

    expect run_command("game --on 2027-01-08 --reveals other.txt").exit_code == 0
  })
}

test "a place that isn't read is listed and counted once, however many lines it has"
    with scenarios {
  files = [("private/9/answer", "heron\n"), ("public/index.html", "Play daily\n")]
  with_files("2027-01-09 private/9\n2027-01-10 private/10\n2027-01-12 private/10\n", files, () => {
    expect_report("--on 2027-01-07", 3, """
      Not read:
        private/10: it doesn't exist

      INCOMPLETE on 2027-01-07: no exposure found, but 1 place not read
      """)
  })
}

test "places not read that are spelled differently stay apart" with scenarios {
  schedule_text = """
    2027-01-09 private/9
    2027-01-10 private/10
    2027-01-11 private/11
    2027-01-12 ./private/11
    2027-01-13 private/10
    """
  with_files(schedule_text, [("private/9/answer", "heron\n"), ("public/teaser", "heron\n")], () => {
    expect_report("--on 2027-01-07", 1, """
      private/9/answer is secret until 2027-01-09
        copy: public/teaser

      Not read:
        private/10: it doesn't exist
        ./private/11: it doesn't exist
        private/11: it doesn't exist

      EXPOSED on 2027-01-07: 1 early exposure, and 3 places not read
      """)
  })
}

test "a private folder that can't be listed is one place not read, whoever needs it"
    with scenarios {
  with_game(() => {
    file_details.chmod("game/private", 0o100)
    shown = each("private", "public/all")
    if shown == "public/all" { link("game/public/all", "../private") }
    expect_report("--on 2027-01-07", 3, """
      Not read:
        {shown}: access is denied

      INCOMPLETE on 2027-01-07: no exposure found, but 1 place not read
      """)
  })
}

test "a public path that goes on from a secret file, and is no link, is only not read"
    with scenarios {
  with_files("2027-01-09 private/9\n", [("private/9/answer", "heron\n")], () => {
    expect_report("--on 2027-01-07 --public private/9/answer/www", 3, """
      Not read:
        private/9/answer/www: it doesn't exist

      INCOMPLETE on 2027-01-07: no exposure found, but 1 place not read
      """)
  })
}
