// What's exposed, by which path and until when.
import file_details
import io
import server/scenarios { CommandResult, run_command }
import ../fixtures { hard_link, link, write }
import ../main { expect_clear, expect_report, with_files, with_game }

test "a campaign with no route to a secret is clear" with scenarios {
  with_game(() => {
    link("game/public/self", ".")
    link("game/public/broken", "../private/10")
    expect_clear("2027-01-07")
  })
}

test "one link to a folder exposes all that's beneath it, until each reveal date" with scenarios {
  with_game(() => {
    link("game/public/art/all", "../../private")
    expect_report("--on 2027-01-07", 1, """
      private/8/answer is secret until 2027-01-08
        same file: public/art/all/8/answer (through the link public/art/all)

      private/9/answer is secret until 2027-01-09
        same file: public/art/all/9/answer (through the link public/art/all)

      EXPOSED on 2027-01-07: 2 early exposures
      """)
    expect_report("--on 2027-01-08", 1, """
      private/9/answer is secret until 2027-01-09
        same file: public/art/all/9/answer (through the link public/art/all)

      EXPOSED on 2027-01-08: 1 early exposure
      """)
    expect_clear("2027-01-09")
  })
}

test "every other route to an exposure is listed, and harmless links are not" with scenarios {
  with_game(() => {
    link("game/public/a/b/old", "../../../private")
    link("game/public/next", "../private/9")
    link("game/public/shortcut", "a")
    hard_link("game/public/x/y/hard", "game/private/9/answer")
    link("game/public/help/home", "..")
    link("game/public/faq", "help")
    expect_report("--on 2027-01-08", 1, """
      private/9/answer is secret until 2027-01-09
        same file: public/next/answer (through the link public/next)

      Other routes:
        public/shortcut also leads to public/a
        public/x/y/hard also leads to public/next/answer
        public/a/b/old/9 also leads to public/next

      EXPOSED on 2027-01-08: 1 early exposure
      """)
  })
}

test "a byte-identical copy is an exposure, and a near miss is not" with scenarios {
  with_game(() => {
    write("game/public/near", "heroN")
    write("game/public/longer", "heron\n")
    expect_clear("2027-01-07")

    write("game/public/a/deep", "heron")
    write("game/public/teaser", "heron")
    hard_link("game/public/z", "game/private/9/answer")
    expect_report("--on 2027-01-08", 1, """
      private/9/answer is secret until 2027-01-09
        copy: public/teaser
        same file: public/z
        copy: public/a/deep

      EXPOSED on 2027-01-08: 3 early exposures
      """)
    expect_clear("2027-01-09")
  })
}

test "secrets with the same contents share a list of their copies, the shortest path first"
    with scenarios {
  schedule_text = """
    2027-01-08 private/8
    2027-01-09 private/9
    2027-01-10 private/10
    2027-01-12 private/9/answer
    """
  files = [
    ("private/8/answer", "otter\n"),
    ("private/9/answer", "heron\n"),
    ("private/10/answer", "heron\n"),
    ("public/today", "otter\n"),
    ("public/near", "heroN\n"),
  ]
  with_files(schedule_text, files, () => {
    for path in ["z", "a/b", "B/b"] { write("game/public/{path}", "heron\n") }
    expect_report("--on 2027-01-08", 1, """
      private/9/answer is secret until 2027-01-12
      private/10/answer is secret until 2027-01-10
        copy: public/z
        copy: public/B/b
        copy: public/a/b

      EXPOSED on 2027-01-08: 3 early exposures
      """)
  })
}

test "a copy's name is escaped, apart from what's safe to print" with scenarios {
  files = [("private/9/answer", "heron\n"), ("public/café\\old\tcopy", "heron\n")]
  with_files("2027-01-09 private/9\n", files, () => {
    expect_report("--on 2027-01-07", 1, """
      private/9/answer is secret until 2027-01-09
        copy: public/café\\\\old\\x09copy

      EXPOSED on 2027-01-07: 1 early exposure
      """)
  })
}

test "a file that's been revealed is an exposure if a later day repeats it" with scenarios {
  with_game(() => {
    write("game/private/9/answer", "otter")
    link("game/public/today", "../private/8")
    expect_report("--on 2027-01-07", 1, """
      private/9/answer is secret until 2027-01-09
      private/8/answer is secret until 2027-01-08
        same file: public/today/answer (through the link public/today)

      EXPOSED on 2027-01-07: 1 early exposure
      """)
    expect_report("--on 2027-01-08", 1, """
      private/9/answer is secret until 2027-01-09
        copy: public/today/answer (through the link public/today)

      EXPOSED on 2027-01-08: 1 early exposure
      """)
  })
}

test "an empty file is a copy of an empty secret" with scenarios {
  with_game(() => {
    write("game/private/9/.gitkeep")
    write("game/public/.gitkeep")
    expect run_command("game --on 2027-01-08").stdout.contains("  copy: public/.gitkeep\n")
  })
}

test "a secret that can't be read is still matched by identity" with scenarios {
  with_game(() => {
    link("game/public/a", "../private/9/answer")
    file_details.chmod("game/private/9/answer", 0o200)
    result = run_command("game --on 2027-01-08")
    expect result.exit_code == 1 and result.stdout.contains("  same file: public/a (a link)\n")
  })
}

test "a file under several reveal dates takes the latest" with scenarios {
  with_game(() => {
    hard_link("game/public/today", "game/private/8/answer")
    match each(0..3) {
      0 => hard_link("game/private/9/again", "game/private/8/answer")
      1 => link("game/private/9/again", "../8/answer")
      else => write("game/reveals.txt", "2027-01-09 private\n2027-01-08 private/8\n")
    }

    result = run_command("game --on 2027-01-08")
    expect result.exit_code == 1
    expect result.stdout.contains(" is secret until 2027-01-09\n  same file: public/today\n")
    expect_clear("2027-01-09")
  })
}

test "an exposure is named however the link and the campaign's path are spelled" with scenarios {
  with_files("2027-01-09 private/9", [("private/9/answer", "heron")], () => {
    link("live", "game")
    root = io.real_path(".")
    given = "{root}{each("/", "//", "/./")}live"
    link("game/public/a", "{root}{each("/", "//", "/./")}live/private/9")
    link("game/public/b", "{root}//lively/private/9")
    expect run_command("{given} --on 2027-01-07") == CommandResult {
      exit_code: 1,
      stdout: """
        private/9/answer is secret until 2027-01-09
          same file: public/a/answer (through the link public/a)

        Not read:
          public/b: it leads outside the campaign folder, to {root}/lively/private/9

        EXPOSED on 2027-01-07: 1 early exposure, and 1 place not read

        """,
    }
  })
}
