// Links that are at risk, whatever is approved.
import io
import server/scenarios { run_command }
import ../fixtures { digest_of, link, write }
import ../main {
  expect_clear, expect_clear_early, expect_report, expect_risk, into_day_9, to_file_until,
  to_public_name, with_one_day,
}

test "a link to art that isn't saved yet is at risk, until its date" with scenarios {
  with_one_day(() => {
    write("game/private/9/answer", "heron")
    link("game/public/a", each("../private/9/art.png", "../private/9/art/big.png"))
    expect_risk("public/a", into_day_9)
    expect_clear("2027-01-09")
  })
}

test "only the first name that leads into an empty secret folder is at risk" with scenarios {
  with_one_day(() => {
    io.make_folders("game/private/9/art")
    (target, path) = each(("../private/9", "public/a"), ("../private", "public/a/9"))
    link("game/public/a", target)
    expect_risk(path, into_day_9)
  })
}

test "the public folder itself may be at risk" with scenarios {
  with_one_day(() => {
    link("game/public", "private/9")
    expect_risk("public", into_day_9)

    link("game/www", "private/9/site")
    expect_report("--on 2027-01-07 --public www", 3, """
      At risk:
        www: it leads into a folder that's secret until 2027-01-09

      Not read:
        www: it doesn't exist

      INCOMPLETE on 2027-01-07: no exposure found, but 1 place at risk, and 1 place not read
      """)
    expect not run_command("game --on 2027-01-07 --public private/9/site").stdout.contains("risk")
  })
}

test "each name at risk has its shortest path, and its folder's latest date" with scenarios {
  with_one_day(() => {
    write("game/reveals.txt", "2027-01-08 private/8\n2027-01-09 private/9")
    write("game/private/notes")
    io.make_folders("game/private/8")
    io.make_folders("game/public/uploads")
    link("game/private/9/before", "../8")
    link("game/private/9/uploads", "../../public/uploads")
    link("game/private/9/later", "art.png")
    link("game/public/a/b/day", "../../../private/9")
    link("game/public/a/b/old", "../../../private/8/art.png")
    link("game/public/z", "a/b")
    expect_report("--on 2027-01-07", 3, """
      At risk:
        private/9/later: it leads to a name that would be public
        private/notes: it has no reveal date
        public/uploads: it leads into a folder that's secret until 2027-01-09
        public/z/day: it leads into a folder that's secret until 2027-01-09
        public/z/old: it leads into a folder that's secret until 2027-01-09

      INCOMPLETE on 2027-01-07: no exposure found, but 5 places at risk
      """)
  })
}

test "a link that already exposes a file isn't also at risk" with scenarios {
  with_one_day(() => {
    write("game/private/9/answer", "heron")
    io.make_folders("game/private/9/art")
    link("game/public/a", "../private/9")
    expect_report("--on 2027-01-07", 1, """
      private/9/answer is secret until 2027-01-09
        same file: public/a/answer (through the link public/a)

      EXPOSED on 2027-01-07: 1 early exposure
      """)
  })
}

test "a broken link that no secret can mend isn't at risk" with scenarios {
  with_one_day(() => {
    write("game/private/9/answer", "heron")
    write("game/public/index.html", "Play daily")
    link("game/private/today", "9")
    link("game/public/a", each("missing.png", "index.html/old", "../private/9/../10", "a"))
    expect_clear("2027-01-07")
  })
}

test "a loop is at risk only if it has a link in a folder that's still secret" with scenarios {
  with_one_day(() => {
    link("game/public/b", "c")
    link("game/public/c", "../private/9/../../public/b")
    link("game/private/9/b", "../../public/b")
    expect_clear("2027-01-07")

    link("game/public/a", "../private/9/art.png")
    link("game/private/9/art.png", each("../../public/a", "art.png", "../../public/b"))
    expect_risk("public/a", into_day_9)
    expect_clear("2027-01-09")
    expect_clear_early("private/9")
  })
}

test "a link that leads nowhere takes the latest date of the folders on its way" with scenarios {
  with_one_day(() => {
    (first, second) = each((8, 9), (9, 8))
    write("game/reveals.txt", "2027-01-08 private/8\n2027-01-09 private/9\n2027-01-10 private/10")
    write("game/private/10/answer", "finch")
    link("game/private/{second}/art.png", each("art.png", "../10/answer/", "../10/answer/a"))
    link("game/private/{first}/art.png", "../{second}/art.png")
    link("game/public/a", "../private/{first}/art.png")
    expect_risk("public/a", into_day_9)
  })
}

test "the public folder itself may lead nowhere by way of a secret link" with scenarios {
  with_one_day(() => {
    link("game/public", "private/9/site")
    link("game/private/9/site", "../../public")
    expect_report("--on 2027-01-07", 3, """
      At risk:
        public: it leads into a folder that's secret until 2027-01-09

      Not read:
        public: it doesn't exist

      INCOMPLETE on 2027-01-07: no exposure found, but 1 place at risk, and 1 place not read
      """)
  })
}

test "a link that leads nowhere gets no second line, and none in a secret folder" with scenarios {
  with_one_day(() => {
    link("game/private/9/art", "art")
    link("game/private/a", "9/art/big.png")
    expect_report("--on 2027-01-07 --public private", 3, """
      At risk:
        private/9: it leads into a folder that's secret until 2027-01-09
        private/a: it has no reveal date

      INCOMPLETE on 2027-01-07: no exposure found, but 2 places at risk
      """)
  })
}

test "a broken secret link into a public folder is at risk, until its date" with scenarios {
  with_one_day(() => {
    io.make_folders("game/shared")
    link("game/public/shared", "../shared")
    target = each("public/art.png", "public/art/big.png", "shared/art.png")
    link("game/private/9/art.png", "../../{target}")
    expect_risk("private/9/art.png", to_public_name)
    expect_clear("2027-01-09")
  })
}

test "a broken secret link is at risk if a public one lacks the same name" with scenarios {
  with_one_day(() => {
    io.make_folders("game/shared")
    link("game/private/9/art.png", "../../shared/art.png")
    link("game/public/b", "../shared/other.png")
    link("game/public/c", "../art.png")
    expect_clear("2027-01-07")

    link("game/public/a", each("../shared/art.png", "../private/9/art.png"))
    expect_risk("private/9/art.png", to_public_name)
  })
}

test "the public folder may be the broken link that lacks the same name" with scenarios {
  with_one_day(() => {
    link("game/public", "site")
    link("game/private/9/page", "../../site/index.html")
    expect_report("--on 2027-01-07", 3, """
      At risk:
        private/9/page: it leads to a name that would be public

      Not read:
        public: it doesn't exist

      INCOMPLETE on 2027-01-07: no exposure found, but 1 place at risk, and 1 place not read
      """)
  })
}

test "a link that goes on from a secret file is at risk, approved or not" with scenarios {
  with_one_day(() => {
    write("game/private/9/art")
    if each(true, false) { write("game/approved.txt", "{digest_of("")} empty") }
    link("game/public/a", each("../private/9/art/big.png", "../private/9/art/"))
    expect_risk("public/a", into_day_9)
    expect_clear("2027-01-09")
    expect_clear_early("private/9")
  })
}

test "a link that goes on from a file with its own line is at risk, until that date"
    with scenarios {
  with_one_day(() => {
    write("game/reveals.txt", "2027-01-09 private/9\n2027-02-01 private/winner")
    write("game/private/winner", "ticket 41")
    link("game/public/w", "../private/winner/photo.png")
    expect_risk("public/w", to_file_until("2027-02-01"))
    expect_clear("2027-02-01")
    expect_clear_early("private/winner")
  })
}

test "a link that goes on from a file gets one line, and a folder's date comes first"
    with scenarios {
  with_one_day(() => {
    write("game/reveals.txt", "2027-01-09 private/9\n2027-02-01 private/9/winner")
    write("game/private/9/winner", "ticket 41")
    link("game/public/a", "../private/9/winner/photo.png")
    expect_risk("public/a", into_day_9)
  })
}

test "the public folder itself may be a link that goes on from a secret file" with scenarios {
  with_one_day(() => {
    write("game/reveals.txt", "2027-01-09 private/9\n2027-02-01 private/site")
    for path in ["private/9/site", "private/site"] { write("game/{path}") }
    (target, why) = each(
      ("private/9/site/www", Text(into_day_9)),
      ("private/site/www", to_file_until("2027-02-01")),
    )
    link("game/public", target)
    expect_report("--on 2027-01-07", 3, """
      At risk:
        public: {why}

      Not read:
        public: it doesn't exist

      INCOMPLETE on 2027-01-07: no exposure found, but 1 place at risk, and 1 place not read
      """)
    expect not run_command("game --on 2027-01-07 --public {target}").stdout.contains("risk")
  })
}
