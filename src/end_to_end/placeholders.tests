// Links that are at risk because they lead to an approved file.
import io
import server/scenarios
import ../fixtures { digest_of, hard_link, link, write }
import ../main {
  expect_approved, expect_clear, expect_clear_early, expect_report, expect_risk, into_day_9,
  to_file_until, with_approvals, with_game,
}

// Runs a scene with a campaign whose schedule names an approved placeholder, and has these lines
// too.
fn with_winner(lines: Str, scene: fn()) {
  with_approvals(() => {
    write("game/reveals.txt", "2027-01-09 private/9\n2027-02-01 private/winner.txt\n{lines}")
    write("game/private/winner.txt")
    scene()
  })
}

test "a link to a folder of approved files is at risk, until it exposes another" with scenarios {
  with_approvals(() => {
    write("game/private/9/.gitkeep")
    link("game/public/a", "../private/9")
    expect_risk("public/a", into_day_9, approved: "empty")

    write("game/private/9/answer", "heron")
    expect_report("--on 2027-01-07", 1, """
      private/9/answer is secret until 2027-01-09
        same file: public/a/answer (through the link public/a)

      Approved:
        empty: 1 public file, 1 secret file

      EXPOSED on 2027-01-07: 1 early exposure (1 public file approved)
      """)
  })
}

test "a link to a placeholder is at risk, and a hard link to it is not" with scenarios {
  with_approvals(() => {
    write("game/private/9/art.png")
    link("game/public/a", "../private/9/art.png")
    expect_risk("public/a", into_day_9, approved: "empty")

    hard_link("game/public/0", "game/private/9/art.png")
    link("game/public/b", "0")
    link("game/public/c", "../private/9/../../public/0")
    expect_risk("public/a", into_day_9, approved: "empty")
  })
}

test "a link that comes back through a secret link is at risk, and no other route" with scenarios {
  with_approvals(() => {
    link("game/private/9/site.css", "../../public/site.css")
    expect_approved("css")

    link("game/public/a", "../private/9/site.css")
    expect_risk("public/a", into_day_9, approved: "css")
  })
}

test "a link to an approved file takes the latest date of the folders on its way" with scenarios {
  with_approvals(() => {
    (first, second) = each((8, 9), (9, 8))
    write("game/reveals.txt", "2027-01-08 private/8\n2027-01-09 private/9\n2027-01-10 private/10")
    link("game/private/10/art.png", "../../shared/art.png")
    write("game/shared/art.png")
    link("game/private/{second}/art.png", "../../shared/art.png")
    link("game/private/{first}/art.png", "../{second}/art.png")
    link("game/public/a", "../private/{first}/art.png")
    expect_risk("public/a", into_day_9, approved: "empty")
  })
}

test "a public path that leads to a placeholder is at risk, link or not" with scenarios {
  with_approvals(() => {
    write("game/private/9/art.png")
    link("game/www", "private/9/art.png")
    path = each("www", "private/9/art.png")
    expect_risk(path, into_day_9, approved: "empty", options: "--public {path}")
  })
}

test "a link by way of a secret link is at risk even if its approved file isn't secret"
    with scenarios {
  with_approvals(() => {
    io.make_folders("game/shared/art")
    write("game/shared/blank")
    link("game/private/9/art", "../../shared/art")
    link("game/public/a", "../private/9/art/../blank")
    expect_risk("public/a", into_day_9)

    write("game/shared/blank", "not approved")
    expect_clear("2027-01-07")
  })
}

test "a link to a placeholder that has its own line is at risk, until that date" with scenarios {
  with_winner("", () => {
    link("game/public/w", "../private/winner.txt")
    why = to_file_until("2027-02-01")
    expect_risk("public/w", why, approved: "empty")
    for path in ["public/w", "private/winner.txt"] {
      expect_risk(path, why, approved: "empty", options: "--public {path}")
    }

    expect_clear("2027-02-01")
    expect_clear_early("private/winner.txt")
  })
}

test "a copy of such a placeholder isn't at risk, and nor is a hard link" with scenarios {
  with_winner("", () => {
    if each(true, false) {
      write("game/public/w")
    } else {
      hard_link("game/public/w", "game/private/winner.txt")
    }

    link("game/public/x", "w")
    expect_approved("empty")
  })
}

test "a placeholder is at risk if its line names it in the public folder" with scenarios {
  with_game(() => {
    write(
      "game/reveals.txt",
      "2027-01-08 private/8\n2027-01-09 private/9\n2027-02-01 public/winner.txt",
    )
    write("game/public/winner.txt")
    write("game/approved.txt", "{digest_of("")} empty")
    expect_risk("public/winner.txt", to_file_until("2027-02-01"), approved: "empty")
  })
}

test "a link takes the latest date of the lines that name what's on its way" with scenarios {
  (lines, until) = each(
    ("2027-01-20 private/next", "2027-02-01"),
    ("2027-03-01 private/next", "2027-03-01"),
    ("2027-01-20 private/next\n2027-03-01 ./alias/winner.txt", "2027-03-01"),
    ("2027-01-20 private/next\n2027-03-01 other", "2027-02-01"),
  )
  with_winner(lines, () => {
    link("game/alias", "private")
    link("game/other", "private/winner.txt")
    link("game/private/next", "winner.txt")
    link("game/public/w", "../alias/next")
    expect_risk("public/w", to_file_until(until), approved: "empty")
  })
}

test "a line that names a link doesn't put what it links to at risk" with scenarios {
  with_approvals(() => {
    write("game/reveals.txt", "2027-01-09 private/9\n2027-02-01 private/site.css")
    link("game/private/site.css", "../public/site.css")
    link("game/public/alias.css", "site.css")
    expect_approved("css")
  })
}

test "a link to a placeholder in a secret folder keeps that folder's line alone" with scenarios {
  with_approvals(() => {
    write("game/reveals.txt", "2027-01-09 private/9\n2027-02-01 private/9/winner.txt")
    write("game/private/9/winner.txt")
    link("game/public/a", each("../private/9/winner.txt", "../private/9"))
    expect_risk("public/a", into_day_9, approved: "empty")
    expect_risk(
      "private/9/winner.txt",
      into_day_9,
      approved: "empty",
      options: "--public private/9/winner.txt",
    )
  })
}
