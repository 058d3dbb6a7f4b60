// Changes and disk failures during a survey.
import file_details
import io
import sim
import system
import tasks
import server/scenarios { CommandResult, main_host, run_command }
import ../fixtures { digest_of, link, write }
import ../main { expect_clear, with_approvals, with_files, with_game }

// More file operations than a survey of these small campaigns makes.
const operations = 150

// A survey of these campaigns takes its last look at everything within this many file operations of
// its end. It can't see a change that comes after that.
const last_looks = 30

// In these operations, a survey opens the campaign and takes its first look at the schedule.
fn opening_operation() -> Int { each(1..=10) }

// By these, it has read the schedule and the approvals, and hasn't yet begun its last looks.
fn middle_operation() -> Int { each(20..=40) }

// Runs a survey, and makes a change just before one of its file operations. Also returns that
// operation, or none if the survey ended first.
fn change_at(operation: Int, command: Str, change: concurrent fn()) -> (CommandResult, Int?) {
  (result, changed) =
    sim.pause_at_file_operation(operation, 1m, () => run_command(command), _ => change())
  (result, if changed is none { none } else { operation })
}

// The same, and it tries each operation in turn.
fn change_at_each(command: Str, change: concurrent fn()) -> (CommandResult, Int?) {
  (result, changed_at) = change_at(each(1..=operations), command, change)
  expect changed_at != operations
  (result, changed_at)
}

// Returns a survey's exit code for each of its file operations, if `change` is made just before
// that one. The change has to leave the campaign as clear as it was.
fn codes_by_operation(command: Str, change: concurrent fn()) -> List<Int> {
  var codes = List<Int>()
  loop {
    (result, changed_at) = change_at(codes.size + 1, command, change)
    if changed_at is none {
      expect result.exit_code == 0
      return codes
    }

    codes.push(result.exit_code)
  }
}

// Runs a survey in which one call to the disk fails, and tries each call in turn. Returns the exit
// code, and whether the survey got as far as that call.
fn fail_disk_at_each(command: Str) -> (Int, Bool) {
  operation = each(0..=operations)
  main_host().edit_disk(disk => { disk.failing_calls = [operation] })
  code = run_command(command).exit_code
  has_failed = main_host().edit_disk(disk => replace(edit disk.failing_calls, []).is_empty())
  expect operation < operations or not has_failed
  (code, has_failed)
}

// Runs a scene with a campaign whose only fault is that private/z/9 has no date.
fn with_forgotten_day(scene: fn()) {
  files = [("private/a/1", "stoat"), ("private/z/9", "heron"), ("public/teaser", "heron")]
  with_files("2027-01-01 private/a/1\n2027-01-01 private/z/2", files, scene)
}

// Runs a scene with a campaign that has two clear releases, of which `current` links to r1.
fn with_releases(scene: fn()) {
  with_files("2027-01-09 private/9", [], () => {
    for release in ["r1", "r2"] {
      write("game/{release}/private/9/answer", "answer of {release}")
      write("game/{release}/public/index.html", "hello")
    }

    link("game/current", "r1")
    for folder in ["public", "private"] { link("game/{folder}", "current/{folder}") }
    scene()
  })
}

// Ways for the release in `next` to take over from the one in `game`, which `live` links to.
type Rollout = rename_folder | switch_link | write_over

fn roll_out(rollout: Rollout) {
  match rollout {
    :rename_folder => {
      io.rename("game", "old")
      io.rename("next", "game")
    }
    :switch_link => {
      io.remove("live")
      link("live", "next")
    }
    :write_over => for name in ["reveals.txt", "public/teaser"] {
      io.rename(system.any_path("next/{name}"), system.any_path("game/{name}"))
    }
  }
}

// Renames a new link over an old one.
fn switch(at: Str, target: Str) {
  link("{at}.new", target)
  io.rename(system.any_path("{at}.new"), system.any_path(at))
}

test "a copy that's moved at any point in a survey can't make it clear" with scenarios {
  with_game(() => {
    io.make_folders("game/public/a")
    write("game/public/z/copy", "heron")
    (result, _) = change_at_each("game --on 2027-01-08", () => {
      io.rename("game/public/z/copy", "game/public/a/copy")
    })

    expect result.exit_code == 1
      or (result.exit_code == 3 and result.stdout.contains(": it changed during the survey\n"))
  })
}

test "a place that isn't read for two reasons keeps the first" with scenarios {
  with_game(() => {
    file_details.chmod("game/private/9/answer", 0o200)
    (result, _) = change_at_each("game --on 2027-01-08", () => {
      file_details.chmod("game/private/9/answer", 0o000)
    })

    expect result.stdout == """
      Not read:
        private/9/answer: access is denied

      INCOMPLETE on 2027-01-08: no exposure found, but 1 place not read

      """
  })
}

test "a day with no date that's moved at any point in a survey can't make it clear" with scenarios {
  with_forgotten_day(() => {
    (result, _) = change_at_each("game --on 2027-01-08", () => {
      io.rename("game/private/z/9", "game/private/a/9")
    })

    expect result.exit_code == 3
  })
}

test "a folder that's swapped for a link at any point can't lead a survey outside" with scenarios {
  with_game(() => {
    write("game/public/art/sketch", "robin")
    write("elsewhere/sketch", "heron")
    write("elsewhere/unseen", "heron")
    (result, swapped_at) = change_at_each("game --on 2027-01-08", () => {
      io.rename("game/public/art", "game/old-art")
      link("game/public/art", "../../elsewhere")
    })

    // Reading either file out there would show a copy. A swap after the last look goes unseen.
    expect result.exit_code is 0 | 3 and not result.stdout.contains("unseen")
    if swapped_at == 1 {
      expect result.stdout.contains("public/art: it leads outside")
    }
  })
}

test "a release isn't judged by the next one's schedule" with scenarios {
  with_game(() => {
    write("game/public/teaser", "heron")
    write("next/reveals.txt", "2027-01-09 private/8\n2027-01-08 private/9\n")
    write("next/private/8/answer", "otter")
    write("next/public/teaser", "otter")
    (result, _) = change_at(opening_operation(), "game --on 2027-01-08", () => {
      io.rename("game", "old")
      io.rename("next", "game")
    })

    expect result.exit_code is 1 | 2 | 3
  })
}

test "a survey that a new release overtakes gives no verdict" with scenarios {
  with_game(() => {
    link("live", "game")
    write("next/reveals.txt", "2027-01-09 private")
    write("next/public/teaser", "heron")
    (rollout, problem) = each(
      (Rollout.rename_folder, "the campaign folder was moved or replaced"),
      (Rollout.switch_link, "the campaign folder was moved or replaced"),
      (Rollout.write_over, "the schedule changed"),
    )
    (result, _) = change_at(middle_operation(), "live --on 2027-01-08", () => roll_out(rollout))

    expect result
      == CommandResult { exit_code: 2, stderr: "prize-survey: {problem} during the survey\n" }
  })
}

test "two releases that aren't clear can't make a clear one, whenever they switch" with scenarios {
  with_game(() => {
    link("live", "game")
    write("next/reveals.txt", "2027-01-09 private/8\n2027-01-08 private/9\n")
    write("next/private/8/answer", "otter")
    write("next/public/teaser", "otter")
    (rollout, option, has_copy) = each(
      (Rollout.rename_folder, "", true),
      (Rollout.switch_link, "", true),
      (Rollout.write_over, "", true),
      (Rollout.switch_link, " --reveals live/reveals.txt", true),
      (Rollout.write_over, " --reveals live/reveals.txt", true),
      (Rollout.switch_link, "", false),
    )

    // The old release has a copy of its secret, or else a link that leaves it for the new one.
    if has_copy {
      write("game/public/teaser", "heron")
    } else {
      write("next/draft", "heron")
      link("game/public/teaser", io.real_path("next/draft"))
    }

    (result, switched_at) = change_at_each("live --on 2027-01-08{option}", () => roll_out(rollout))

    if switched_at is none {
      expect result.exit_code == if has_copy { 1 } else { 3 }
    }

    expect result.exit_code is 1 | 2 | 3
  })
}

test "a release that's switched, and switched back, is a change during the survey" with scenarios {
  with_releases(() => {
    expect_clear("2027-01-07")
    (result, _) = change_at(middle_operation(), "game --on 2027-01-07", () => {
      for release in ["r2", "r1"] { switch("game/current", release) }
    })

    expect result.exit_code == 3 and result.stdout == """
      Not read:
        public: it changed during the survey

      INCOMPLETE on 2027-01-07: no exposure found, but 1 place not read

      """
  })
}

test "no link on the way to anything public or secret can be switched and back unnoticed"
    with scenarios {
  with_releases(() => {
    write("game/shared/1/art", "robin")
    link("game/shared/latest", "1")
    link("live", "game")
    (at, target) = each(
      ("game/current", "r1"),
      ("game/public", "current/public"),
      ("game/private", "current/private"),
      ("game/shared/latest", "1"),
      ("live", "game"),
    )
    if at == "game/shared/latest" {
      ending = each("", "/art", "/missing", "/art/big.png", "/../1")
      link("game/r1/{each("public", "private/9")}/a", "/here/game/shared/latest{ending}")
    }

    codes = codes_by_operation("live --on 2027-01-07", () => {
      for next in ["elsewhere", target] { switch(at, next) }
    })

    // The first operation is the first look at the campaign's own path.
    expect codes[1..codes.size - last_looks].all(code => code is 2 | 3)
  })
}

test "a link to the schedule or the approvals can't be switched and back unnoticed" with scenarios {
  with_releases(() => {
    name = each("reveals.txt", "approved.txt")
    write("game/approved.txt")
    io.make_folders("game/plans/1")
    io.rename("game/{name}", "game/plans/1/{name}")
    link("game/plans/latest", "1")
    link("game/{name}", "plans/latest/{name}")
    (at, target) = each(("game/plans/latest", "1"), ("game/{name}", "plans/latest/{name}"))
    codes = codes_by_operation("game --on 2027-01-07", () => {
      for next in ["elsewhere", target] { switch(at, next) }
    })

    // The first look at the link comes before the file is read.
    first_look = codes.find(2) else codes.size
    expect first_look < 15 and codes[first_look..codes.size - last_looks].all(code => code == 2)
  })
}

test "no folder on the way can be moved and moved back unnoticed" with scenarios {
  with_releases(() => {
    write("game/shared/1/art", "robin")
    link("game/r1/{each("public", "private/9")}/a", "/here/game/shared/1/art")
    folder = system.any_path("game/{each("r1", "r1/private", "shared", "shared/1")}")
    codes = codes_by_operation("game --on 2027-01-07", () => {
      _ = tasks.sleep(1s)
      io.rename(folder, "game/aside")
      io.rename("game/aside", folder)
    })

    // Before the first scan gets to the folder, it has seen nothing that could be mixed up.
    expect codes[codes.size / 2..codes.size - last_looks].all(code => code == 3)
  })
}

test "a write beside the way, or a switch of a link that isn't on it, is no change" with scenarios {
  with_releases(() => {
    link("game/previous", "r2")
    codes = codes_by_operation("game --on 2027-01-07", () => {
      for folder in ["game", "game/r1", "game/r2/public"] { write("{folder}/log", "deployed") }
      switch("game/previous", "r2")
    })

    expect codes.all(code => code == 0)
  })
}

test "a survey gives no verdict if its approvals are changed, made or removed" with scenarios {
  with_game(() => {
    (option, before, after) = each(
      ("", "ok.txt", "game/approved.txt"),
      ("", "game/approved.txt", "ok.txt"),
      (" --approved ok.txt", "game/approved.txt", "ok.txt"),
    )
    write(before, "{digest_of("")} empty")
    if option != "" or each(true, false) { write(after, "# nothing") }
    (result, _) = change_at(middle_operation(), "game --on 2027-01-08{option}", () => {
      io.rename(system.any_path(before), system.any_path(after))
    })

    expect result == CommandResult {
      exit_code: 2,
      stderr: "prize-survey: the approvals changed during the survey\n",
    }
  })
}

test "art isn't judged by the last release's approvals, whenever they switch" with scenarios {
  with_game(() => {
    // The old release approves the heron and shows the otter, and the new one does the opposite.
    write("game/approved.txt", "{digest_of("heron")} teaser")
    write("game/public/teaser", "otter")
    write("next/approved.txt", "{digest_of("otter")} teaser")
    write("next/public/teaser", "heron")
    option = each("", " --approved game/approved.txt")
    (result, switched_at) = change_at_each("game --on 2027-01-07{option}", () => {
      for name in ["approved.txt", "public/teaser"] {
        io.rename(system.any_path("next/{name}"), system.any_path("game/{name}"))
      }
    })

    expect result.exit_code == 1 or (switched_at is not none and result.exit_code == 2)
  })
}

test "a disk that fails at any point in a survey can't hide a copy" with scenarios {
  with_game(() => {
    write("game/shared/copy", "heron")
    link("game/public/art", "../shared")
    (code, has_failed) = fail_disk_at_each("game --on 2027-01-08")
    if has_failed { expect code is 1 | 2 | 3 } else { expect code == 1 }
  })
}

test "a disk that fails at any point in a survey can't hide a day with no date" with scenarios {
  with_forgotten_day(() => {
    (code, has_failed) = fail_disk_at_each("game --on 2027-01-08")
    if has_failed { expect code is 2 | 3 } else { expect code == 3 }
  })
}

test "a disk that fails at any point in a survey can't hide a link to a placeholder"
    with scenarios {
  with_approvals(() => {
    write("game/private/9/art.png")
    link("game/public/a", "../private/9/art.png")
    public_path = each("public", "public/a")
    (code, has_failed) = fail_disk_at_each("game --on 2027-01-07 --public {public_path}")
    if has_failed { expect code is 1 | 2 | 3 } else { expect code == 3 }
  })
}
