import file_details
import io
import system { FakeDisk }
import tasks
import ./fixtures { hard_link, link, write }
import ./schedule

with Fs, Disk, FileInfo, FileControl = FakeDisk.new()

fn audit_of(paths: [Str], named_folder: Text? = none) -> Audit {
  reveals = schedule.parse(paths.map(path => "2027-01-09 {path}\n").join(""))
  check(Campaign.open("game"), reveals, named_folder)
}

// Returns each name that has no date, and then each that wasn't read, with the reason.
fn findings(paths: [Str], named_folder: Text? = none) -> List<Text> {
  audit = audit_of(paths, named_folder)
  audit.undated + audit.unread.map(unread => "{unread.place.shown}: {unread.why}")
}

test "a line dates what it leads to, and all that's beneath that" {
  write("game/private/week/9/answer")
  link("game/latest", "private/week/9")
  path = each(
    ".",
    "private",
    "private/week/",
    "private/week/9/..",
    "/here/game/private//week/9/.",
    "latest",
  )
  expect findings([path]).is_empty()
}

test "a line doesn't date a name that only begins like its own" {
  write("game/private/9/answer")
  write("game/private/90/answer")
  expect findings(["private/9"]) == ["private/90"]
}

test "a line that takes a file for a folder leads nowhere, and doesn't date it" {
  write("game/private/winner")
  expect findings([each("private/winner/", "private/winner/.")]) == ["private/winner"]
}

test "a link has a date if a line names it, or if what it links to has one" {
  write("game/private/9/answer")
  write("game/shared/art")
  link("game/private/9/art", "../../shared/art")
  link("game/private/named", "missing")
  link("game/private/a", each("9", "9/answer", "9/art", "named"))
  link("game/private/b", "a")
  expect findings(["private/9", "private/named"]).is_empty()
}

test "any other link has none, and nor has a hard link" {
  write("game/private/9/answer")
  write("game/shared/art")
  link("game/private/a", each("../shared", "..", "a", "missing", "9/missing", "/srv"))
  hard_link("game/private/b", "game/private/9/answer")
  expect findings(["private/9"]) == ["private/a", "private/b"]
}

test "a folder that a line passes through is checked once, by its shortest path" {
  write("game/vault/week/8/answer")
  write("game/vault/week/9/answer")
  link("game/vault/week/again", ".")
  link("game/private/a", "../vault")
  link("game/private/b", "../vault/week")
  expect findings([each("private/a/week/8", "private/b/8", "vault/week/8")]) == ["private/b/9"]
}

test "a line passes through a folder even if it ends nowhere, or turns back" {
  write("game/private/week/9/answer")
  expect findings([each("private/week/gone", "private/week/../gone")]) == ["private/week/9"]
}

test "a folder that can't be checked is unread, unless it needn't be checked" {
  for name in ["dated", "undated", "week"] {
    write("game/private/{name}/9/answer")
    file_details.chmod(system.any_path("game/private/{name}"), 0o000)
  }

  link("game/private/out", "/srv")
  link("game/private/through", "undated/9")
  expect findings(["private/dated", "private/week/9", "private/out/9"]) == [
    "private/undated",
    "private/out: it leads outside the campaign folder, to /srv",
    "private/through: access is denied",
    "private/week: access is denied",
  ]
}

test "the private folder may be a link or a file, but is unread if it's outside" {
  write("game/days/8/answer")
  write("game/days/9/answer")
  link("game/private", "days")
  expect findings(["days/8"]) == ["private/9"]
  expect findings(["days/8"], "./days/") == ["./days/9"]
  expect findings(["days/8"], "days/8/answer").is_empty()
  expect findings(["days/8"], "days/9/answer") == ["days/9/answer"]
  expect findings(["days/8"], "..") == ["..: it leads outside the campaign folder, to /here"]
}

test "a second audit notices a name that came and went" {
  write("game/private/9/answer")
  var first = audit_of(["private/9"])
  first.confirm(audit_of(["private/9"]), none)
  expect first.unread.is_empty()

  _ = tasks.sleep(1s)
  write("game/private/notes")
  io.remove("game/private/notes")
  first.confirm(audit_of(["private/9"]), none)
  expect first.unread.map(unread => unread.why) == ["it changed during the survey"]
}
