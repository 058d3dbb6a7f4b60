import system { FakeDisk }
import ./fixtures { link }

with Fs, Disk, FileInfo, FileControl = FakeDisk.new()

// Makes /here/game, with the file private/day/answer and the folder public.
fn game() -> Campaign {
  Fs.files["game/private/day/answer"] = []
  io.make_folders("game/public")
  Campaign.open("game")
}

fn Campaign.describe(self, path: Str) -> Text {
  match @resolve("public", path) {
    :inside(found, details, _) => "{details.kind} {found}"
    :outside(found) => "outside {found}"
    :missing(first) => "no {first.name} in {first.folder}"
    :nowhere(_, _) => "nowhere"
  }
}

test "a link leads to the same file however it's spelled" {
  campaign = game()
  link("game/latest", "private/day")
  link(
    "game/public/a",
    each(
      "../private/day/answer",
      ".././/private/../private/day/answer",
      "../latest/answer",
      "../latest/../day/answer",
      "../../game/private/day/answer",
      "/here/game/private/day/answer",
      "/../here/../here/game/latest/answer",
    ),
  )
  expect campaign.describe("a") == "file private/day/answer"
}

test "a link can lead to a folder, even the campaign's own" {
  campaign = game()
  link("game/public/day", "../private/day/")
  expect campaign.describe("day") == "folder private/day"
  expect campaign.describe(each("..", "day/../..", "/here/game")) == "folder "
}

test "a broken link stops at its first missing name, or else leads nowhere" {
  campaign = game()
  link("game/latest", "private/day")
  (target, expected) = each(
    ("missing", "no missing in public"),
    ("missing/../../private", "no missing in public"),
    ("../missing", "no missing in "),
    ("../latest/art/big.png", "no art in private/day"),
    ("a", "nowhere"),
    ("../private/day/answer/", "nowhere"),
  )
  link("game/public/a", target)
  expect campaign.describe("a") == expected
}

test "a chain of 40 links is followed, and one of 41 is not" {
  campaign = game()
  link("game/public/1", "../private")
  for count in 2..=41 { link("game/public/{count}", "{count - 1}") }
  expect campaign.describe("40") == "folder private"
  expect campaign.describe("41") == "nowhere"
}

test "a path that leaves the campaign isn't followed" {
  campaign = game()
  expect campaign.describe("../..") == "outside /here"
  expect campaign.describe("/") == "outside /"
  expect campaign.describe("../../game2/a") == "outside /here/game2/a"
  expect campaign.describe("/etc/../here/game") == "outside /etc/../here/game"
}

test "a link may spell the campaign as the user did" {
  _ = game()
  link("current", "game")
  link("game/public/a", "/here/current/private/day")
  expect Campaign.open("/here/current/").describe("a") == "folder private/day"
  expect Campaign.open("game").describe("a") == "outside /here/current/private/day"
}

table Slash | text: Str {
  single    | "/"
  doubled   | "//"
  dotted    | "/./"
  both      | "//././/"
}

fn respelled(path: Str, slashes: [Slash]) -> Text {
  parts = path.split('/').list()
  var text: Text = parts[0]
  for at, part in parts[1..] { text.add("{slashes[at].text}{part}") }
  text
}

test "how its slashes are written makes no difference to a link, or to the campaign's path" (
  in_link: [Slash; 6],
  in_given: [Slash; 3],
) {
  _ = game()
  link("current", "game")
  (target, expected) = each(
    ("/here/current", "folder "),
    ("/here/current/", "folder "),
    ("/here/current/private/day/answer", "file private/day/answer"),
    ("/here/current/private/day/answer/", "nowhere"),
    ("/here/current/../game/private/art", "no art in private"),
    ("/here/game/private/day", "folder private/day"),
    ("../private/day", "folder private/day"),
    ("/here/currently", "outside /here/currently"),
    ("/here", "outside /here"),
  )
  link("game/public/a", respelled(target, in_link))
  given = respelled(each("/here/current", "/here/current/"), in_given)
  expect Campaign.open(system.any_path(given)).describe("a") == expected
}

test "a folder that can't be searched is a failure, and not a broken link" {
  campaign = game()
  file_details.chmod("game/private", 0o000)
  expect campaign.resolve("", "private/day/answer") fails io.Error { reason: :denied, .. }
}

test "a folder that can be searched but not listed can be passed through" {
  campaign = game()
  file_details.chmod("game/private", 0o100)
  expect campaign.describe("../private/day/answer") == "file private/day/answer"
}

fn Campaign.folders_on(self, path: Str) -> List<Text> {
  @resolve("public", path).via().map(name => name.folder)
}

test "the way to a file has the folder of each link, and of its name, but no other" {
  campaign = game()
  link("game/shared/latest", "../private/day")
  link("game/private/up", "..")
  link("game/public/a", "../private/day/../up/shared/latest/answer")
  expect campaign.folders_on("a") == ["public", "private", "shared", "private/day"]
  expect campaign.resolve("shared", "latest").via().is_empty()
}

test "the way to nowhere has the folder of each link, as far as the 41st" {
  campaign = game()
  link("game/private/file", "day/answer")
  link("game/public/a", "../private/file/a")
  expect campaign.folders_on("a") == ["public", "private"]

  link("game/public/1", "../private/file")
  for count in 2..=41 { link("game/public/{count}", "{count - 1}") }
  expect campaign.folders_on("40").has("private")
  expect not campaign.folders_on("41").has("private")
}
