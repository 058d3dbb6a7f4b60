import file_details
import io
import system { FakeDisk }
import tasks
import ./fixtures { hard_link, link, write }

with Fs, Disk, FileInfo, FileControl = FakeDisk.new()

// Returns a line for each node. A folder's line gives the node that each of its names leads to.
fn scanned(private_paths: [Text] = []) -> List<Text> {
  scan(Campaign.open("game"), "public", private_paths).tree.nodes.map(node => match node.kind {
    :folder => "{node.path}/ " + node.entries.map(entry => "{entry.name}={entry.node}").join(" ")
    :file(size) => "{node.path} {size}"
    :unread(why) => "{node.path}: {why}"
    :missing(first) => "{node.path}: {first.name} in {first.folder}"
    :nowhere(_) => "{node.path}: nowhere"
  })
}

test "a file or a folder is one node, whatever leads to it" {
  write("game/private/answer", "42")
  write("game/unrelated/notes")
  hard_link("game/public/hard", "game/private/answer")
  link("game/public/soft", "../private/answer")
  link("game/public/all", "../private")
  link("game/private/back", "../public")
  link("game/public/broken", "missing")
  link("game/public/loop", "loop")
  expect scanned(["private"]) == [
    "public/ all=1 broken=2 hard=3 loop=4 soft=3",
    "private/ answer=3 back=0",
    "public/broken: missing in public",
    "public/hard 2",
    "public/loop: nowhere",
  ]
}

test "a link can lead to the campaign folder itself" {
  link("game/public/up", "..")
  write("game/notes", "abc")
  expect scanned() == ["public/ up=1", "/ notes=2 public=0", "notes 3"]
}

test "whatever can't be examined is kept, with the reason" {
  write("game/public/locked/art")
  write("game/public/names-only/art")
  file_details.chmod("game/public/locked", 0o000)
  file_details.chmod("game/public/names-only", 0o400)
  file_details.make_pipe("game/public/pipe", 0o600)
  link("game/public/out", "/srv/art")
  link("game/public/through", "locked/art")
  expect scanned(["typo"]) == [
    "public/ locked=2 names-only=3 out=4 pipe=5 through=6",
    "typo: it doesn't exist",
    "public/locked: access is denied",
    "public/names-only: access is denied",
    "public/out: it leads outside the campaign folder, to /srv/art",
    "public/pipe: it's a pipe, a socket or a device",
    "public/through: access is denied",
  ]
}

test "a second scan notices what has changed" {
  write("game/public/a/note", "one")
  write("game/shared/1/art")
  write("game/shared/2/art")
  link("game/shared/latest", "1")
  link("game/public/b", "../shared/latest")
  campaign = Campaign.open("game")
  first = scan(campaign, "public", []).tree
  expect first.first_change(scan(campaign, "public", []).tree) is none

  _ = tasks.sleep(1s)
  expected = match each(0..3) {
    0 => {
      write("game/public/a/new")
      "public/a"
    }
    1 => {
      io.open_to_write("game/public/a/note").write_at(0, "two")
      "public/a/note"
    }
    else => {
      io.remove("game/shared/latest")
      link("game/shared/latest", "2")
      "shared/1"
    }
  }

  expect first.first_change(scan(campaign, "public", []).tree).map(id => first.nodes[id].path)
    == expected
}

test "a public path that leads nowhere in both scans doesn't hide another change" {
  write("game/private/9/answer")
  link("game/public", "private/9/site")
  campaign = Campaign.open("game")
  first = scan(campaign, "public", ["private/9"]).tree
  io.rename("game/private/9", "game/private/10")
  later = scan(campaign, "public", ["private/9"]).tree
  expect first.first_change(later).map(id => first.nodes[id].path) == "private/9"
}
