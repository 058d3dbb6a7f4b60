import system { FakeDisk }
import ./fixtures { link, write }
import ./scan

with Fs, Disk, FileInfo, FileControl = FakeDisk.new()

test "a file that stands in for another while it's read isn't taken for it" {
  write("game/live/art/teaser", "heron")
  write("game/next/art/teaser", "robin")
  link("game/public/art", "../live/art")
  campaign = Campaign.open("game")
  first = scan.scan(campaign, "public", []).tree
  teaser = first.nodes.find_where(node => node.kind is :file(_)) else panic("it was scanned")
  expect read_all(campaign, first.nodes, [teaser])[teaser] == :digest(sha256.sha256("heron"))

  // A release goes live and is rolled back. The public can't list `live`, so no scan sees that.
  io.rename("game/live", "game/old")
  io.rename("game/next", "game/live")
  readings = read_all(campaign, first.nodes, [teaser])
  io.rename("game/live", "game/next")
  io.rename("game/old", "game/live")

  expect first.first_change(scan.scan(campaign, "public", []).tree) is none
  expect readings[teaser] == :failed("it was replaced during the survey")
}
