// Helpers that the tests of several modules share. Most set up a campaign on a test's disk.
import codec
import file_details
import io
import sha256 { sha256 }
import system
import time { Date }

pub fn january(day: Int) -> Date { Date.of(2027, 1, day) else panic("January has that day") }

// The digest as an approval spells it.
pub fn digest_of(contents: Str) -> Text { codec.hex(sha256(contents)) }

pub fn write(path: Str, contents: Str = "") {
  make_parent(path)
  io.save(system.any_path(path), contents, durable: false)
}

pub fn link(at: Str, target: Str) {
  make_parent(at)
  file_details.make_symlink(system.any_path(target), system.any_path(at))
}

pub fn hard_link(at: Str, file: Str) {
  make_parent(at)
  file_details.make_hard_link(system.any_path(file), system.any_path(at))
}

fn make_parent(path: Str) {
  if path.cut_last('/') is (parent, some(_)) {
    io.make_folders(system.any_path(parent), durable: false)
  }
}
