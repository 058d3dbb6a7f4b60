// Helpers that set up a campaign on a test's disk.
import file_details
import io
import system

pub fn write(path: Str, contents: Str = "") {
  make_parent(path)
  io.save(system.any_path(path), contents, durable: false)
}

pub fn link(at: Str, target: Str) {
  make_parent(at)
  file_details.make_symlink(system.any_path(target), system.any_path(at))
}

pub fn hard_link(at: Str, file: Str) {
  make_parent(at)
  file_details.make_hard_link(system.any_path(file), system.any_path(at))
}

fn make_parent(path: Str) {
  if path.cut_last('/') is (parent, some(_)) {
    io.make_folders(system.any_path(parent), durable: false)
  }
}
