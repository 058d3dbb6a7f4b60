// The contents that are harmless to share. Each line has an optional date, a SHA-256 digest and a
// note, so `sha256sum` writes one.
import codec
import system
import time { Date }
import ./contents { Digest }
import ./lines { blanks, cut_word, is_blank_or_comment }

pub data Approval { since: Date?, digest: Digest, note: Text }

// The note of each digest that's approved, in the order of their lines.
pub type Approvals = Map<Digest, Text>

pub type Invalid =
  | no_digest(line_number: Int)
  | no_note(line_number: Int)
  | date_in_note(line_number: Int)
  | run_together(line_number: Int)
  | odd_line_break(line_number: Int)

pub Invalid is Shown {
  fn text(self) -> LogLine {
    match self {
      :no_digest(line_number) =>
        "line {line_number} doesn't begin with 64 hex digits, or with a date and then those"
      :no_note(line_number) => "line {line_number} has no note after its digest"
      :date_in_note(line_number) =>
        "line {line_number} has a date after its digest, and not before it"
      :run_together(line_number) =>
        "line {line_number} has another digest in its note, and may be two lines run together"
      :odd_line_break(line_number) => "line {line_number} has a line break that isn't LF or CR LF"
    }
  }
}

// Whether the line begins with this date, if there is one, and then with this digest.
spec fn spells(line: [u8], listed: Approval) -> Bool {
  if listed.since is none { return begins_with(line, listed.digest) }
  line.size > 10
    and Date.parse(line[..10]) == listed.since
    and begins_with(line[10..].trim(), listed.digest)
}

spec fn begins_with(text: [u8], digest: Digest) -> Bool {
  text.size > 64
    and text[64] is ' ' | '\t'
    and codec.from_hex(text[..64]) is some(bytes)
    and bytes[..] == digest[..]
}

pub fn parse(contents: [u8]) -> List<Approval> {
  spec written = system.decode_file_name(contents).lines()

  // No line is lost, since it may put off the date of another.
  claim if succeeds {
    every line in written {
      is_blank_or_comment(line.trim()) or any listed in result { spells(line.trim(), listed) }
    }
  }

  // No approval is made up.
  claim if succeeds {
    every listed in result {
      any line in written { spells(line.trim(), listed) }
    }
  }

  lines.parse(contents, parse_line) catch lines.OddBreak(odd) {
    fail Invalid.odd_line_break(odd.line_number)
  }
}

fn parse_line(line: Str, line_number: Int) -> Approval {
  claim if succeeds { spells(line, result) }

  (first, after_first) = cut_word(line)
  since = Date.parse(first)
  (hex, note) = cut_word(if since is none { line } else { after_first })
  digest = parse_digest(hex) else fail Invalid.no_digest(line_number)
  if note.is_empty() { fail Invalid.no_note(line_number) }
  if Date.parse(cut_word(note).0) is not none { fail Invalid.date_in_note(line_number) }
  if may_hide_another(note) { fail Invalid.run_together(line_number) }
  Approval { since, digest, note }
}

// Whether a note reads as if another approval had been run into it. The note is trimmed, so there's
// more text after any blank.
fn may_hide_another(note: [u8]) -> Bool {
  for at, byte in note {
    if blanks.has(byte) and parse_digest(note[..at].last_items(64)) is not none { return true }
  }

  false
}

fn parse_digest(hex: [u8]) -> Digest? {
  bytes = try codec.from_hex(hex)
  var digest: Digest = [0; 32]
  if bytes.size != digest.size { return none }
  for at, byte in bytes { digest[at] = byte }
  digest
}

// A line with no date is the earliest.
fn Approval.is_later_than(self, other: Approval) -> Bool {
  @since is some(date) and (other.since is not some(other_date) or other_date < date)
}

fn Approval.has_begun(self, on: Date) -> Bool { @since is not some(date) or date <= on }

// Returns the position of the line that counts for each digest, which is the first of the latest.
fn lines_that_count(listed: [Approval]) -> Map<Digest, Size> {
  claim every digest, at in result { at < listed.size and listed[at].digest == digest }
  claim every line in listed {
    result.get(line.digest) is some(at) and at < listed.size and not line.is_later_than(listed[at])
  }

  var counted = Map<Digest, Size>()
  for at, line in listed {
    if counted.get(line.digest) is some(best) and not line.is_later_than(listed[best]) { continue }
    counted[line.digest] = at
  }

  counted
}

pub fn in_force(listed: [Approval], on: Date) -> Approvals {
  // A digest is approved if it's listed, but not before any date that it's listed with.
  claim every digest: Digest {
    result.has(digest)
      == ((any line in listed { line.digest == digest }) and every line in listed {
        if line.digest == digest and line.since is some(date) { date <= on }
      })
  }

  counted = lines_that_count(listed)
  var approvals = Map<Digest, Text>()
  for at, line in listed {
    invariant every digest: Digest {
      approvals.has(digest)
        == (counted.get(digest) is some(best) and best < at and listed[best].has_begun(on))
    }

    if counted[line.digest] == at and line.has_begun(on) { approvals[line.digest] = line.note }
  }

  approvals
}
