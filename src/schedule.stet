// The list of private folders and their reveal dates. Each line has a date and then a path:
//
//     # Week two
//     2027-01-09 private/day 9
import system
import time { Date }
import ./lines { blanks, cut_word, is_blank_or_comment }

pub data Reveal { date: Date, folder: Text }

pub type Invalid =
  | bad_date(line_number: Int)
  | no_folder(line_number: Int)
  | odd_line_break(line_number: Int)
  | run_together(folder: Text)
  | empty

pub Invalid is Shown {
  fn text(self) -> LogLine {
    match self {
      :bad_date(line_number) => "line {line_number} doesn't begin with a date such as 2027-01-09"
      :no_folder(line_number) => "line {line_number} has no folder after its date"
      :odd_line_break(line_number) => "line {line_number} has a line break that isn't LF or CR LF"
      :run_together(folder) => "{folder} can't be found, and may be two lines run together"
      :empty => "it lists no private folders"
    }
  }
}

// Whether the line is this date, then blanks, and then all of this folder's name.
spec fn spells(line: [u8], listed: Reveal) -> Bool {
  line.size > 10
    and Date.parse(line[..10]) == listed.date
    and line[10] is ' ' | '\t'
    and line[10..].trim() == listed.folder.bytes
}

// An empty schedule is refused, since it would make any campaign clear.
pub fn parse(contents: [u8]) -> List<Reveal> {
  spec written = system.decode_file_name(contents).lines()

  // No line is lost.
  claim if succeeds {
    every line in written {
      is_blank_or_comment(line.trim()) or any listed in result { spells(line.trim(), listed) }
    }
  }

  // No reveal is made up.
  claim if succeeds {
    not result.is_empty() and every listed in result {
      any line in written { spells(line.trim(), listed) }
    }
  }

  reveals = lines.parse(contents, parse_line) catch lines.OddBreak(odd) {
    fail Invalid.odd_line_break(odd.line_number)
  }

  if reveals.is_empty() { fail Invalid.empty }
  reveals
}

fn parse_line(line: Str, line_number: Int) -> Reveal {
  claim if succeeds { spells(line, result) }

  (first, folder) = cut_word(line)
  date = Date.parse(first) else fail Invalid.bad_date(line_number)
  if folder.is_empty() { fail Invalid.no_folder(line_number) }
  Reveal { date, folder }
}

// Whether the folder's name reads as if a reveal that's later than `on` had been run into it.
pub fn Reveal.may_hide_another(self, on: Date) -> Bool {
  name = @folder.bytes
  for at, byte in name {
    if blanks.has(byte) and Date.parse(name[..at].last_items(10)) is some(date) and on < date {
      return true
    }
  }

  false
}

pub fn without_end_slashes(folder: Str) -> Str {
  // The code and its claims both ask this, so a slip here would go unnoticed by them.
  claim result.size <= folder.size and result.bytes == folder.bytes[..result.size]
  claim every at in result.size..folder.size { folder[at] == '/' }
  claim result.is_empty() or result[result.size - 1] != '/'

  folder.trim_end_chars("/")
}

// Whether the line spells its folder in this way, apart from slashes at the end of either.
pub fn Reveal.is_for(self, folder: Str) -> Bool {
  without_end_slashes(@folder) == without_end_slashes(folder)
}

pub spec fn is_latest_first(reveals: [Reveal]) -> Bool {
  every i in 0..reveals.size {
    every j in i..reveals.size { reveals[j].date <= reveals[i].date }
  }
}

// Returns the reveals that are still to come on a date, the latest first. Only the lines for
// `shown_early` are brought forward, so what another line holds keeps that line's date.
pub fn still_secret(reveals: [Reveal], on: Date, shown_early: Text? = none) -> List<Reveal> {
  claim every listed in reveals {
    result.has(listed)
      == (on < listed.date
        and not (shown_early is some(shown)
          and without_end_slashes(listed.folder) == without_end_slashes(shown)))
  }

  claim every kept in result { reveals.has(kept) }
  claim is_latest_first(result)

  reveals
    .filter(each => on < each.date and not (shown_early is some(shown) and each.is_for(shown)))
    .sorted_by(each => -each.date.day_number())
}
