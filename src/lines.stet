// What the schedule and the approvals have in common: lines of words, with blank lines and comments
// among them.
import system

pub type OddBreak { pub readonly line_number: Int }

pub const blanks = ascii_set(" \t")

pub spec fn is_blank_or_comment(line: Str) -> Bool { line.is_empty() or line[0] == '#' }

// Gives `parse_line` each line that isn't blank or a comment, trimmed and with its number. The
// first line that's wrong in any way is the one that fails.
pub fn parse<T: Owned, E>(contents: [u8], parse_line: fn(Str, Int) -> T fails E) -> List<T> {
  // Decoding it as a file name lets a line name a file or a folder that isn't UTF-8.
  text = system.decode_file_name(contents)
  var parsed = List<T>()
  for index, untrimmed in text.lines() {
    line = untrimmed.trim()
    if has_odd_break(line) { fail OddBreak { line_number: index + 1 } }
    if line.is_empty() or line.starts_with("#") { continue }
    parsed.push(parse_line(line, index + 1))
  }

  parsed
}

// An editor may show what follows one of these as a line of its own. Read as part of a comment, a
// note or a folder's name, that line would be lost.
fn has_odd_break(line: Str) -> Bool {
  line.chars.any(char => char is '\r' | '\u{b}' | '\u{c}' | '\u{85}' | '\u{2028}' | '\u{2029}')
}

// Returns the first word, and the rest without the blanks around it.
pub fn cut_word(text: Str) -> (Str, Str) {
  end = text.find_in(blanks) else text.size
  (text[..end], text[end..].trim())
}
