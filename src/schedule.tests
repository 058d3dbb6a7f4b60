import ./fixtures { january }

test "a line has a date and a folder, whose name may have spaces" {
  expect parse("\u{feff}# Week two\r\n\r\n  2027-01-09 \t private/day 9 \r\n2027-01-10\ta#b") == [
    Reveal { date: january(9), folder: "private/day 9" },
    Reveal { date: january(10), folder: "a#b" },
  ]
}

test "a folder's name needn't be UTF-8" {
  reveals = parse(concat(["2027-01-09 caf", [0xe9]]))
  expect system.raw_name_bytes(reveals[0].folder) == concat(["caf", [0xe9]])
}

test "a mistake is refused, with its line" {
  expect parse("2027-01-09 a\n2027-02-30 b") fails Invalid.bad_date(2)
  expect parse("a 2027-01-09") fails Invalid.bad_date(1)
  expect parse("2027-01-09a") fails Invalid.bad_date(1)
  expect parse("\n\n2027-01-09  ") fails Invalid.no_folder(3)
  expect parse(each("", "# nothing yet\n")) fails Invalid.empty
}

test "a reveal can't hide behind a line break of another kind" {
  first = each("# Week two", "2027-01-07 private/7")
  line_break = each("\r", "\u{b}", "\u{c}", "\u{85}", "\u{2028}", "\u{2029}")
  expect parse(
    "2027-01-01 old\n{first}{line_break}2027-01-09 private/9\n"
  ) fails Invalid.odd_line_break(2)
}

type Day = Int where 1 <= it <= 31

table FolderName | text: Str {
  plain          | "private/9"
  spaced         | "day 9\tlate"
  numbered       | "#9"
  dated          | "2027-01-09"
  accented       | "énigme"
}

type Line = listed(Day, FolderName) | commented_out(Day, FolderName) | blank

test "each line that isn't blank or a comment becomes a reveal" (lines: List<Line>) {
  (indent, gap, ending) = each(("", " ", "\n"), ("\t", " \t ", " \r\n"))
  var expected = List<Reveal>(), written = List<Text>()
  for line in lines {
    written.push(match line {
      :listed(day, name) => "{indent}{january(day)}{gap}{name.text}"
      :commented_out(day, name) => "{indent}#{january(day)}{gap}{name.text}"
      :blank => indent
    })

    if line is :listed(day, name) {
      expected.push(Reveal { date: january(day), folder: name.text })
    }
  }

  text = written.join(ending) + each("", ending)
  if expected.is_empty() {
    expect parse(text) fails Invalid.empty
  } else {
    expect parse(text) == expected
  }
}

test "any bytes are either read or refused" (contents: List<u8>) {
  reveals = parse(concat(["2027-01-09 ", contents])) catch _ { return }
  expect reveals[0].date == january(9)
}

test "a folder is secret until its date, and the latest comes first" {
  reveals = parse("2027-01-08 b\n2027-01-07 a\n9999-12-31 z\n2027-01-08 c\n2026-12-31 old")
  expect still_secret(reveals, january(7)).map(kept => kept.folder) == ["z", "b", "c"]
  expect still_secret(reveals, january(8)).map(kept => kept.folder) == ["z"]
}

test "a folder that's shown early loses each line that's spelled as it is, and no other" {
  reveals =
    parse("2027-01-09 a/9\n2027-01-20 a/9//\n2027-01-08 a\n2027-01-08 a/90\n2027-01-08 /a/9")
  expect still_secret(reveals, january(7), each("a/9", "a/9///")).map(kept => kept.folder)
    == ["a", "a/90", "/a/9"]
}
