import sha256 { sha256 }
import ./fixtures { digest_of, january }

test "a line has an optional date, a digest in either case, and a note" {
  logo = digest_of("logo")
  text = "\u{feff}# Art\r\n\r\n{logo}  public/a b.png \r\n 2027-01-08 \t{logo.upper_ascii()}\t#9"
  expect parse(text) == [
    Approval { since: none, digest: sha256("logo"), note: "public/a b.png" },
    Approval { since: january(8), digest: sha256("logo"), note: "#9" },
  ]
}

test "a file may list nothing" { expect parse(each("", "\n", "# nothing yet\n")).is_empty() }

test "any other line is refused, and the first is named" {
  logo = digest_of("logo")
  (line, problem) = each(
    ("{logo[1..]} short", Invalid.no_digest(2)),
    ("{logo[2..]} shorter", Invalid.no_digest(2)),
    ("{logo}00 long", Invalid.no_digest(2)),
    ("{logo[1..]}g odd", Invalid.no_digest(2)),
    ("{logo}logo", Invalid.no_digest(2)),
    ("\\{logo}  a\\\\b", Invalid.no_digest(2)),
    ("2027-02-30 {logo} logo", Invalid.no_digest(2)),
    ("2027-01-08{logo} logo", Invalid.no_digest(2)),
    ("2027-01-08 2027-01-09 {logo} logo", Invalid.no_digest(2)),
    ("2027-01-08", Invalid.no_digest(2)),
    ("{logo} \t", Invalid.no_note(2)),
    ("2027-01-08 {logo}", Invalid.no_note(2)),
    ("{logo} 2027-01-08", Invalid.date_in_note(2)),
    ("2027-01-07 {logo} 2027-01-08\tlogo", Invalid.date_in_note(2)),
    ("{logo} {logo} logo", Invalid.run_together(2)),
    ("{logo} café{logo} \t#", Invalid.run_together(2)),
    ("# Art\r2027-01-08 {logo} logo", Invalid.odd_line_break(2)),
    ("{logo} logo\u{2028}2027-01-08 {logo} logo", Invalid.odd_line_break(2)),
  )
  _ = parse("{logo} logo\n{line}\nlogo\n") catch e {
    expect e == problem
    return
  }

  panic("it was accepted")
}

test "a note may come close to a date or another approval" {
  logo = digest_of("logo")
  note = each("2027-02-30 logo", "2027-01-08, logo", "{logo[1..]} logo", "{logo}g logo", "a {logo}")
  expect parse("{logo} {note} \t\n") == [Approval { since: none, digest: sha256("logo"), note }]
}

test "any bytes are either read or refused" (contents: List<u8>) {
  listed = parse(concat(["{digest_of("logo")} ", contents])) catch _ { return }
  expect listed[0].digest == sha256("logo") and listed[0].since is none
}

type Day = Int where 1 <= it <= 4
type Art = logo | teaser | stylesheet

test "of a digest's lines, the first with the latest date counts" (
  lines: List<(Day?, Art)>,
  on: Day,
) {
  var text = "", expected = List<(Digest, Text)>()
  for at, (day, art) in lines {
    date = if day is some(number) { "{january(number)}" } else { "" }
    text.add("{date} {digest_of(art.name)} line {at}\n")
    rank = day else 0
    is_beaten = lines[..at].any(other => other.1 == art and (other.0 else 0) >= rank)
      or lines[at..].any(other => other.1 == art and (other.0 else 0) > rank)
    if not is_beaten and rank <= on { expected.push((sha256(art.name), "line {at}")) }
  }

  expect in_force(parse(text), january(on)).map((digest, note) => (digest, note)) == expected
}

// What may be left between two approvals, once they've been pasted, joined or converted.
const separators: List<Text> = ["\n", "\r\n", "\r", "", " ", "\t", ", ", "/", `\n`, "\u{0}", "cafe"]

type Layout = no_date | date_first | date_second

test "art is never approved before a date that's written with it, however that's laid out" (
  lines: [(Layout, Day, Art); 3],
  on: Day,
) {
  separator = separators[each(0..separators.size)]
  blank = each(" ", "\t", "  ")
  text = lines
    .map(((layout, day, art)) => match layout {
      :no_date => "{digest_of(art.name)}{blank}{art.name}"
      :date_first => "{january(day)}{blank}{digest_of(art.name)}{blank}{art.name}"
      :date_second => "{digest_of(art.name)}{blank}{january(day)}{blank}{art.name}"
    })
    .join(separator)

  listed = parse(text) catch _ {
    expect not separator.ends_with("\n") or lines.any(line => line.0 is :date_second)
    return
  }

  for art in Art.all {
    its_lines = lines.filter(line => line.2 == art)
    expect in_force(listed, january(on)).has(sha256(art.name))
      == (not its_lines.is_empty() and its_lines.all(line => line.0 is :no_date or line.1 <= on))
  }
}
