// Words the findings for a person.
import system
import time { Date }
import ./detours
import ./risks { Reason }
import ./routes { Step }
import ./schedule
import ./spelling { any_path_to, public_path_by, public_path_of, public_path_to, secret_path_to }
import ./survey { Findings, Leak, Spared, Survey }

pub data Report { survey: read Survey, on: Date, shown_early: Text? }

pub fn Report.text(self, findings: Findings) -> Text {
  claim if @shown_early is some(folder) { result.starts_with(heading(folder)) }

  body = @body(findings)
  if @shown_early is some(folder) { heading(folder) + body } else { body }
}

pub fn heading(shown_early: Str) -> Text {
  claim result.starts_with("Showing ") and result.ends_with(" early\n\n")

  "Showing {folder_name(shown_early)} early\n\n"
}

pub fn folder_name(folder: Str) -> Text { escape(schedule.without_end_slashes(folder)) }

fn Report.body(self, findings: Findings) -> Text {
  var paragraphs = findings.leaks.map(leak => @leak(leak))
  exposures = findings.leaks.flat_map(leak => leak.exposures)
  other_routes = detours.find(@survey.public_routes, exposures).map(step => @detour(step))
  risks = findings.risks.map(risk => line(escape(risk.path), explain(risk.reason))).sorted()
  gaps = @places_not_read(findings).map((path, why) => line(path, why))
  if not other_routes.is_empty() { paragraphs.push("Other routes:\n" + other_routes.join("")) }
  if not risks.is_empty() { paragraphs.push("At risk:\n" + risks.join("")) }
  if not gaps.is_empty() { paragraphs.push("Not read:\n" + gaps.join("")) }
  if not findings.spared.is_empty() {
    paragraphs.push("Approved:\n" + findings.spared.map(spared => approval(spared)).join(""))
  }

  paragraphs.push("{@summary(findings, risks.size, gaps.size)}{approved_total(findings.spared)}\n")
  paragraphs.join("\n")
}

fn Report.leak(self, leak: Leak) -> Text {
  var text = ""
  for secret in leak.secrets {
    path = escape(secret_path_to(@survey, secret))
    text.add("{path} is secret until {@survey.secret_until(secret)}\n")
  }

  for file in leak.exposures {
    how = if @survey.is_secret(file) { "same file" } else { "copy" }
    steps = @survey.public_routes.route_to(file)
    text.add("  {how}: {escape(public_path_by(@survey, steps))}{@first_link_note(steps)}\n")
  }

  text
}

fn Report.detour(self, step: Step) -> Text {
  shortest = public_path_to(@survey, @survey.public_routes.entry_at(step).node)
  "  {escape(public_path_of(@survey, step))} also leads to {escape(shortest)}\n"
}

fn explain(reason: Reason) -> Text {
  match reason {
    :no_date => "it has no reveal date"
    :to_public_name => "it leads to a name that would be public"
    :into_secret_folder(until) => "it leads into a folder that's secret until {until}"
    :to_secret_file(until) => "it leads to a file that's secret until {until}"
  }
}

// The first reason for each escaped path.
fn Report.places_not_read(self, findings: Findings) -> Map<Text, Text> {
  all_reasons = findings.gaps.map(gap => (escape(any_path_to(@survey, gap.node)), gap.why))
    + findings.unaudited.map(unread => (escape(unread.place.shown), unread.why))
  var places = Map<Text, Text>()
  for (path, why) in all_reasons {
    if not places.has(path) { places[path] = why }
  }

  places
}

fn line(escaped_path: Str, why: Str) -> Text { "  {escaped_path}: {escape(why)}\n" }

fn approval(spared: Spared) -> Text {
  public_files = spared.files.exposures.size.with_noun("public file")
  secret_files = spared.files.secrets.size.with_noun("secret file")
  line(escape(spared.note), "{public_files}, {secret_files}")
}

fn approved_total(spared: [Spared]) -> Text {
  if spared.is_empty() { return "" }
  " ({spared.sum(each => each.files.exposures.size).with_noun("public file")} approved)"
}

// Names the first symbolic link on a public route, which is likely the thing to remove.
fn Report.first_link_note(self, steps: [Step]) -> Text {
  found = @survey.public_routes
  at = steps.find_where(step => found.entry_at(step).is_link) else return ""
  if at == steps.size - 1 { return " (a link)" }
  " (through the link {escape(public_path_by(@survey, steps[..=at]))})"
}

fn Report.summary(self, findings: Findings, at_risk: Size, unread: Size) -> Text {
  exposures = findings.leaks.sum(leak => leak.exposures.size)
  var counts = List<Text>()
  if exposures > 0 { counts.push(exposures.with_noun("early exposure")) }
  if at_risk > 0 { counts.push("{at_risk.with_noun("place")} at risk") }
  if unread > 0 { counts.push("{unread.with_noun("place")} not read") }
  counted = counts.join(", and ")
  match findings.verdict() {
    :clear => "CLEAR on {@on}: nothing secret can be reached"
    :incomplete => "INCOMPLETE on {@on}: no exposure found, but {counted}"
    :exposed => "EXPOSED on {@on}: {counted}"
  }
}

// Keeps a file's name from forging a line of the report, and loses none of its bytes.
fn escape(text: Str) -> Text {
  var escaped = ""
  for char in text.chars {
    if char == '\\' {
      escaped.add("\\\\")
    } else if char.is_unsafe_to_print() {
      for byte in system.raw_name_bytes("{char}") { escaped.add("\\x{byte.hex(2)}") }
    } else {
      escaped.push_char(char)
    }
  }

  escaped
}

expect escape("café 1\n\\") == `café 1\x0a\\`
expect escape(system.decode_file_name([0x1b, 0xe9])) == `\x1b\xe9`
