// What each command prints.
import printf
import time
import ./aliases { Aliases }
import ./diagnosis
import ./entries { Entry }
import ./explanation
import ./forms { Form }
import ./packed
import ./reconciliation
import ./slips

// `messages` are for standard error.
pub data Report { output: Text = "", messages: List<Text> = [], has_problems: Bool = false }

fn Report.warn_unreadable(edit self, entry: Entry) {
  @messages.push(unreadable_message(entry))
  @has_problems = true
}

pub fn unreadable_message(entry: Entry) -> Text {
  place: Text = if entry.line_number is some(number) { "line {number}: " } else { "" }
  reason = diagnosis.why_unreadable(entry.text)
  suggestion = slips.did_you_mean(slips.repairs(entry.text))
  printable("{place}can't read \"{entry.text}\": {reason}.{suggestion}")
}

// An unreadable entry prints as ?, so that the output still lines up with the entries.
pub fn convert(given: [Entry], to: Form?) -> Report {
  var report = Report {}
  for entry in given {
    if entry.designation is some(found) {
      other_form: Form = if packed.parse(entry.text) is none { :packed } else { :readable }
      report.output.add("{(to else other_form).write(found)}\n")
    } else {
      report.output.add("?\n")
      report.warn_unreadable(entry)
    }
  }

  report
}

pub fn explain(given: [Entry]) -> Report {
  var report = Report {}
  for entry in given {
    if entry.designation is some(found) {
      if not report.output.is_empty() { report.output.add("\n") }
      report.output.add(explanation.explain(found))
    } else {
      report.warn_unreadable(entry)
    }
  }

  report
}

pub fn sort(given: [Entry]) -> Report {
  var report = Report {}
  for entry in entries.in_sequence(given) {
    report.output.add("{printable(entry.with_comment)}\n")
    if entry.designation is none { report.warn_unreadable(entry) }
  }

  report
}

pub fn reconcile(given: [Entry], aliases: Aliases, today: time.Date) -> Report {
  rows = reconciliation.rows(given, aliases, today)
  unreadable = given.count(entry => entry.designation is none)
  marked = rows.count(row => not row.marks.is_empty())
  counts = [
    (rows.size - unreadable).with_noun("target", "targets"),
    (given.size - rows.size).with_noun("duplicate merged", "duplicates merged"),
    "{(marked - unreadable).with_commas()} doubtful",
    "{unreadable.with_commas()} unreadable",
  ]
  Report {
    output: reconciliation.format(rows),
    messages: [counts.join(", ")],
    has_problems: marked > 0,
  }
}

// Replaces the control characters that a terminal would act on, apart from tabs.
fn printable(text: Str) -> Text {
  text.split('\t').map(part => printf.replace_control_chars(part)).join("\t")
}
