// What each command prints.
import time
import ./aliases { Aliases }
import ./entries { Entry }
import ./explanation
import ./forms { Form }
import ./layout
import ./packed
import ./printing { as_lines, is_printable_ascii, lines_read_back, printable }
import ./readable
import ./reconciliation { Row }
import ./slips
import ./sorting

// `messages` are for standard error.
pub data Report { output: Text = "", messages: List<Text> = [], has_problems: Bool = false }

fn Report.warn_unreadable(edit self, entry: Entry) {
  @messages.push(unreadable_message(entry.line_number, entry.text, entry.why_unreadable()))
  @has_problems = true
}

spec fn warns_of_each_unreadable(report: Report, given: [Entry]) -> Bool {
  unreadable = given.count(entry => entry.designation() is none)
  report.messages.size == unreadable and report.has_problems == (unreadable > 0)
}

pub fn unreadable_message(line_number: Int?, text: Str, reason: Str) -> Text {
  place: Text = if line_number is some(number) { "line {number}: " } else { "" }
  suggestion = slips.did_you_mean(slips.repairs(text))
  printable("{place}can't read \"{text}\": {reason}.{suggestion}")
}

// An unreadable entry prints as ?, so that the output still lines up with the entries.
pub fn convert(given: [Entry], to: Form?) -> Report {
  // There's one line for each entry, and it reads back as the asteroid that was typed.
  claim result.output.lines().size == given.size
  claim every at, line in result.output.lines() { forms.parse(line) == given[at].designation() }

  // It's in the form that was asked for, or else in the one that wasn't typed.
  claim every at, line in result.output.lines() { is_converted(line, given[at], to) }

  claim warns_of_each_unreadable(result, given)

  var report = Report {}
  spec var printed: [Text] = []
  for at, entry in given {
    invariant report.output.bytes == as_lines(printed) and printed.size == at
    invariant every done, line in printed {
      is_converted(line, given[done], to)
        and is_printable_ascii(line)
        and forms.parse(line) == given[done].designation()
    }

    invariant warns_of_each_unreadable(report, given[..at])

    line = converted(entry, to)
    report.output.add("{line}\n")
    spec printed = printed + [line]
    if entry.designation() is none { report.warn_unreadable(entry) }
  }

  proof lines_read_back(printed)
  report
}

spec fn is_converted(line: Str, entry: Entry, to: Form?) -> Bool {
  typed = entry.designation() else return line == "?"
  wants_packed = if to is some(form) { form == :packed } else { packed.parse(entry.text) is none }
  if wants_packed {
    packed.parse(line) == typed
  } else {
    readable.parse(line) == typed and packed.parse(line) is none
  }
}

fn converted(entry: Entry, to: Form?) -> Text {
  claim forms.parse(result) == entry.designation() and is_converted(result, entry, to)
  claim is_printable_ascii(result)

  found = entry.designation() else return "?"
  other_form: Form = if packed.parse(entry.text) is none { :packed } else { :readable }
  form = to else other_form
  proof forms.either_form_reads_back(form, found)
  proof packed.unpacking_undoes_packing(found)
  proof readable.reading_undoes_writing(found)
  form.write(found)
}

pub fn explain(given: [Entry]) -> Report {
  claim warns_of_each_unreadable(result, given)

  var report = Report {}
  for at, entry in given {
    invariant warns_of_each_unreadable(report, given[..at])

    if entry.designation() is some(found) {
      if not report.output.is_empty() { report.output.add("\n") }
      report.output.add(explanation.explain(found))
    } else {
      report.warn_unreadable(entry)
    }
  }

  report
}

pub fn sort(given: [Entry]) -> Report {
  // There's one line for each entry, in sequence, whatever its comment holds.
  claim result.output.bytes.line_list()
    == sorting.in_sequence(given).map(entry => printable(entry.with_comment).bytes)
  claim warns_of_each_unreadable(result, given)

  sorted = sorting.in_sequence(given)
  var report = Report {}
  spec var printed: [Text] = []
  for at, entry in sorted {
    invariant report.output.bytes == as_lines(printed) and printed.size == at
    invariant every done, line in printed {
      line == printable(sorted[done].with_comment) and not line.has('\n') and not line.has('\r')
    }

    invariant warns_of_each_unreadable(report, sorted[..at])

    line = printable(entry.with_comment)
    report.output.add("{line}\n")
    spec printed = printed + [line]
    if entry.designation() is none { report.warn_unreadable(entry) }
  }

  proof lines_read_back(printed)
  report
}

// Prints the table, or with `to`, a list for the telescope's queue.
pub fn reconcile(given: [Entry], aliases: Aliases, today: time.Date, to: Form?) -> Report {
  // A mark is never passed off as a clean list, and nor is an unreadable entry.
  claim result.has_problems
    == any row in reconciliation.rows(given, aliases, today) { row.marks.size > 0 }
  claim if any entry in given { entry.designation() is none } { result.has_problems }

  // The list has a line for each asteroid of the table, in the same order, and nothing else.
  claim if to is some(form) {
    result.output.bytes.line_list()
      == reconciliation.rows(given, aliases, today)
        .filter(row => row.target is not none)
        .map(row => layout.queue_line(row, form).bytes)
  }

  rows = reconciliation.rows(given, aliases, today)
  unreadable = given.count(entry => entry.designation() is none)
  marked = rows.count(row => not row.marks.is_empty())
  counts = [
    (rows.size - unreadable).with_noun("target", "targets"),
    (given.size - rows.size).with_noun("duplicate merged", "duplicates merged"),
    "{(marked - unreadable).with_commas()} doubtful",
    "{unreadable.with_commas()} unreadable",
  ]

  // The list has no place for a mark or an unreadable entry, and neither may be lost.
  var messages = List<Text>()
  if to is not none and marked > 0 {
    excerpt = layout.target_table(rows.filter(row => not row.marks.is_empty()))
    messages.push("check these rows:\n{excerpt.trim_suffix("\n")}")
  }

  messages.push(counts.join(", "))
  output = if to is some(form) { layout.queue_list(rows, form) } else { layout.target_table(rows) }
  Report { output, messages, has_problems: marked > 0 }
}
