// Lays out reconciled rows, as a table or as a list for the telescope's queue.
import unicode
import ./entries { Entry }
import ./forms { Form }
import ./printing { as_lines, is_printable_ascii, lines_read_back, printable }
import ./reconciliation { Row }

pub fn target_table(rows: [Row]) -> Text {
  var cells: List<List<Text>> = [["TARGET", "PACKED", "LISTED AS"]]
  for row in rows {
    cells.push([row.readable, row.packed, listed_as(row.entries)])
  }

  aligned = unicode.format_table(cells, [])
  lines = aligned.lines()

  var output = "{lines[0]}\n"
  for at, row in rows {
    output.add("{lines[at + 1]}\n")
    for mark in row.marks { output.add("  ! {mark}\n") }
  }

  output
}

// Lists each spelling once, as in "433 (lines 1, 4), 00433 (line 2)".
fn listed_as(listed: [Entry]) -> Text {
  listed
    .group_by(entry => entry.text)
    .map((text, same) => {
      numbers = same.filter_map(entry => entry.line_number).map(number => "{number}")
      "{text} ({if numbers.size == 1 { "line" } else { "lines" }} {numbers.join(", ")})"
    })
    .join(", ")
}

pub fn queue_list(rows: [Row], form: Form) -> Text {
  proved require every row in rows { is_printable_ascii(row.written(form)) }
  claim result.bytes.line_list()
    == rows.filter(row => row.is_asteroid()).map(row => queue_line(row, form).bytes)

  var output = ""
  spec var printed: [Text] = []
  for at, row in rows {
    invariant output.bytes == as_lines(printed)
    invariant printed
      == rows[..at].filter(each => each.is_asteroid()).map(each => queue_line(each, form))

    if not row.is_asteroid() { continue }
    line = queue_line(row, form)
    output.add("{line}\n")
    spec printed = printed + [line]
  }

  proof lines_read_back(printed)
  output
}

pub fn queue_line(row: Row, form: Form) -> Text {
  claim if is_printable_ascii(row.written(form)) { not result.has('\n') and not result.has('\r') }

  // The line begins with the row's PACKED or TARGET, and the rest is that row's own comments.
  spec written = if form == :packed { row.packed } else { row.readable }
  claim if row.comments().size == 0 {
    result == written
  } else {
    result.bytes == written.bytes + " # ".bytes + printable(row.comments().join("; ")).bytes
  }

  comments = row.comments()
  if comments.is_empty() { return row.written(form) }
  "{row.written(form)} # {printable(comments.join("; "))}"
}
