// Lays out reconciled rows, as a table or as a list for the telescope's queue.
import unicode
import ./entries { Entry }
import ./forms { Form }
import ./packed
import ./printing { as_lines, is_printable_ascii, lines_read_back, printable }
import ./readable
import ./reconciliation { Row }

// Returns the row's TARGET, or its PACKED.
pub fn target_text(row: Row, form: Form) -> Text {
  claim if form == :readable { readable.parse(result) == row.target }
  claim if form == :packed { packed.parse(result) == row.target }
  claim if row.target is none { result == "?" }
  claim is_printable_ascii(result)

  target = row.target else return "?"
  proof readable.reading_undoes_writing(target)
  proof packed.unpacking_undoes_packing(target)
  form.write(target)
}

pub fn target_table(rows: [Row]) -> Text {
  var cells: List<List<Text>> = [["TARGET", "PACKED", "LISTED AS"]]
  for row in rows { cells.push(table_cells(row)) }

  aligned = unicode.format_table(cells, [])
  lines = aligned.lines()

  var output = "{lines[0]}\n"
  for at, row in rows {
    output.add("{lines[at + 1]}\n")
    for mark in row.marks { output.add("  ! {mark}\n") }
  }

  output
}

fn table_cells(row: Row) -> List<Text> {
  claim result.size == 3
    and readable.parse(result[0]) == row.target
    and packed.parse(result[1]) == row.target

  [target_text(row, :readable), target_text(row, :packed), listed_as(row.entries)]
}

// Lists each spelling once, as in "433 (lines 1, 4), 00433 (line 2)".
fn listed_as(listed: [Entry]) -> Text {
  listed
    .group_by(entry => entry.text)
    .map((text, same) => {
      numbers = same.filter_map(entry => entry.line_number).map(number => "{number}")
      "{text} ({if numbers.size == 1 { "line" } else { "lines" }} {numbers.join(", ")})"
    })
    .join(", ")
}

pub fn queue_list(rows: [Row], form: Form) -> Text {
  claim result.bytes.line_list()
    == rows.filter(row => row.is_asteroid()).map(row => queue_line(row, form).bytes)

  var output = ""
  spec var printed: [Text] = []
  for at, row in rows {
    invariant output.bytes == as_lines(printed)
    invariant printed
      == rows[..at].filter(each => each.is_asteroid()).map(each => queue_line(each, form))

    if not row.is_asteroid() { continue }
    line = queue_line(row, form)
    output.add("{line}\n")
    spec printed = printed + [line]
  }

  proof lines_read_back(printed)
  output
}

pub fn queue_line(row: Row, form: Form) -> Text {
  claim not result.has('\n') and not result.has('\r')

  // The line begins with the row's PACKED or TARGET, and the rest is that row's own comments.
  spec written = target_text(row, form)
  claim if row.comments().size == 0 {
    result == written
  } else {
    result.bytes == written.bytes + " # ".bytes + printable(row.comments().join("; ")).bytes
  }

  comments = row.comments()
  if comments.is_empty() { return target_text(row, form) }
  "{target_text(row, form)} # {printable(comments.join("; "))}"
}
