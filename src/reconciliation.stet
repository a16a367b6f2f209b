// Lays out a night's targets as a table.
import time
import unicode
import ./aliases { Aliases }
import ./entries { Entry }
import ./marks { Evidence }
import ./packed
import ./readable
import ./targets

// `marks` say what looks wrong with the row.
pub data Row { readable: Text, packed: Text, entries: List<Entry>, marks: List<Text> }

pub fn rows(given: [Entry], aliases: Aliases, today: time.Date) -> List<Row> {
  claim every entry in given {
    any row in result { row.entries.has(entry) }
  }

  evidence = Evidence(given, aliases, today)
  merged = targets.merge(given, aliases)
  target_rows = merged.map(target => Row {
    readable: readable.write(target.name),
    packed: packed.write(target.name),
    entries: target.entries,
    marks: evidence.target_marks(target),
  })

  unreadable_rows = given.filter(entry => entry.designation is none).map(entry => Row {
    readable: "?",
    packed: "?",
    entries: [entry],
    marks: [evidence.unreadable_mark(entry)],
  })

  target_rows + unreadable_rows
}

pub fn format(table_rows: [Row]) -> Text {
  var cells: List<List<Text>> = [["TARGET", "PACKED", "LISTED AS"]]
  for row in table_rows {
    cells.push([row.readable, row.packed, listed_as(row.entries)])
  }

  aligned = unicode.format_table(cells, [])
  lines = aligned.lines()

  var output = "{lines[0]}\n"
  for at, row in table_rows {
    output.add("{lines[at + 1]}\n")
    for mark in row.marks { output.add("  ! {mark}\n") }
  }

  output
}

// Lists each spelling once, as in "433 (lines 1, 4), 00433 (line 2)".
fn listed_as(listed: [Entry]) -> Text {
  listed
    .group_by(entry => entry.text)
    .map((text, same) => {
      numbers = same.filter_map(entry => entry.line_number).map(number => "{number}")
      "{text} ({if numbers.size == 1 { "line" } else { "lines" }} {numbers.join(", ")})"
    })
    .join(", ")
}
