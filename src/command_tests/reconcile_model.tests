// The whole of reconcile, with and without --to, against a model on drawn lists.
import server/scenarios { run_command, write_file }
import ../forms { Form }
import ../main { with_tool }
import ../merge_model

// Each has a readable form and a packed one. They're in true sequence, and none is a near miss.
const asteroids: List<(Text, Text)> = [
  ("(433)", "00433"),
  ("(100345)", "A0345"),
  ("A898 PA", "I98P00A"),
  ("2007 TZ1", "K07T01Z"),
  ("2007 TA418", "K07Tf8A"),
  ("2040 P-L", "PLS2040"),
]

type Asteroid = Int where 0 <= it < 6
type ListLine = target(Asteroid, Form) | unreadable | comment
type AliasLine = List<(Asteroid, Form)> where it.size <= 3
type AliasLines = List<AliasLine> where it.size <= 4

fn spelled(asteroid: Asteroid, form: Form) -> Text {
  if form == :readable { asteroids[asteroid].0 } else { asteroids[asteroid].1 }
}

fn typed_text(line: ListLine) -> Text {
  match line {
    :target(asteroid, form) => spelled(asteroid, form)
    :unreadable => "2007 TA0"
    :comment => "# 433"
  }
}

// Returns the cells of the table that reconcile should print. A mark is a row with one cell.
fn expected_table(list: [ListLine], known: AliasLines) -> List<List<Text>> {
  alias_lines = known.map(line => line.map(alias => Int(alias.0)))
  firsts = merge_model.first_linked(asteroids.size, alias_lines)
  listed_numbers = [0, 1].filter(at => list.any(line => line is :target(each, _) and each == at))
  targets = merge_model.target_of_each(firsts, listed_numbers)
  has_two_numbers = firsts[1] == 0

  var expected: List<List<Text>> = [["TARGET", "PACKED", "LISTED AS"]]
  for target, (readable_form, packed_form) in asteroids {
    var numbers = Map<Text, List<Text>>()
    for at, line in list {
      if line is :target(asteroid, form) and targets[asteroid] == target {
        numbers.get_or_insert(spelled(asteroid, form), []).push("{at + 1}")
      }
    }

    if numbers.is_empty() { continue }
    var listed = List<Text>()
    for text, all in numbers {
      listed.push("{text} (line{if all.size > 1 { "s" } else { "" }} {all.join(", ")})")
    }

    expected.push([readable_form, packed_form, listed.join(", ")])
    if has_two_numbers and target <= 1 {
      other = asteroids[1 - target].0
      expected.push([
        "! The aliases give this target more than one permanent number: also {other}.",
      ])
    }
  }

  for at, line in list {
    if line != :unreadable { continue }
    expected.push(["?", "?", "2007 TA0 (line {at + 1})"])
    expected.push(["! Unreadable: a cycle count never begins with 0. Did you mean 2007 TA?"])
  }

  expected
}

test "reconcile agrees with a model, from the files to the exit code" (
  list: List<ListLine>,
  known: AliasLines,
) with scenarios {
  expected = expected_table(list, known)
  unreadable = list.count(line => line == :unreadable)
  marks = expected.count(row => row.size == 1)
  merged = expected.size - 1 - marks - unreadable

  with_tool(() => {
    write_file("tonight", list.map(line => typed_text(line)).join("\n"))
    write_file(
      "known",
      known.map(line => line.map(alias => spelled(alias.0, alias.1)).join(" = ")).join("\n"),
    )
    done = run_command("reconcile tonight --aliases known")

    expect done.stdout.lines().map(line => cells_of(line)) == expected
    expect done.stderr.words().filter_map(word => word.to_int()) == [
      merged,
      list.count(line => line is :target(_, _)) - merged,
      marks - unreadable,
      unreadable,
    ]
    expect done.exit_code == if marks > 0 { 1 } else { 0 }

    (form, column) = each(("readable", 0), ("packed", 1))
    queue = run_command("reconcile tonight --aliases known --to {form}")
    expect queue.stdout.lines().map(line => copy line)
      == expected[1..].filter(row => row.size == 3 and row[0] != "?").map(row => row[column])
    expect queue.exit_code == done.exit_code
    expect queue.stderr.lines().map(line => cells_of(line))
      == marked_rows(expected) + [[done.stderr.trim()]]
  })
}

// Returns what a list should come with on standard error, before the summary.
fn marked_rows(expected: [List<Text>]) -> List<List<Text>> {
  var marked = List<List<Text>>()
  for at, row in expected {
    if row.size == 1 { marked.extend(expected[at - 1..at + 1]) }
  }

  if marked.is_empty() { [] } else { [["asteroids: check these rows:"], expected[0]] + marked }
}

fn cells_of(line: Str) -> List<Text> {
  line.split_text("  ").map(cell => copy cell.trim()).filter(cell => cell != "")
}
