import ./merge_model
import ./test_setup { read_lists }

// Each row has the two spellings of one designation, and the rows are in true sequence.
const spellings: List<(Text, Text)> = [
  ("100345", "A0345"),
  ("(360345)", "a0345"),
  ("2007 TZ", "K07T00Z"),
  ("2007 TA158", "K07TF8A"),
  ("2007 TA418", "K07Tf8A"),
  ("2007 TA620", "_7T0000"),
  ("2040 P-L", "PLS2040"),
]

type Row = Int where 0 <= it < 7
data Typed { row: Row, is_packed: Bool }

fn Typed.spelling(self) -> Text {
  if @is_packed { spellings[@row].1 } else { spellings[@row].0 }
}

test "merging matches a simple model" (list: List<Typed>, links: List<(Typed, Typed)>) {
  known = links.map(((a, b)) => "{a.spelling()} = {b.spelling()}").join("\n")
  (given, aliases) = read_lists(list.map(typed => typed.spelling()).join("\n"), known)
  firsts = merge_model.first_linked(spellings.size, links.map(((a, b)) => [a.row, b.row]))
  listed_numbers = list.map(typed => Int(typed.row)).filter(row => row < 2)
  targets = merge_model.target_of_each(firsts, listed_numbers)

  var expected = List<(Designation?, List<Int>)>()
  for row, (spelling, _) in spellings {
    var lines = List<Int>()
    for at, typed in list {
      if targets[typed.row] == row { lines.push(at + 1) }
    }

    if not lines.is_empty() {
      expected.push((entries.from_list(spelling, aliases)[0].designation(), lines))
    }
  }

  merged = merge(given, aliases)
  expect expected == merged.map(
    target => (some(target.designation), target.entries.filter_map(e => e.line_number))
  )
}
