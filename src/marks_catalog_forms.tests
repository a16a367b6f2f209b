// The marks on a catalog form's parts: a designation that's in another row, and a doubtful name.
import ./merge_model
import ./test_setup { marks_by_row, marks_for, rows_for }

test "a catalog form is marked as if the part that it stands for were typed alone" {
  (form, alone) = each(
    ("(2092 YR4)", "2092 YR4"),
    ("(2007 AT418)", "2007 AT418"),
    ("20433 Abc (2092 YR4)", "20433"),
  )
  known = "2007 TA418\nZ0433"
  expect marks_for(alone, known).size == 1
  expect marks_for(each(form, "{form}\n{alone}"), known) == marks_for(alone, known)
}

test "the other parts of a catalog form aren't judged, and aren't on the list" {
  expect marks_for("(20433) Abc\n1 (2092 YR4)\n2 (2007 AT418)", "2007 TA418\nZ0433").is_empty()
  expect marks_for("1 (2007 AT418)\n2007 TA418").is_empty()
}

test "a designation is in another row if it equals or is linked to that row's target" {
  others = each("", "1\n2040 P-L\n", "A801 AA\n1999 RQ36\n2004 MN4\n")
  list = "{others}433 (1956 PC)\n"
  known = "A898 PA = 1931 PH = 1956 PC"
  expect marks_for(list + each("1956 PC", "(1956 PC)", "I98P00A", "1931 PH"), known)
    == ["1956 PC is in another row, and no alias links it to (433)."]

  expect marks_for(list + each("", "434 (1957 PC)"), each("", known)).is_empty()
  expect marks_for(list + "A898 PA").is_empty()
  expect marks_for(list + "1956 PC", "{known} = 433").is_empty()
}

test "two rows whose catalog forms have the same or linked designations are both marked" {
  (other, known) = each(("1956 PC", ""), ("A898 PA", "A898 PA = 1931 PH\n1931 PH = 1956 PC"))
  expect marks_by_row("434 ({other})\n433 (1956 PC)", known) == [
    ["1956 PC is in another row, and no alias links it to (433)."],
    ["{other} is in another row, and no alias links it to (434)."],
  ]
}

// Three permanent numbers and three other designations, in true sequence.
const pool: List<Text> = ["(1)", "(2)", "(3)", "1956 PC", "2004 MN4", "2040 P-L"]

type Numbered = Int where 0 <= it < 3
type Unnumbered = Int where 3 <= it < 6
type Any = Int where 0 <= it < 6
type Typed = alone(Any) | both(Numbered, Unnumbered)
type FewTyped = List<Typed> where it.size <= 6
type FewLinks = List<(Any, Any)> where it.size <= 3

test "the rows that are said to share a designation match a model" (
  list: FewTyped,
  links: FewLinks,
) {
  first_linked = merge_model.first_linked(pool.size, links.map(((a, b)) => [a, b]))

  // What each readable entry stands for, and any designation that it has beside its number.
  var placed = List<(Int, Int?)>(), lines = List<Text>()
  for typed in list {
    match typed {
      :alone(at) => {
        lines.push(pool[at])
        placed.push((at, none))
      }
      :both(number, other) => {
        lines.push("{pool[number]} {pool[other]}")
        is_contradicted = first_linked[other] < 3 and first_linked[other] != first_linked[number]
        if not is_contradicted { placed.push((number, other)) }
      }
    }
  }

  numbers = placed.map(each => each.0).filter(at => at < 3)
  row_of = merge_model.target_of_each(first_linked, numbers)
  by_row = placed.map(((meant, beside)) => (row_of[meant], beside))

  var expected = List<Text>()
  for (row, beside) in by_row.sorted_by(each => each.0) {
    own = beside else continue
    is_elsewhere = by_row.any(
      ((other_row, other)) => other_row != row
        and [first_linked[other_row], first_linked[other else other_row]].has(first_linked[own])
    )
    mark = "{pool[own]} is in another row, and no alias links it to {pool[row]}."
    if is_elsewhere { _ = expected.push_unique(mark) }
  }

  known = links.map(((a, b)) => "{pool[a]} = {pool[b]}").join("\n")
  expect marks_for(lines.join("\n"), known).filter(mark => mark.contains("another row")) == expected
}

// Only the first two match each other.
const names_in_use: [Str; 5] = ["Eros", "EROS", "Eros tonight", "Šteins", "šteins"]

type Name = Int where 0 <= it < 5
data Named { number: Numbered, name: Name?, has_designation: Bool }
type FewNamed = List<Named> where it.size <= 8

fn Named.typed(self) -> Text {
  var text = copy pool[@number]
  if @name is some(at) { text.add(" {names_in_use[at]}") }
  if @has_designation { text.add(" (1956 PC)") }
  text
}

fn Named.is_called(self, name: Str) -> Bool {
  @name is some(at) and names_in_use[at].equals_no_case_ascii(name)
}

// Returns each asteroid's entries, and the marks that follow those on its numbers and designations.
fn name_marks_by_row(
  list: [Named],
  known: [Named],
  links: FewLinks,
) -> List<(List<Named>, List<Text>)> {
  lines = known.map(form => form.typed()) + links.map(((a, b)) => "{pool[a]} = {pool[b]}")
  found = rows_for(list.map(form => form.typed()).join("\n"), lines.join("\n"))
  found.filter(row => row.is_asteroid()).map(row => {
    own = row.entries.filter_map(entry => entry.line_number).map(number => list[number - 1])
    (own, copy row.marks[row.marks.count(mark => not mark.contains(" name"))..])
  })
}

test "where the aliases give a name, just the names that they don't confirm are marked" (
  list: FewNamed,
  first: (Numbered, Name),
  second: Named,
  links: FewLinks,
) {
  known = [Named { number: first.0, name: first.1, has_designation: false }, second]
  for (own, found) in name_marks_by_row(list, known, links) {
    var expected = List<Text>()
    for at, form in own {
      name = names_in_use[form.name else continue]
      is_settled =
        (known[..] + own[..at]).any(other => other.number == form.number and other.is_called(name))
      if not is_settled {
        expected.push("No alias gives the name {name} to {pool[form.number]}.")
      }
    }

    expect found == expected
  }
}

test "where the aliases give no name, just the names that disagree are marked" (
  list: FewNamed,
  links: FewLinks,
) {
  all = name_marks_by_row(list, [], links)
  for (own, found) in all {
    var expected = List<Text>(), name_count = 0
    for at, form in own {
      name = names_in_use[form.name else continue]
      if own[..at].any(earlier => earlier.is_called(name)) { continue }
      name_count += 1
      if all.count(row => row.0.any(other => other.is_called(name))) > 1 {
        expected.push("{name} is also the name in another row.")
      }
    }

    if name_count > 1 {
      expected.push("This target is listed under more than one name.")
    }

    expect found == expected
  }
}
