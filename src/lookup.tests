import ./alias_list
import ./diagnosis
import ./merge_model
import ./readable

// Returns the asteroid in its readable form, or else the reason.
fn answer(text: Str, aliases: Aliases) -> Text {
  match meaning(text, aliases) {
    :asteroid(found) => readable.write(found)
    :unreadable(fault) => diagnosis.reason(text, fault)
  }
}

test "the first fault that applies is given" {
  aliases = alias_list.parse("433 Eros (1956 PC)\n(85) Io")
  expect answer("85 Eros (1956 PC)", aliases) == "the aliases give that name to (433)"
  expect answer("85 Erso (1956 PC)", aliases) == "the aliases call (85) Io"
  expect answer("85 Io (1956 PC)", aliases) == "the aliases link 1956 PC to (433)"
  expect answer("85 Io (A865 SA)", aliases) == "(85)"
}

test "linked numbers share their designations, but not their names" {
  aliases = alias_list.parse("(1656) Icarus = (1566) Icarus = 1665 = 1949 MA")
  expect answer("Icarus", aliases) == "the aliases give that name to more than one number"
  expect answer("1665 Icarus", aliases) == "the aliases give that name to (1566)"
  expect answer("1656 Icarus (1949 MA)", aliases) == "(1656)"
}

test "what's neither a name nor a form keeps its reason, whatever the aliases say" {
  text = each("IO", "85 Io", "2019 Ok", "00433 Eros", "433  Eros", "2867 Šteins", "")
  aliases = alias_list.parse("(85) Io\n(433) Eros\n(2019) Ok\n(2867) Šteins")
  expect answer(text, aliases) == diagnosis.why_unreadable(text)
}

// The model has few enough of each part that they often clash.
type Small = Int where 0 <= it < 4
data Drawn { number: Small, name: Small?, unnumbered: Small? }
type DrawnLine = List<Drawn> where it.size <= 2
type DrawnLines = List<DrawnLine> where it.size <= 5

const numbers_in_use: [Str; 4] = ["(9)", "(10)", "(433)", "(99942)"]
const names_in_use: [Str; 4] = ["Eros", "EROS", "Šteins", "šteins"]
const unnumbered_in_use: [Str; 4] = ["2040 P-L", "2004 MN4", "A898 PA", "1956 PC"]

fn Drawn.typed(self) -> Text {
  var text: Text = numbers_in_use[@number]
  if @name is some(at) { text.add(" {names_in_use[at]}") }
  if @unnumbered is some(at) { text.add(" ({unnumbered_in_use[at]})") }
  text
}

fn numbers_called(name: Str, known: DrawnLines) -> List<Small> {
  all = known.flat_map(line => line)
  called = all.filter(form => form.name is some(at) and names_in_use[at].equals_no_case_ascii(name))
  Set.of(called.map(form => form.number)).keys().sorted()
}

fn numbers_linked_to(unnumbered: Small, known: DrawnLines) -> List<Int> {
  // The model has the four numbers, and then the four other designations.
  alias_lines = known.map(line => {
    numbers = line.map(form => Int(form.number))
    numbers + line.filter_map(form => form.unnumbered).map(at => 4 + at)
  })

  firsts = merge_model.first_linked(8, alias_lines)
  [0, 1, 2, 3].filter(number => firsts[number] == firsts[4 + unnumbered])
}

fn expected_answer(target: Drawn, known: DrawnLines) -> Text {
  own = numbers_in_use[target.number]
  if target.name is some(at) {
    called = numbers_called(names_in_use[at], known)
    if called.size > 0 and not called.has(target.number) {
      return "the aliases give that name to {numbers_in_use[called[0]]}"
    }

    same_number = known.flat_map(line => line).filter(form => form.number == target.number)
    its_names = same_number.filter_map(form => form.name).map(name => names_in_use[name])
    if its_names.size > 0
        and not its_names.any(name => name.equals_no_case_ascii(names_in_use[at])) {
      return "the aliases call {own} {its_names[0]}"
    }
  }

  if target.unnumbered is some(at) {
    linked = numbers_linked_to(at, known)
    if linked.size > 0 and not linked.has(target.number) {
      return "the aliases link {unnumbered_in_use[at]} to {numbers_in_use[linked[0]]}"
    }
  }

  own
}

test "names, catalog forms and plain designations mean what a model says" (
  known: DrawnLines,
  targets: List<Drawn>,
) {
  lines = known.map(line => line.map(form => form.typed()).join(" = "))
  aliases = alias_list.parse(lines.join("\n"))
  for target in targets {
    expect answer(target.typed(), aliases) == expected_answer(target, known)
  }

  for name in names_in_use {
    expect answer(name, aliases) == match numbers_called(name, known) {
      [] => "no alias gives that name"
      [only] => numbers_in_use[only]
      else => "the aliases give that name to more than one number"
    }
  }

  for plain in numbers_in_use { expect answer(plain, aliases) == plain }
  for plain in unnumbered_in_use {
    expect answer(plain, aliases) == plain and answer("({plain})", aliases) == plain
  }
}
