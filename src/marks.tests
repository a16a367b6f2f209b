// The order of a row's marks, and those on its numbers and half-months. The other kinds are tested
// in marks_near_misses.tests and marks_catalog_forms.tests.
import ./designation { Provisional }
import ./forms { Form }
import ./test_setup { marks_by_row, marks_for }

test "each designation that's in another row is marked once, in order, after the other marks" {
  list = "8 (2004 MN4)\n7 Iris (1956 PC)\n(7) 2004 MN4\n2092 YR4\nK04M04N\n1956 PC"
  expect marks_by_row(list, "7 = 8 = 2092 YR4") == [
    [
      "The aliases give this target more than one permanent number: also (8).",
      "2092 YR4 is from a half-month that doesn't begin until 2092-12-16.",
      "2004 MN4 is in another row, and no alias links it to (7).",
      "1956 PC is in another row, and no alias links it to (7).",
    ],
    [],
    [],
  ]
}

test "aliases that link two permanent numbers are marked, where they affect a target" {
  known = "434 = 1956 PC\n1956 PC = 00433 = 433"
  expect marks_for(each("433", "1956 PC", "433\n434"), known)
    == ["The aliases give this target more than one permanent number: also (434)."]
  expect marks_for(each("434", "1956 PC\n434", "434 (1956 PC)"), known)
    == ["The aliases give this target more than one permanent number: also (433)."]
  expect marks_for("1", known).is_empty()
}

test "a half-month that hasn't begun is marked" {
  expect marks_for("2026 YZ\n2027 AC\n2027 BD").is_empty()
  expect marks_for("K27C00A")
    == ["K27C00A is from a half-month that doesn't begin until 2027-02-01."]
  expect marks_for("2099 YZ", "2099 YZ").size == 1
}

test "a half-month is marked until the day that it begins" (p: Provisional, form: Form) {
  index = "ABCDEFGHJKLMNOPQRSTUVWXY".find(p.half_month) else panic("not a half-month")
  first = time.Date { year: p.year, month: index / 2 + 1, day: if index % 2 == 0 { 1 } else { 16 } }
  typed = form.write(:provisional(p))
  known = each("", typed)

  expect marks_by_row(typed, known, first) == [[]]
  expect marks_by_row(typed, known, first.plus_days(-1) else panic("no such date"))
    == [["{typed} is from a half-month that doesn't begin until {first}."]]
}

test "a TARGET from an alias has the half-month mark that it would have if typed" (
  p: Provisional,
  form: Form,
) {
  target = Form.readable.write(:provisional(p))
  typed = form.write(:provisional(p))
  known = "6344 P-L = {typed}"
  today = p.dates().0.plus_days(each(-1, 0)) else panic("no such date")

  expect marks_by_row("6344 P-L", known, today) == marks_by_row(target, "", today)
  expect marks_by_row("6344 P-L\n{typed}", known, today) == marks_by_row(typed, "", today)
}
