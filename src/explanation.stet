// Says what each part of a designation means.
import time
import unicode
import ./designation { Designation, Number, Provisional, letter_index, letters_per_cycle }
import ./packed
import ./readable

pub fn explain(designation: Designation) -> Text {
  text = packed.write(designation)
  rows = match designation {
    :numbered(number) => number_rows(number, text)
    :provisional(p) => provisional_rows(p, text)
    :survey(survey, number) => [row(text[..3], survey.title), row(text[3..], "its object {number}")]
  }

  kind = match designation {
    :numbered(_) => "permanent number"
    :provisional(_) => "provisional designation"
    :survey(_, _) => "survey designation"
  }

  var output = "{readable.write(designation)} is a {kind}, packed as {text}\n"
  for line in unicode.format_table(rows, []).lines() { output.add("  {line}\n") }
  if designation is :provisional(p) {
    output.add("  It's number {p.place().with_commas()} in its half-month: ")
    output.add("{p.cycle} x {letters_per_cycle} + {letter_index(p.order) + 1}.\n")
  }

  output
}

fn row(part: Str, meaning: Str) -> List<Text> { [part, meaning] }

fn number_rows(number: Number, text: Str) -> List<List<Text>> {
  if number < 100_000 { return [row(text, "the number, in five digits")] }

  if number < packed.first_extended_number {
    return [
      row(text[..1], "{number / 10_000} ten-thousands (A-Z are 10-35, a-z are 36-61)"),
      row(text[1..], "the last four digits"),
    ]
  }

  extra = number - packed.first_extended_number
  [
    row(text[..1], "start at {packed.first_extended_number.with_commas()}"),
    row(text[1..], "add {extra.with_commas()}, in base 62 (0-9, A-Z, a-z)"),
  ]
}

fn provisional_rows(p: Provisional, text: Str) -> List<List<Text>> {
  (first, last) = p.dates()
  half_month = "half-month: {time.month_names[first.month - 1]} {first.day}-{last.day}"
  order = "order letter {letter_index(p.order) + 1} of {letters_per_cycle} (I is skipped)"
  trips = "{p.cycle.with_noun("trip", "trips")} through the alphabet"

  if p.place() >= packed.first_extended_place {
    extra = p.place() - packed.first_extended_place
    start = packed.first_extended_place.with_commas()
    return [
      row(text[..1], "the extended form, which starts at number {start} in a half-month"),
      row(text[1..2], "year {p.year} ({text[1..2]} is {p.year % 100})"),
      row(text[2..3], half_month),
      row(text[3..], "add {extra.with_commas()}, in base 62 (0-9, A-Z, a-z)"),
      row("", "which makes {trips}, and {order}"),
    ]
  }

  tens: Text = if p.cycle >= 100 { " ({text[4..5]} is {p.cycle / 10})" } else { "" }
  [
    row(text[..3], "year {p.year} ({text[..1]} is {p.year / 100})"),
    row(text[3..4], half_month),
    row(text[4..6], trips + tens),
    row(text[6..], order),
  ]
}
