// The readable forms: (433) or 433, 2007 TA418, A904 OA and 2040 P-L.
import ./designation {
  Cycle, Designation, HalfMonthLetter, Number, OrderLetter, Provisional, Survey, SurveyNumber, Year,
  has_packed_form,
}

// An earlier year is written with A in place of its 1. "1904 OA" is from an older scheme, whose
// letters aren't a half-month and an order, so it mustn't be taken for A904 OA.
pub const first_modern_year = 1925

pub table survey_suffix(survey: Survey) -> Str {
  :palomar_leiden => "P-L"
  :first_trojan   => "T-1"
  :second_trojan  => "T-2"
  :third_trojan   => "T-3"
}

pub fn write(designation: Designation) -> Text {
  match designation {
    :numbered(number) => "({number})"
    :provisional(p) => write_provisional(p)
    :survey(survey, number) => "{number} {survey_suffix(survey)}"
  }
}

// Returns none unless `text` is exactly a readable form. A number may leave out its parentheses.
pub fn parse(text: Str) -> Designation? {
  claim if result is some(found) { write(found) == text or write(found) == "({text})" }

  if text.strip_prefix("(") is some(rest) { return parse_number(try rest.strip_suffix(")")) }
  if text.get(4) != ' ' { return parse_number(text) }

  (first, second) = (text[..4], text[5..])
  if Survey.all.first_where(each => survey_suffix(each) == second) is some(survey) {
    return :survey(survey, try SurveyNumber.of(try parse_positive(first)))
  }

  :provisional(try parse_provisional(try parse_year(first), second))
}

pub proof fn reading_undoes_writing(designation: Designation) {
  claim parse(write(designation)) == designation
}

// A leading zero is refused, since in 2007 TA018 or 0433 it suggests a slip.
fn parse_positive(digits: [u8]) -> Int? {
  claim if result is some(number) { number > 0 and decimal(number) == digits }

  proof one_decimal(digits)
  if digits.first() == '0' { none } else { digits.parse_digits(10) }
}

fn parse_number(digits: Str) -> Designation? {
  :numbered(try Number.of(try parse_positive(digits)))
}

fn write_year(year: Year) -> Text {
  if year < first_modern_year { "A{year - 1000}" } else { "{year}" }
}

pub fn parse_year(text: [u8]) -> Year? {
  claim if result is some(year) { write_year(year).bytes == text }

  is_early = text.first() == 'A'
  digits = try parse_positive(if is_early { text[1..] } else { text })
  if text.size != 4 { return none }
  year = try Year.of(if is_early { 1000 + digits } else { digits })
  if is_early == (year < first_modern_year) { year } else { none }
}

fn write_provisional(p: Provisional) -> Text {
  var text = "{write_year(p.year)} "
  text.push(p.half_month)
  text.push(p.order)
  if p.cycle > 0 { text.add("{p.cycle}") }
  text
}

fn parse_provisional(year: Year, rest: [u8]) -> Provisional? {
  claim if result is some(p) {
    write_provisional(p).bytes == write_year(year).bytes + [' '] + rest
  }

  half_month = try HalfMonthLetter.of(try rest.get(0))
  order = try OrderLetter.of(try rest.get(1))
  cycle: Cycle = if rest.size == 2 { 0 } else { try Cycle.of(try parse_positive(rest[2..])) }
  if not has_packed_form(year, cycle, order) { return none }
  Provisional { year, half_month, cycle, order }
}
