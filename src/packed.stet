// The Minor Planet Center's packed forms: 00433, A0345 and ~AZaz for permanent numbers, K07Tf8A and
// _QC0000 for provisional designations, and PLS2040 for surveys.
import ./designation {
  Cycle, Designation, HalfMonthLetter, Number, OrderLetter, Provisional, Survey, SurveyNumber, Year,
  letter_at, letters_per_cycle,
}

// These are the first values that are too large for one leading letter. From here on, the packed
// form counts in four base-62 digits.
pub const first_extended_number = 620_000
pub const first_extended_place = 15_501

type Digit = Int where 0 <= it < 62

// The digits are 0 to 9, A to Z and a to z, which is why case matters.
fn digit(value: Digit) -> Ascii {
  claim digit_value(result) == value

  if value < 10 { return '0' + u8(value) }
  if value < 36 { 'A' + u8(value - 10) } else { 'a' + u8(value - 36) }
}

fn digit_value(byte: u8) -> Digit? {
  match byte {
    '0'..='9' => Int(byte - '0')
    'A'..='Z' => Int(byte - 'A') + 10
    'a'..='z' => Int(byte - 'a') + 36
    else => none
  }
}

fn digit_below(radix: Int, byte: u8) -> Digit? {
  value = try digit_value(byte)
  if value < radix { value } else { none }
}

type Radix = Int where it == 10 or it == 62

fn four_digits(value: Int, radix: Radix) -> Text {
  require 0 <= value < radix * radix * radix * radix

  var text = ""
  text.push(digit(value / radix / radix / radix))
  text.push(digit(value / radix / radix % radix))
  text.push(digit(value / radix % radix))
  text.push(digit(value % radix))
  text
}

fn last_four_digits(text: Str, radix: Radix) -> Int? {
  claim if result is some(value) {
    text.size >= 4
      and 0 <= value < radix * radix * radix * radix
      and four_digits(value, radix).bytes == text.bytes[text.size - 4..]
  }

  [.., a, b, c, d] = text.bytes else return none
  high = (try digit_below(radix, a)) * radix + (try digit_below(radix, b))
  (high * radix + (try digit_below(radix, c))) * radix + (try digit_below(radix, d))
}

table survey_prefix(survey: Survey) -> Str {
  :palomar_leiden => "PLS"
  :first_trojan   => "T1S"
  :second_trojan  => "T2S"
  :third_trojan   => "T3S"
}

pub fn write(designation: Designation) -> Text {
  match designation {
    :numbered(number) => write_number(number)
    :provisional(p) if p.place() >= first_extended_place => write_extended(p)
    :provisional(p) => write_provisional(p)
    :survey(survey, number) => write_survey(survey, number)
  }
}

// Returns none unless `text` is exactly a packed form.
pub fn parse(text: Str) -> Designation? {
  claim if result is some(designation) { write(designation) == text }

  if text.size == 5 { return :numbered(try parse_number(text)) }
  if text.size != 7 { return none }
  match text[0] {
    '_' => :provisional(try parse_extended(text))
    'P' | 'T' => parse_survey(text)
    else => :provisional(try parse_provisional(text))
  }
}

pub proof fn unpacking_undoes_packing(designation: Designation) {
  claim parse(write(designation)) == designation
}

fn write_number(number: Number) -> Text {
  var text = ""
  if number < first_extended_number {
    text.push(digit(number / 10_000))
    text.add(four_digits(number % 10_000, 10))
  } else {
    text.push('~')
    text.add(four_digits(number - first_extended_number, 62))
  }

  text
}

fn parse_number(text: Str) -> Number? {
  require text.size == 5
  claim if result is some(number) { write_number(number) == text }

  if text[0] == '~' {
    return first_extended_number + (try last_four_digits(text, 62))
  }

  Number.of((try digit_value(text[0])) * 10_000 + (try last_four_digits(text, 10)))
}

fn write_provisional(p: Provisional) -> Text {
  require p.place() < first_extended_place

  var text = ""
  text.push(digit(p.year / 100))
  text.push(digit(p.year / 10 % 10))
  text.push(digit(p.year % 10))
  text.push(p.half_month)
  text.push(digit(p.cycle / 10))
  text.push(digit(p.cycle % 10))
  text.push(p.order)
  text
}

fn parse_provisional(text: Str) -> Provisional? {
  require text.size == 7

  year_in_century = (try digit_below(10, text[1])) * 10 + (try digit_below(10, text[2]))
  Provisional {
    year: try Year.of((try digit_value(text[0])) * 100 + year_in_century),
    half_month: try HalfMonthLetter.of(text[3]),
    cycle: (try digit_value(text[4])) * 10 + (try digit_below(10, text[5])),
    order: try OrderLetter.of(text[6]),
  }
}

fn write_extended(p: Provisional) -> Text {
  require p.place() >= first_extended_place

  var text = "_"
  text.push(digit(p.year - 2000))
  text.push(p.half_month)
  text.add(four_digits(p.place() - first_extended_place, 62))
  text
}

fn parse_extended(text: Str) -> Provisional? {
  require text.size == 7

  earlier = first_extended_place - 1 + (try last_four_digits(text, 62))
  Provisional {
    year: 2000 + (try digit_value(text[1])),
    half_month: try HalfMonthLetter.of(text[2]),
    cycle: earlier / letters_per_cycle,
    order: letter_at(earlier % letters_per_cycle),
  }
}

fn write_survey(survey: Survey, number: SurveyNumber) -> Text {
  var text: Text = survey_prefix(survey)
  text.add(four_digits(number, 10))
  text
}

fn parse_survey(text: Str) -> Designation? {
  require text.size == 7

  survey = try Survey.all.first_where(each => text.starts_with(survey_prefix(each)))
  :survey(survey, try SurveyNumber.of(try last_four_digits(text, 10)))
}
