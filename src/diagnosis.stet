// Says why some text can't be read.
import ./designation { Number }
import ./lookup { Fault }
import ./readable

const no_resemblance = "it isn't shaped like 2007 TA418, K07Tf8A, (433), 00433 or 2040 P-L"

pub fn reason(text: Str, fault: Fault) -> Text {
  match fault {
    :misshapen => why_unreadable(text)
    :unknown_name => "no alias gives that name"
    :shared_name => "the aliases give that name to more than one number"
    :name_is_anothers(number) => "the aliases give that name to ({number})"
    :named_otherwise(number, name) => "the aliases call ({number}) {name}"
    :linked_elsewhere(typed, number) => "the aliases link {readable.write(typed)} to ({number})"
  }
}

// Says why some text isn't a designation, going by the form that it resembles.
pub fn why_unreadable(text: Str) -> Text {
  if text.is_empty() { return "a designation is missing" }
  if not text.bytes.is_ascii() { return "it has a character that isn't plain ASCII" }
  number_problem(text) else readable_problem(text) else packed_problem(text) else no_resemblance
}

fn are_digits(text: [u8]) -> Bool { text.all(byte => byte.is_digit()) }

fn number_problem(text: Str) -> Text? {
  digits = text.trim_prefix("(").trim_suffix(")")
  if digits.is_empty() or not are_digits(digits) { return none }

  is_in_range = digits.to_int() is some(number) and Number.of(number) is not none
  if not is_in_range { return "permanent numbers run from 1 to 15,396,335" }
  if digits[0] == '0' {
    return "only a packed number, of exactly five digits, begins with 0"
  }

  "a parenthesis is missing"
}

fn readable_problem(text: [u8]) -> Text? {
  if text is not ['0'..='9' | 'A', _, _, _, ' ', half_month, order, ..] { return none }
  (year, cycle) = (text[..4], text[7..])
  if not (half_month.is_letter() and order.is_letter() and are_digits(cycle)) { return none }

  if readable.parse_year(year) is none { return "years run from A800 to A924, then 1925 to 2099" }
  if letters_problem(half_month, order) is some(problem) { return problem }
  if cycle.first() == '0' { return "a cycle count never begins with 0" }
  "the cycle count is too large to pack"
}

fn packed_problem(text: [u8]) -> Text? {
  // That's a packed number's length, so A03O5 isn't a provisional designation that was cut short.
  if text.size == 5 { return none }

  if text is not [century, '0'..='9', '0'..='9', half_month, ..] { return none }
  if not (century.is_letter() and half_month.is_letter()) { return none }

  if text.size != 7 {
    return "a packed provisional designation has seven characters"
  }

  if century is not 'I'..='K' { return "the century is a capital I, J or K" }
  letters_problem(half_month, text[6])
}

fn letters_problem(half_month: u8, order: u8) -> Text? {
  match (half_month, order) {
    ('I', _) | (_, 'I') => "the half-month and order letters skip I"
    ('Z', _) => "the half-month letters end at Y"
    ('A'..='Z', 'A'..='Z') => none
    else => "the half-month and order letters are capitals"
  }
}
