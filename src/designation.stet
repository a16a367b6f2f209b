// What a designation is, however it's written, and the sequence that designations come in.
//
// The ranges are those of the Minor Planet Center's packed forms, so every value here can be
// written both ways.
import time

pub type Designation = numbered(Number) | provisional(Provisional) | survey(Survey, SurveyNumber)

pub type Number = Int where 1 <= it <= 15_396_335
pub type SurveyNumber = Int where 1000 <= it <= 9999
pub type Year = Int where 1800 <= it <= 2099
pub type HalfMonthLetter = u8 where 'A' <= it <= 'Y' and it != 'I'
pub type OrderLetter = u8 where 'A' <= it <= 'Z' and it != 'I'
pub type Cycle = Int where 0 <= it <= 591_673

pub const letters_per_cycle = 25

// `cycle` counts the trips through the alphabet that were finished before this designation.
pub data Provisional { year: Year, half_month: HalfMonthLetter, cycle: Cycle, order: OrderLetter }
  where has_packed_form(year, cycle, order)

pub table Survey | title: Str {
  palomar_leiden | "the Palomar-Leiden survey of 1960"
  first_trojan   | "the first Trojan survey, of 1971"
  second_trojan  | "the second Trojan survey, of 1973"
  third_trojan   | "the third Trojan survey, of 1977"
}

// A cycle count above 619 needs the extended form, which spans 62 years and ends at order letter L
// of its last cycle.
pub fn has_packed_form(year: Year, cycle: Cycle, order: OrderLetter) -> Bool {
  cycle < 620 or (2000 <= year <= 2061 and (cycle < 591_673 or order <= 'L'))
}

// Returns how many letters come before this one, in an alphabet that has no I.
pub fn letter_index(letter: OrderLetter) -> Int {
  if letter < 'I' { Int(letter - 'A') } else { Int(letter - 'B') }
}

pub fn letter_at(index: Int) -> OrderLetter {
  require 0 <= index < letters_per_cycle
  claim letter_index(result) == index

  if index < 8 { 'A' + u8(index) } else { 'B' + u8(index) }
}

// Returns the designation's place within its half-month, counting from 1.
pub fn Provisional.place(self) -> Int { @cycle * letters_per_cycle + letter_index(@order) + 1 }

// Returns the first and last days of the half-month.
pub fn Provisional.dates(self) -> (time.Date, time.Date) {
  claim result.0.year == @year and result.0.day is 1 | 16
  claim @half_month
    == (if result.0.day == 1 { "ACEGJLNPRTVX" } else { "BDFHKMOQSUWY" })[result.0.month - 1]

  index = letter_index(@half_month)
  month = index / 2 + 1
  (first, last) = if index % 2 == 0 { (1, 15) } else { (16, time.days_in_month(@year, month)) }
  (time.Date { year: @year, month, day: first }, time.Date { year: @year, month, day: last })
}

// Sorting by this key puts permanent numbers first, then provisional designations, then surveys.
pub fn Designation.sequence_key(self) -> (Int, Int, Int, Int) {
  match self {
    :numbered(number) => (0, number, 0, 0)
    :provisional(p) => (1, p.year, letter_index(p.half_month), p.place())
    :survey(survey, number) => (2, Int(survey), number, 0)
  }
}

// The true sequence, as README.md and NOTES.md give it. It shares nothing with `sequence_key`, so
// that a slip in the key can't change what the claims about sorting mean.
pub spec fn is_before(a: Designation, b: Designation) -> Bool {
  match (a, b) {
    (:numbered(x), :numbered(y)) => x < y
    (:provisional(x), :provisional(y)) =>
      (x.year, x.half_month, x.cycle, x.order) < (y.year, y.half_month, y.cycle, y.order)
    (:survey(s, x), :survey(t, y)) => (survey_rank(s), x) < (survey_rank(t), y)
    (:numbered(_), _) | (_, :survey(_, _)) => true
    else => false
  }
}

spec fn survey_rank(survey: Survey) -> Int {
  match survey {
    :palomar_leiden => 0
    :first_trojan => 1
    :second_trojan => 2
    :third_trojan => 3
  }
}

pub proof fn keys_give_the_true_sequence(a: Designation, b: Designation) {
  claim (a.sequence_key() < b.sequence_key()) == is_before(a, b)
}

pub proof fn numbers_come_first_and_surveys_last(a: Designation, b: Designation) {
  require is_before(a, b)
  claim if b is :numbered(_) { a is :numbered(_) }
  claim if a is :survey(_, _) { b is :survey(_, _) }
}

pub proof fn numbers_sort_by_value(a: Number, b: Number) {
  claim is_before(:numbered(a), :numbered(b)) == (a < b)
}

pub proof fn cycle_sorts_before_order_letter(a: Provisional, b: Provisional) {
  claim is_before(:provisional(a), :provisional(b))
    == ((a.year, a.half_month, a.cycle, a.order) < (b.year, b.half_month, b.cycle, b.order))
}

// Otherwise the sequence would depend on the order of the input.
pub proof fn different_designations_never_tie(a: Designation, b: Designation) {
  claim a == b or is_before(a, b) or is_before(b, a)
}

// Nothing found in a later half-month comes before something found in an earlier one.
pub proof fn the_sequence_follows_the_calendar(a: Provisional, b: Provisional) {
  require a.dates().1 < b.dates().0
  claim is_before(:provisional(a), :provisional(b))
}

// Counting a half-month's places skips I, leaves no gap and gives no place twice.
pub proof fn places_count_through_the_alphabet(a: Provisional, b: Provisional) {
  claim if a.cycle == 0 and a.order == 'A' { a.place() == 1 }
  claim (b.place() == a.place() + 1) == match a.order {
    'H' => b.cycle == a.cycle and b.order == 'J'
    'Z' => b.cycle == a.cycle + 1 and b.order == 'A'
    else => b.cycle == a.cycle and b.order == a.order + 1
  }
}
