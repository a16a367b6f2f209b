// Joins the command-line arguments that belong to one entry. Without quotes, a shell splits
// 2007 TA418 in two, and the year would pass for a permanent number.
import unicode
import ./designation { HalfMonthLetter, OrderLetter }
import ./forms
import ./readable
import ./slips

part proofs/joining

pub fn entry_texts(arguments: [Text]) -> List<Text> {
  // Nothing that was typed is dropped, changed or moved.
  claim spaced(result) == spaced(trimmed(arguments))

  // No number or packed form is cut out of a longer argument, as 418 could be from '2007 TA 418'.
  claim every text in result { text.has(' ') or trimmed(arguments).has(text) }

  // A designation that was quoted, with its space, is an entry by itself, whatever is around it.
  claim every text in trimmed(arguments) {
    if text.has(' ') and forms.parse(text) is not none { result.has(text) }
  }

  // So is any other readable argument, unless it could be a piece of a mistyped designation.
  claim every at, text in trimmed(arguments) {
    if stands_alone(trimmed(arguments), at) { result.has(text) }
  }

  // A designation that the shell split is one entry, so no piece of it passes for a number.
  claim every at in 1..arguments.size {
    every whole: Text {
      if is_split_at(trimmed(arguments), at, whole) {
        any text in result { text.bytes == rejoined(trimmed(arguments), at) }
      }
    }
  }

  // So are a year and the letters after it, however they were mistyped.
  claim every at in 1..arguments.size {
    if could_be_letters(trimmed(arguments), at) {
      any text in result { text.bytes == rejoined(trimmed(arguments), at) }
    }
  }

  typed = trimmed(arguments)
  var texts = List<Text>(), at = 0
  while at < typed.size {
    invariant 0 <= at <= typed.size and spaced(texts) == spaced(typed[..at])
    invariant every each in texts { each.has(' ') or typed.has(each) }
    invariant are_gathered(texts, typed, at)

    (text, end) = entry_at(typed, at)
    texts.push(text)
    at = end
  }

  texts
}

// Returns the text of the entry that begins with argument `at`, and where the next one begins.
fn entry_at(typed: [Text], at: Size) -> (Text, Size) {
  require at < typed.size
  proved require is_between_entries(typed, at)
  claim at < result.1 <= typed.size and is_between_entries(typed, result.1)
  claim result.0.bytes + [' '] == spaced(typed[at..result.1])
  claim result.0.has(' ') or result.0 == typed[at]
  claim every piece in at..result.1 { belongs_in(result.0, typed, piece) }

  proof split_designations_are_recognized(typed, at + 1)
  proof split_designations_are_recognized(typed, at + 2)
  proof split_designations_are_recognized(typed, at + 3)

  first = typed[at]
  second = typed.get(at + 1) else return (first, at + 1)
  if not belong_together(first, second) { return (first, at + 1) }

  pair = "{first} {second}"
  if typed.get(at + 2) is some(third) and is_split_cycle_count(pair, third) {
    return ("{pair} {third}", at + 3)
  }

  (pair, at + 2)
}

fn trimmed(arguments: [Text]) -> List<Text> {
  claim result.size == arguments.size
  claim every at, argument in arguments { result[at] == unicode.trim(argument) }

  arguments.map(argument => unicode.trim(argument))
}

spec fn spaced(texts: [Text]) -> [u8] { texts.flat_map(text => text.bytes + [' ']) }

spec fn has_digits(text: [u8], fewest: Int, most: Int) -> Bool {
  fewest <= text.size <= most and every byte in text { '0' <= byte <= '9' }
}

spec fn stands_alone(typed: [Text], at: Size) -> Bool {
  text = typed.get(at) else return false
  is_followed_by_unreadable = typed.get(at + 1) is some(next) and forms.parse(next) is none
  forms.parse(text) is not none
    and not (has_digits(text, 4, 4) and is_followed_by_unreadable)
    and not could_be_letters(typed, at)
    and not could_be_letters(typed, at + 1)
    and not could_be_cycle_count(typed, at)
}

// The argument follows a year in digits, begins with a letter, and is at best a packed number.
spec fn could_be_letters(typed: [Text], at: Int) -> Bool {
  year = typed.get(at - 1) else return false
  text = typed.get(at) else return false
  has_digits(year, 4, 4)
    and (year.parse_digits(10) is some(number) and 1925 <= number <= 2099)
    and text.bytes is ['A'..='Z' | 'a'..='z', ..]
    and forms.parse(text) is not some(:provisional(_) | :survey(_, _))
    and readable.parse_year(text) is none
}

// The argument is one to three digits, and follows a year and just its two letters.
spec fn could_be_cycle_count(typed: [Text], at: Int) -> Bool {
  year = typed.get(at - 2) else return false
  letters = typed.get(at - 1) else return false
  text = typed.get(at) else return false
  has_digits(text, 1, 3)
    and readable.parse_year(year) is not none
    and letters.size == 2
    and HalfMonthLetter.of(letters[0]) is not none
    and OrderLetter.of(letters[1]) is not none
}

// Returns the argument with the one before it, and with any cycle count after it.
spec fn rejoined(typed: [Text], at: Int) -> [u8] {
  if not (0 < at < typed.size) { return [] }
  pair = typed[at - 1].bytes + [' '] + typed[at].bytes
  if could_be_cycle_count(typed, at + 1) { pair + [' '] + typed[at + 1].bytes } else { pair }
}

spec fn is_split_at(typed: [Text], at: Size, whole: Text) -> Bool {
  0 < at < typed.size
    and whole.bytes == typed[at - 1].bytes + [' '] + typed[at].bytes
    and forms.parse(whole) is not none
}

// Both rules join 2007 TA418. Each is loose about one argument, and so is strict about the other.
fn belong_together(first: Str, second: Str) -> Bool {
  is_split_designation(first, second) or is_year_and_letters(first, second)
}

// This takes anything like a year, if what follows means nothing alone and looks like the rest of a
// designation. Only this joins A898 PA, 3138 T-1, 20O7 TA418 and 1998 5Q.
fn is_split_designation(first: Str, second: Str) -> Bool {
  could_be_year(first)
    and not starts_an_entry(second)
    and (starts_with_letters(second) or slips.is_near_miss("{first} {second}"))
}

// This takes just a year from 1925 to 2099, but then nearly anything that begins with a letter.
// Only this joins 1998 S1 and 2007 T0418, whose packed number may be TO418 with a zero for its O.
fn is_year_and_letters(first: Str, second: Str) -> Bool {
  first.bytes is ['0'..='9', ..]
    and readable.parse_year(first) is not none
    and (second.bytes is [letter, ..] and letter.is_letter())
    and (not starts_an_entry(second) or forms.parse(second) is some(:numbered(_)))
}

// 2024 YR4 can come out as 2024 YR 4 when it's copied with a subscript.
fn is_split_cycle_count(pair: Str, next: Str) -> Bool {
  1 <= next.size <= 3
    and next.bytes.all(byte => byte.is_digit())
    and forms.parse(pair) is some(:provisional(p))
    and p.cycle == 0
}

// This allows for a mistyped year, and for a survey's number.
fn could_be_year(text: Str) -> Bool {
  text.size == 4 and text[0] != '(' and text.bytes.any(byte => byte.is_digit())
}

fn starts_an_entry(text: Str) -> Bool {
  forms.parse(text) is not none or readable.parse_year(text) is not none
}

fn starts_with_letters(text: Str) -> Bool {
  text.bytes is [a, b, ..] and a.is_letter() and (b.is_letter() or b == '-')
}
