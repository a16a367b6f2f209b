import ./forms

fn explained(text: Str) -> Text {
  explain(forms.parse(text) else panic("not a designation")).trim_suffix("\n")
}

test "a provisional designation, in either form" {
  expect explained(each("2007 TA418", "K07Tf8A")) == """
    2007 TA418 is a provisional designation, packed as K07Tf8A
      K07  year 2007 (K is 20)
      T    half-month: October 1-15
      f8   418 trips through the alphabet (f is 41)
      A    order letter 1 of 25 (I is skipped)
      It's number 10,451 in its half-month: 418 x 25 + 1.
    """
}

test "an extended provisional designation" {
  expect explained("_QC0aEM") == """
    2026 CZ6190 is a provisional designation, packed as _QC0aEM
      _     the extended form, which starts at number 15,501 in a half-month
      Q     year 2026 (Q is 26)
      C     half-month: February 1-15
      0aEM  add 139,274, in base 62 (0-9, A-Z, a-z)
            which makes 6,190 trips through the alphabet, and order letter 25 of 25 (I is skipped)
      It's number 154,775 in its half-month: 6190 x 25 + 25.
    """
}

test "permanent numbers" {
  expect explained("433") == """
    (433) is a permanent number, packed as 00433
      00433  the number, in five digits
    """
  expect explained("a0017") == """
    (360017) is a permanent number, packed as a0017
      a     36 ten-thousands (A-Z are 10-35, a-z are 36-61)
      0017  the last four digits
    """
  expect explained("~AZaz") == """
    (3140113) is a permanent number, packed as ~AZaz
      ~     start at 620,000
      AZaz  add 2,520,113, in base 62 (0-9, A-Z, a-z)
    """
}

test "a survey designation" {
  expect explained("PLS2040") == """
    2040 P-L is a survey designation, packed as PLS2040
      PLS   the Palomar-Leiden survey of 1960
      2040  its object 2040
    """
}

test "the parts that are explained make up the packed form" (designation: Designation) {
  text = explain(designation)
  parts = text.lines()[1..].map(line => line[2..].cut(' ').0).filter(part => part != "It's")
  expect parts.join("") == packed.write(designation)
}

const base_62 = "0123456789ABCDEFGHIJKLMNOPQRSTUVWXYZabcdefghijklmnopqrstuvwxyz"
const letters = "ABCDEFGHJKLMNOPQRSTUVWXYZ"

fn value_in(alphabet: Str, part: Str) -> Int {
  var value = 0
  for byte in part.bytes {
    value = value * alphabet.size + (alphabet.find(byte) else panic("not in the alphabet"))
  }

  value
}

fn expect_meaning(text: Str, part: Str, meaning: Str) {
  lines = explained(text).lines().map(line => line.words().list().join(" "))
  expect lines.has("{part} {meaning}")
}

test "what's said of a provisional designation follows from its letters" (p: Provisional) {
  text = packed.write(:provisional(p))
  half = "{Char(p.half_month)}"
  month = value_in(letters, half) / 2 + 1
  last_day = time.days_in_month(p.year, month)
  days: Text = if value_in(letters, half) % 2 == 0 { "1-15" } else { "16-{last_day}" }
  expect_meaning(text, half, "half-month: {time.month_names[month - 1]} {days}")

  position = value_in(letters, "{Char(p.order)}") + 1
  order = "order letter {position} of 25 (I is skipped)"
  trips = "{p.cycle.with_commas()} trip{if p.cycle == 1 { "" } else { "s" }} through the alphabet"
  place = (p.cycle * 25 + position).with_commas()
  expect_meaning(text, "It's", "number {place} in its half-month: {p.cycle} x 25 + {position}.")

  if text[0] == '_' {
    extra = value_in(base_62, text[3..]).with_commas()
    expect_meaning(text, text[1..2], "year {p.year} {digit_note(text[1..2])}")
    expect_meaning(text, text[3..], "add {extra}, in base 62 (0-9, A-Z, a-z)")
    expect_meaning(text, "which", "makes {trips}, and {order}")
  } else {
    note: Text = if text[4].is_letter() { " {digit_note(text[4..5])}" } else { "" }
    expect_meaning(text, text[..3], "year {p.year} {digit_note(text[..1])}")
    expect_meaning(text, text[4..6], trips + note)
    expect_meaning(text, text[6..], order)
  }
}

fn digit_note(digit: Str) -> Text { "({digit} is {value_in(base_62, digit)})" }

test "the first cycle count with a letter has that letter explained" {
  expect_meaning("K07T99A", "99", "99 trips through the alphabet")
  expect_meaning("K07TA0A", "A0", "100 trips through the alphabet (A is 10)")
}

test "what's said of a number follows from its first character" {
  for at in 1..base_62.size {
    first = base_62[at..at + 1]
    for text in ["{first}0000", "{first}9999"] {
      if at < 10 {
        expect_meaning(text, text, "the number, in five digits")
      } else {
        expect_meaning(text, first, "{at} ten-thousands (A-Z are 10-35, a-z are 36-61)")
      }
    }
  }

  expect_meaning("~0000", "0000", "add 0, in base 62 (0-9, A-Z, a-z)")
}

test "each Trojan survey has its own title" {
  expect_meaning("3138 T-1", "T1S", "the first Trojan survey, of 1971")
  expect_meaning("1010 T-2", "T2S", "the second Trojan survey, of 1973")
  expect_meaning("4101 T-3", "T3S", "the third Trojan survey, of 1977")
}
