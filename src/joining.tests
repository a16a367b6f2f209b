import ./alias_list
import ./designation { Designation }
import ./entries { from_arguments }
import ./forms { Form }
import ./test_setup { no_aliases }

test "a designation that the shell split is joined again, even with a slip in it" {
  found = from_arguments(["2007", "TA418", "2040", "P-L", "2007", "ti418", "1995 XA"], no_aliases)
  expect found.map(entry => entry.text) == ["2007 TA418", "2040 P-L", "2007 ti418", "1995 XA"]
}

test "a year isn't joined to the next designation, or to what begins with no letter" {
  next = each("PLS2040", "T1S3138", "K07Tf8A", "A898 PA", "A898", "_QC0000", "~0000", "é", "")
  expect from_arguments(["2007", next], no_aliases).size == 2
}

test "only a year in digits is joined to a packed number, or to a mistyped packed form" {
  next = each("A0345", "k07tf8a")
  expect from_arguments([each("1925", "2007", "2099"), next], no_aliases).size == 1
  expect from_arguments(
    [each("1924", "2100", "02007", "(2007)", "+2007", "A898"), next],
    no_aliases,
  ).size == 2
}

test "an unreadable argument is joined only to one that could be a year" {
  found = from_arguments(["433", "Eros", "1566", "Icarus", "Eros", "2007", "T", " 1 "], no_aliases)
  expect found.map(entry => entry.text) == ["433", "Eros", "1566 Icarus", "Eros", "2007 T", "1"]
}

test "designations read the same with or without quotes" (typed: List<(Designation, Form, Bool)>) {
  var arguments = List<Text>()
  for (meant, form, is_quoted) in typed {
    text = form.write(meant)
    if is_quoted {
      arguments.push(text)
    } else {
      for word in text.split(' ') { arguments.push(word) }
    }
  }

  expect from_arguments(arguments, no_aliases).map(entry => entry.designation())
    == typed.map(each => some(each.0))
}

test "a year isn't taken for a number because the letters after it have a slip" {
  (first, second) = each(("1998", "5Q"), ("2007", "0A418"), ("2007", "T4A18"), ("3138", "T1-"))
  expect from_arguments([first, second], no_aliases).map(entry => entry.text)
    == ["{first} {second}"]
}

test "what can't be a year isn't joined to the name after it" {
  first = each("(12)", "Juno")
  expect from_arguments([first, "Victoria"], no_aliases).map(entry => entry.text)
    == [first, "Victoria"]
}

// Returns all that one wrong case, look-alike, swap or doubling makes of `text`.
fn mistyped(text: Str) -> List<Text> {
  var all: List<Text> = [text.lower_ascii()]
  for at in 0..text.size {
    (before, here, after) = (text[..at], text[at..at + 1], text[at + 1..])
    all.push("{before}{here.lower_ascii()}{after}")
    all.push("{before}{here}{here}{after}")
    if after.size > 0 { all.push("{before}{after[..1]}{here}{after[1..]}") }
    for pair in ["0O", "0o", "1I", "1l", "IJ", "2Z", "5S", "8B"] {
      if pair.contains(here) { all.push("{before}{pair.replace(here, "")}{after}") }
    }
  }

  all
}

test "a designation with a slip after its year is one entry, even without quotes" (
  meant: Designation,
) {
  spelling = Form.readable.write(meant)
  (year, some(letters)) = spelling.cut(' ') else return
  is_modern_year = year.to_int() is some(number) and 1925 <= number <= 2099
  for typed in mistyped(letters) {
    // PLS2040 is another designation, and A898 may be the next one's year.
    is_something_else = match forms.parse(typed) {
      some(:numbered(_)) => not (is_modern_year and typed[0].is_letter())
      some(_) => true
      none => forms.parse("{typed} AA") is not none
    }

    expected: List<Text> = if is_something_else { [year, typed] } else { ["{year} {typed}"] }
    expect from_arguments([year, typed], no_aliases).map(entry => entry.text) == expected
  }
}

test "a space before a cycle count of up to three digits makes one unreadable entry" (
  meant: designation.Provisional,
  count: u16,
) {
  year_and_letters = Form.readable.write(:provisional(meant))[..7]
  digits = "{count % each(10, 100, 1000)}"
  found = from_arguments([year_and_letters[..4], year_and_letters[5..], digits, "5"], no_aliases)
  expect found.map(entry => entry.text) == ["{year_and_letters} {digits}", "5"]
  expect found[0].designation() is none
}

test "digits are joined only to an unquoted designation that could take them as its cycle count" {
  (arguments, count): (List<Text>, Int) = each(
    (["2019", "OK", "007"], 1),
    (["2019 OK", "433"], 2),
    (["2019", "OK", "4180"], 2),
    (["2019", "OK", "00433"], 2),
    (["2019", "OK", "4a"], 2),
    (["2019", "OK", ""], 2),
    (["2019", "OK1", "433"], 2),
    (["2019", "ok", "433"], 2),
    (["2019", "OI", "433"], 2),
    (["1904", "OA", "433"], 2),
    (["2040", "P-L", "433"], 2),
    (["K19O00K", "433"], 2),
  )
  expect from_arguments(arguments, no_aliases).size == count
}

test "what the aliases know doesn't change how arguments are joined" {
  aliases = each(no_aliases, alias_list.parse("(433) Eros\n(85) Io"))
  typed: List<Text> = ["2007", "Eros", "2007", "Io", "2007", "433 Eros", "(433)", "Eros"]
  expect from_arguments(typed, aliases).map(entry => entry.text)
    == ["2007 Eros", "2007 Io", "2007", "433 Eros", "(433)", "Eros"]
}
