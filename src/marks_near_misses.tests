// The marks on near misses, and the guesses for unreadable entries. After the examples comes a
// model that compares two spellings, where the code undoes slips in one.
import time
import ./designation { Designation }
import ./forms { Form }
import ./layout
import ./test_setup { marks_by_row, marks_for, rows_for }

test "targets that differ only by case are both marked, and stay apart" {
  found = rows_for("K07Tf8A\nK07TF8A")
  expect found.map(row => (layout.target_text(row, :packed), row.marks.join(" "))) == [
    ("K07TF8A", "K07TF8A differs from K07Tf8A, on this list, only by the case of a letter."),
    ("K07Tf8A", "K07Tf8A differs from K07TF8A, on this list, only by the case of a letter."),
  ]
}

test "a near miss of a known designation is marked once" {
  expect marks_for("O0433\nO0433", "433")
    == ["O0433 differs from 00433, in the aliases, only by a look-alike character."]
  expect marks_for("O0433", "o0433")
    == ["O0433 differs from o0433, in the aliases, only by the case of a letter."]
  expect marks_for("2007 AT418", "K07Tf8A")
    == ["2007 AT418 differs from 2007 TA418, in the aliases, only by two swapped characters."]
}

test "a packed form is caught when several of its letters have lost their case" {
  expect marks_for("_qc0aem", "_QC0aEM")[0].ends_with("Did you mean _QC0aEM?")
  expect marks_for("~0ABC", "~0Abc")
    == ["~0ABC differs from ~0Abc, in the aliases, only by the case of several letters."]
}

test "ordinary neighbors, and designations that the aliases mention, aren't marked" {
  expect marks_for("12\n21\n2007 TA1\n2007 TB1\n2007 TA2\n2007 TA11\n2007 TT").is_empty()
  expect marks_for("B0345\n80345", "110345\n80345").is_empty()
}

test "the aliases don't vouch for a packed form's case, if its other case is listed too" {
  known = "100345 Abc (1999 RQ36)\n360345"
  mark = "a0345 differs from A0345, on this list, only by the case of a letter."
  expect marks_for("A0345\na0345", known)
    == ["A0345 differs from a0345, on this list, only by the case of a letter.", mark]
  expect marks_for("a0345\n" + each("100345", "(100345) Abc", "Abc"), known) == [mark]
  expect marks_for("a0345\n1999 RQ36", known).is_empty()
}

test "a name by itself has no near misses, but its number is on the list" {
  expect marks_by_row("Eros\nO0433\nErso", "(433) Eros\n(434) Erso")
    == [[], [], ["O0433 differs from 00433, on this list, only by a look-alike character."]]
}

test "a guess that's on either list is preferred" {
  reason = "Unreadable: the century is a capital I, J or K."
  expect marks_for("k07tf8a") == ["{reason} Did you mean K07TF8A or K07Tf8A?"]
  expect marks_for("k07tf8a\n2007 TA418") == ["{reason} Did you mean K07Tf8A?"]
  expect marks_for("k07tf8a", "2007 TA158") == ["{reason} Did you mean K07TF8A?"]
}

test "a known near miss is suggested, even if another layout would be readable" {
  reason = "Unreadable: years run from A800 to A924, then 1925 to 2099."
  expect marks_by_row("1890 AA") == [["{reason} Did you mean A890 AA?"]]
  expect marks_by_row("1890 AA", "1980 AA") == [["{reason} Did you mean 1980 AA?"]]
  expect marks_by_row("1890 AA", "1980 AA\nA890 AA")
    == [["{reason} Did you mean A890 AA or 1980 AA?"]]
}

// Every half-month has begun by this date.
const far_future = time.Date { year: 2100, month: 1, day: 1 }
const look_alike_pairs: [Str; 9] = ["0O", "0o", "1I", "1l", "Il", "IJ", "2Z", "5S", "8B"]

fn spellings(meant: Designation) -> List<Text> {
  var all: List<Text> = [Form.readable.write(meant), Form.packed.write(meant)]
  if meant is :numbered(number) { _ = all.push_unique("{number}") }
  all
}

fn slip_between(a: Str, b: Str) -> Text? {
  if a.size != b.size { return none }
  var differences = List<Int>()
  for at in 0..a.size {
    if a[at] != b[at] { differences.push(at) }
  }

  match differences {
    [at] if a.equals_no_case_ascii(b) => "the case of a letter"
    [_, _, ..] if a.equals_no_case_ascii(b) => "the case of several letters"
    [at] if look_alike_pairs.any(pair => pair.has(a[at]) and pair.has(b[at])) =>
      "a look-alike character"
    [at, next] if next == at + 1 and a[at] == b[next] and a[next] == b[at] =>
      "two swapped characters"
    else => none
  }
}

// Returns the marks that a readable `text` should get, in no particular order.
fn near_misses(text: Str, listed: [Designation], known: [Designation]) -> List<Text> {
  typed = forms.parse(text) else panic("not a designation")
  var expected = List<Text>()
  for other in listed + known {
    source = if listed.has(other) { "on this list" } else { "in the aliases" }
    for spelling in spellings(other) {
      slip = slip_between(text, spelling) else continue
      if typed is :numbered(_) and slip == "two swapped characters" { continue }
      is_case_pair = text.equals_no_case_ascii(spelling) and listed.has(other) and known.has(other)
      if known.has(typed) and not is_case_pair { continue }
      _ = expected.push_unique("{text} differs from {spelling}, {source}, only by {slip}.")
    }
  }

  expected
}

// Each of `known` is on a line by itself, so only equal designations merge.
fn expect_just_the_near_misses(list: [Text], known: [Text]) {
  listed = list.filter_map(text => forms.parse(text))
  vouched = known.filter_map(text => forms.parse(text))
  expected = Set.of(listed).keys().sorted_by(meant => meant.sequence_key()).map(meant => {
    typed = Set.of(list.filter(text => forms.parse(text) == meant)).keys()
    typed.flat_map(text => near_misses(text, listed, vouched)).sorted()
  })

  expect marks_by_row(list.join("\n"), known.join("\n"), far_future).map(found => found.sorted())
    == expected
}

// Returns all that one character's change, loss or doubling, any one swap, or any change of case
// makes of `text`.
fn variants(text: Str) -> List<Text> {
  var all = Set.of(in_every_case(text))
  for at in 0..text.size {
    (before, here, after) = (text[..at], text[at..at + 1], text[at + 1..])
    for other in "0123456789ABCDEFGHIJKLMNOPQRSTUVWXYZabcdefghijklmnopqrstuvwxyz~_".chars {
      all.add("{before}{other}{after}")
    }

    all.add(before + after)
    all.add("{before}{here}{here}{after}")
    for far in 0..after.size {
      all.add("{before}{after[far..far + 1]}{after[..far]}{here}{after[far + 1..]}")
    }
  }

  all.keys().filter(each => each != text and each.trim() == each)
}

fn in_every_case(text: Str) -> List<Text> {
  if text.is_empty() { return [""] }
  firsts = Set.of([text[..1].upper_ascii(), text[..1].lower_ascii()]).keys()
  in_every_case(text[1..]).flat_map(rest => firsts.map(first => first + rest))
}

fn readable_variants(text: Str) -> List<Text> {
  variants(text).filter(each => forms.parse(each) is not none)
}

test "each look-alike pair is marked, both ways round and on either list" {
  pair = each("0O", "0o", "1I", "1l", "Il", "IJ", "2Z", "5S", "8B")
  (before, after) = each(("", "0433"), ("~AZ", "z"), ("K07T", "8A"), ("_QC000", ""))
  (one, other) = ("{before}{pair[..1]}{after}", "{before}{pair[1..]}{after}")
  (typed, meant) = each((one, other), (other, one))

  expect marks_by_row(typed, meant)
    == [["{typed} differs from {meant}, in the aliases, only by a look-alike character."]]
  expect marks_by_row("{typed}\n{meant}", meant).flat_map(found => found)
    == ["{typed} differs from {meant}, on this list, only by a look-alike character."]
}

test "a valid target is marked just if it's a near miss" (meant: Designation) {
  for spelling in spellings(meant) {
    neighbors = readable_variants(spelling)
    for typed in neighbors { expect_just_the_near_misses([typed], [spellings(meant)[0]]) }
  }
}

test "every neighbor of a sample of each spelling is marked just if it's a near miss" {
  meant = each(
    "(1258)",
    "50812",
    "I1085",
    "~0oIl",
    "~1J2Z",
    "A901 BS25",
    "2015 YB",
    "2018 SZ52",
    "I98BI0S",
    "J52Sl1Z",
    "_1SoO8B",
    "1258 T-1",
    "T2S1058",
  )
  for typed in readable_variants(meant) {
    expect_just_the_near_misses([typed], [meant])
    expect_just_the_near_misses([typed, meant], [])
  }
}

type Place = list | aliases | both

test "a list of close neighbors has just the marks that it should" (
  first: Designation,
  steps: List<(u8, u16, Place)>,
) {
  var all: List<Text> = spellings(first), list = List<Text>(), known = List<Text>()
  for (from, choice, place) in steps.first_items(12) {
    start = all[Int(from) % all.size]
    near = readable_variants(start)
      .filter(each => choice % 4 == 0 or slip_between(start, each) is not none)
    text = if near.is_empty() { start } else { near[Int(choice / 4) % near.size] }
    all.extend(spellings(forms.parse(text) else panic("not a designation")))
    if place != :aliases { list.push(text) }
    if place != :list { known.push(text) }
  }

  expect_just_the_near_misses(list + [all[0]], known)
}

test "a pair that differs only in case is marked, unless it's typed readably or linked" (
  meant: Designation,
  typed_as: (Form, Form),
) {
  for one in [Form.packed.write(meant), "~0aBc"] {
    for other in in_every_case(one).filter(each => each != one) {
      [a, b] = [one, other].filter_map(text => forms.parse(text)) else continue
      list = [typed_as.0.write(a), typed_as.1.write(b)]
      expect_just_the_near_misses(list, [one, other])
      expect_just_the_near_misses(list, [one])
      expect_just_the_near_misses(list[..1], [one, other])
      linked = marks_by_row(list.join("\n"), "{one} = {other}", far_future)
      expect linked[0].all(mark => not mark.contains("differs"))
    }
  }
}

test "a listed target that's retyped in any other case is marked with its spelling" (
  meant: Designation,
  extended: (Bool, u32),
) {
  // The extended forms have the most letters, so each run tries one.
  var lettered: Text = if extended.0 { "~" } else { "_QC" }
  for byte in extended.1.be_bytes() { lettered.push("AaEeIiLlOoZz07"[Int(byte) % 14]) }

  for spelling in spellings(meant) + [lettered] {
    for typed in in_every_case(spelling).filter(each => each != spelling) {
      [mark] =
        marks_by_row(typed, spelling, far_future)[0] else panic("{typed} should have one mark")
      expect mark.starts_with("{typed} differs from {spelling}, ")
        or mark.ends_with(" Did you mean {spelling}?")
    }
  }
}

test "an unreadable near miss is marked with what it's near" (meant: Designation) {
  for spelling in spellings(meant) {
    for typed in variants(spelling) {
      if forms.parse(typed) is not none or slip_between(typed, spelling) is none { continue }
      mark = marks_by_row(typed, spelling, far_future)[0].join("\n")
      expect mark.starts_with("Unreadable: ") and mark.ends_with(" Did you mean {spelling}?")
    }
  }
}
