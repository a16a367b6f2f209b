// Splits what the user typed, in a list or on the command line, into entries.
import unicode
import ./designation { Designation, is_before }
import ./forms

// A line that holds more than a comment. `text` is the part before any #.
pub data Line { number: Int, text: Str, whole: Str }

// Something that's meant to be a designation. One from the command line has no line number.
pub type Entry {
  pub readonly line_number: Int?,
  pub readonly text: Text,
  pub readonly with_comment: Text,
  pub readonly designation: Designation?,
}
  // An entry only ever stands for what was typed, and never for a guess at what was meant.
  claim @designation == forms.parse(@text)

pub fn Entry.new(line_number: Int?, text: Str, with_comment: Str) -> Entry {
  Entry { line_number, text, with_comment, designation: forms.parse(text) }
}

// A CR by itself ends a line too, or else a comment could hide the targets that follow it.
pub fn lines(list: Str) -> List<Line> {
  var found = List<Line>()
  for index, line in list.lines().flat_map(each => each.split('\r').list()) {
    text = unicode.trim(line.cut('#').0)
    if not text.is_empty() {
      found.push(Line { number: index + 1, text, whole: unicode.trim(line) })
    }
  }

  found
}

pub fn from_list(list: Str) -> List<Entry> {
  lines(list).map(line => Entry(line.number, line.text, line.whole))
}

pub fn from_arguments(arguments: [Text]) -> List<Entry> {
  var texts = List<Text>()
  for argument in arguments {
    text = unicode.trim(argument)
    if texts.last() is some(previous) and is_split_designation(previous, text) {
      texts[texts.size - 1].add(" {text}")
    } else {
      texts.push(text)
    }
  }

  texts.map(text => Entry(none, text, text))
}

// Without quotes, a shell splits 2007 TA418 in two, and the year would pass for a permanent number.
fn is_split_designation(first: Str, second: Str) -> Bool {
  [a, b, ..] = second.bytes else return false
  first.size == 4 and a.is_letter() and (b.is_letter() or b == '-') and forms.parse(second) is none
}

// Unreadable entries go last. Ties keep the order that they were typed in.
pub fn in_sequence(given: [Entry]) -> List<Entry> {
  claim is_permutation(result, given)
  claim every later in 0..result.size {
    every earlier in 0..later {
      may_precede(result[earlier].designation, result[later].designation)
    }
  }

  claim keeps_ties(result, given, (a, b) => not may_precede(b.designation, a.designation))

  given.sorted_by(entry => match entry.designation {
    some(found) => (false, found.sequence_key())
    none => (true, (0, 0, 0, 0))
  })
}

spec fn may_precede(earlier: Designation?, later: Designation?) -> Bool {
  second = later else return true
  earlier is some(first) and not is_before(second, first)
}
