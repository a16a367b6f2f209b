// Splits a target list or an alias list into numbered lines, and finds where their comments begin.
import unicode

// A line that holds more than a comment. `text` is the part before any #.
pub data Line { number: Int, text: Str, whole: Str }

pub fn with_content(list: Str) -> List<Line> {
  // Every line with something before its comment is kept, and no other.
  claim every at, typed in split_lines(list) {
    content(typed).is_empty() or any line in result { line.number == at + 1 }
  }

  claim every line in result { is_from(line, split_lines(list)) }
  claim every later in 0..result.size {
    every earlier in 0..later { result[earlier].number < result[later].number }
  }

  all = split_lines(list)
  var found = List<Line>()
  for index, line in all {
    text = unicode.trim(line.cut('#').0)
    if not text.is_empty() {
      found.push(Line { number: index + 1, text, whole: unicode.trim(line) })
    }
  }

  found
}

spec fn content(line: Str) -> Str { unicode.trim(line[..line.find_or_end('#')]) }

spec fn is_from(line: Line, all: [Str]) -> Bool {
  typed = all.get(line.number - 1) else return false
  line.text.size > 0 and line.text == content(typed) and line.whole == unicode.trim(typed)
}

// Every line end that Unicode has counts, or else a comment could hide the targets that follow it.
pub fn split_lines(list: Str) -> List<Str> {
  claim result == typed_lines(without_bom(without_bom(list)))

  // An editor may put a byte order mark at the start, even of text that already has one. So two are
  // ignored, and a third is left to spoil its entry.
  var found = List<Str>(), rest = list.trim_prefix("\u{feff}").trim_prefix("\u{feff}")
  while not rest.is_empty() {
    decreases rest.size
    invariant found + typed_lines(rest) == typed_lines(without_bom(without_bom(list)))

    (line, after) = cut_line(rest)
    found.push(line)
    rest = after
  }

  found
}

// Returns the first line, and what follows its line end.
fn cut_line(list: Str) -> (Str, Str) {
  require not list.is_empty()
  claim typed_lines(list) == [result.0.bytes] + typed_lines(result.1)
  claim result.1.size < list.size
  claim never panics

  for at in 0..list.size {
    invariant every before in 0..at { line_end(list.bytes[before..]) == "" }

    size = line_end_size(list.bytes[at..])
    proof utf8_match(list, line_end(list.bytes[at..]), at)
    if size > 0 { return (list[..at], list[at + size..]) }
  }

  (list, "")
}

// NEL, U+2028 and U+2029 are matched whole, since other characters have the same last bytes.
fn line_end_size(rest: [u8]) -> Size {
  claim result == line_end(rest).size

  match rest {
    [0xe2, 0x80, 0xa8 | 0xa9, ..] => 3
    ['\r', '\n', ..] | [0xc2, 0x85, ..] => 2
    ['\n' | '\r' | 0x0b | 0x0c, ..] => 1
    else => 0
  }
}

spec fn without_bom(list: [u8]) -> [u8] {
  if list.starts_with("\u{feff}") { list[3..] } else { list }
}

spec fn typed_lines(list: [u8]) -> [[u8]] {
  decreases list.size

  if list.size == 0 { return [] }
  end = range_list(0, list.size).find_where(at => line_end(list[at..]) != "") else return [list]
  [list[..end]] + typed_lines(list[end + line_end(list[end..]).size..])
}

// Returns the line end that `rest` begins with, or "" if there isn't one.
spec fn line_end(rest: [u8]) -> Str {
  ends = ["\r\n", "\n", "\r", "\u{b}", "\u{c}", "\u{85}", "\u{2028}", "\u{2029}"]
  ends.first_where(end => rest.starts_with(end)) else ""
}
