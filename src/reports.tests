import ./designation { Designation }
import ./test_setup { no_aliases, read_lists, test_day }

test "sort shows a line as typed, apart from its control characters" (
  meant: Designation,
  form: Form,
  comment: List<Ascii>,
) {
  var typed = "{form.write(meant)}\t# é"
  var shown = copy typed
  for byte in comment {
    if byte is '\n'..='\r' { continue }  // These end the line.
    typed.push(byte)
    if byte == '\t' or ' ' <= byte <= '~' { shown.push(byte) } else { shown.add("\u{fffd}") }
  }

  expect sort(entries.from_list(" {typed}. ", no_aliases)).output == "{shown}.\n"
}

test "sort leaves a target readable, whatever space is before its comment" {
  for code in 0..=0xffff {
    space = Char.of(u32(code)) else continue
    if not space.is_space() { continue }

    typed = "433{space}# Eros"
    ends_the_line = space is '\n'..='\r' | '\u{85}' | '\u{2028}' | '\u{2029}'
    expect sort(entries.from_list(typed, no_aliases)).output
      == if ends_the_line { "433\n" } else { "{typed}\n" }
  }
}

test "sort doesn't make an entry readable by moving its byte order mark to the top" {
  expect sort(entries.from_list("# tonight\n\u{feff}433", no_aliases)).output == "\u{fffd}433\n"
}

type Piece = designation(Designation, Form) | odd(u8) | split(Designation, u8) | other(Char)

// These end a line, start a comment, are trimmed or can't be seen.
const odd_characters =
  "\n\r# \t\u{b}\u{c}\u{85}\u{a0}\u{2028}\u{2029}\u{3000}\u{0}\u{1b}\u{200e}\u{feff}".char_list()

fn odd_text(choice: u8) -> Text { "{odd_characters[Int(choice) % odd_characters.size]}" }

fn piece_text(piece: Piece) -> Text {
  match piece {
    :designation(meant, form) => form.write(meant)
    :odd(choice) => odd_text(choice)
    :split(meant, choice) => readable.write(meant).replace(" ", odd_text(choice))
    :other(character) => "{character}"
  }
}

test "a sorted list reads back as the same entries, with none spoiled or corrected" (
  typed: List<(Piece?, Piece, Piece?, Bool)>,
) {
  var list = "# tonight\n"
  for (before, middle, after, has_comment) in typed {
    for piece in [before, middle, after] { list.add(piece.map(each => piece_text(each)) else "") }
    list.add(if has_comment { "# 433\n" } else { "\n" })
  }

  given = entries.from_list(list, no_aliases)
  expect entries.from_list(sort(given).output, no_aliases).map(entry => entry.designation())
    == sorting.in_sequence(given).map(entry => entry.designation())
}

fn queue_for(list: Str, known: Str = "") -> Text {
  (given, aliases) = read_lists(list, known)
  reconcile(given, aliases, test_day, :packed).output
}

test "an unreadable entry's comment goes to no asteroid, even the one that it may mean" {
  expect queue_for("433\n(433) Erso # 60 s\nO433 # V\n434", "(433) Eros") == "00433\n00434\n"
}

test "two numbers with one designation keep their own comments" {
  expect queue_for("99942 (2004 MN4) # 60 s\n99924 (2004 MN4) # V\n2004 MN4 # R")
    == "99924 # V\n99942 # 60 s\nK04M04N # R\n"
}

// The first two are one asteroid, and so are the next two. The last can't be read.
const spellings: List<Text> = ["Eros", "1956 PC", "2007 TA418", "K07Tf8A", "2040 P-L", "2007 TA0"]

// Each comment as it's typed, and as it's shown.
const comments: List<(Text, Text)> = [
  ("V", "V"),
  ("v", "v"),
  ("V; 60 s", "V; 60 s"),
  ("# 2\t433", "# 2\t433"),
  ("\u{1b}Å", "\u{fffd}Å"),
  ("\u{feff}Å", "\u{fffd}Å"),
]

type Choice = Int where 0 <= it < 6
data Commented { target: Choice?, comment: Choice?, space: Choice, end: Choice }

test "the list's comments match a model" (lines: List<Commented>) {
  var list = ""
  for line in lines {
    space = ["", "", " ", " \t", "\u{a0}", "\u{3000}"][line.space]
    if line.target is some(at) { list.add(spellings[at]) }
    if line.comment is some(at) { list.add("{space}#{space}{comments[at].0}{space}") }
    if line.comment is none and line.space > 0 { list.add("#{space}") }
    list.add(["\n", "\r\n", "\r", "\u{c}", "\u{85}", "\u{2028}"][line.end])
  }

  var expected = ""
  for (packed_form, first, last) in [("00433", 0, 1), ("K07Tf8A", 2, 3), ("PLS2040", 4, 4)] {
    own = lines.filter(line => line.target is some(at) and first <= at <= last)
    if own.is_empty() { continue }

    var kept = List<Choice>()
    expected.add(packed_form)
    for at in own.filter_map(line => line.comment) {
      if kept.has(at) { continue }
      expected.add("{if kept.is_empty() { " # " } else { "; " }}{comments[at].1}")
      kept.push(at)
    }

    expected.add("\n")
  }

  expect queue_for(list, "433 Eros (1956 PC) # bright") == expected
}
