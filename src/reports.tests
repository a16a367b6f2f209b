import ./alias_list
import ./designation { Designation }

const no_aliases = alias_list.parse("")

test "sort shows a line as typed, apart from its control characters" (
  meant: Designation,
  form: Form,
  comment: List<Ascii>,
) {
  var typed = "{form.write(meant)}\t# é"
  var shown = copy typed
  for byte in comment {
    if byte is '\n'..='\r' { continue }  // These end the line.
    typed.push(byte)
    if byte == '\t' or ' ' <= byte <= '~' { shown.push(byte) } else { shown.add("\u{fffd}") }
  }

  expect sort(entries.from_list(" {typed}. ", no_aliases)).output == "{shown}.\n"
}

test "sort leaves a target readable, whatever space is before its comment" {
  for code in 0..=0xffff {
    space = Char.of(u32(code)) else continue
    if not space.is_space() { continue }

    typed = "433{space}# Eros"
    ends_the_line = space is '\n'..='\r' | '\u{85}' | '\u{2028}' | '\u{2029}'
    expect sort(entries.from_list(typed, no_aliases)).output
      == if ends_the_line { "433\n" } else { "{typed}\n" }
  }
}

test "sort doesn't make an entry readable by moving its byte order mark to the top" {
  expect sort(entries.from_list("# tonight\n\u{feff}433", no_aliases)).output == "\u{fffd}433\n"
}

type Piece = designation(Designation, Form) | odd(u8) | split(Designation, u8) | other(Char)

// These end a line, start a comment, are trimmed or can't be seen.
const odd_characters =
  "\n\r# \t\u{b}\u{c}\u{85}\u{a0}\u{2028}\u{2029}\u{3000}\u{0}\u{1b}\u{200e}\u{feff}".char_list()

fn odd_text(choice: u8) -> Text { "{odd_characters[Int(choice) % odd_characters.size]}" }

fn piece_text(piece: Piece) -> Text {
  match piece {
    :designation(meant, form) => form.write(meant)
    :odd(choice) => odd_text(choice)
    :split(meant, choice) => readable.write(meant).replace(" ", odd_text(choice))
    :other(character) => "{character}"
  }
}

test "a sorted list reads back as the same entries, with none spoiled or corrected" (
  typed: List<(Piece?, Piece, Piece?, Bool)>,
) {
  var list = "# tonight\n"
  for (before, middle, after, has_comment) in typed {
    for piece in [before, middle, after] { list.add(piece.map(each => piece_text(each)) else "") }
    list.add(if has_comment { "# 433\n" } else { "\n" })
  }

  given = entries.from_list(list, no_aliases)
  expect entries.from_list(sort(given).output, no_aliases).map(entry => entry.designation())
    == entries.in_sequence(given).map(entry => entry.designation())
}
