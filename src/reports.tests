import ./designation { Designation }

test "sort shows a line as typed, apart from its control characters" (
  meant: Designation,
  form: Form,
  comment: List<Ascii>,
) {
  var typed = "{form.write(meant)}\t# é"
  var shown = copy typed
  for byte in comment {
    if byte == '\n' or byte == '\r' { continue }
    typed.push(byte)
    if byte == '\t' or ' ' <= byte <= '~' { shown.push(byte) } else { shown.add("\u{fffd}") }
  }

  expect sort(entries.from_list(" {typed}. ")).output == "{shown}.\n"
}

test "sort leaves a target readable, whatever space is before its comment" {
  space = each("\u{b}", "\u{c}", "\u{85}", "\u{2028}")
  expect sort(entries.from_list("433{space}# Eros")).output == "433 # Eros\n"
}
