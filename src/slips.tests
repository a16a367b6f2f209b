import ./forms { Form }

fn suggested(text: Str) -> List<Text> { repairs(text).map(guess => guess.text) }

test "layout" {
  expect suggested(each("2007TA418", "2007  TA 418", "2007\u{a0}TA418")) == ["2007 TA418"]
  expect suggested("K07T f8A") == ["K07Tf8A"]
  expect suggested("1904 OA") == ["A904 OA"]
}

test "one slip" {
  expect suggested(each("2O07 TA418", "2007 TA4l8", "2007 tA418", "2007 TTA418", "0207TA418"))
    == ["2007 TA418"]
  expect suggested(each("k07Tf8A", "KO7Tf8A", "K07T8fA", "K07Tf8AA")) == ["K07Tf8A"]
  expect suggested("A800 Ao") == ["A800 AO"]
  expect suggested("2007 TI418") == ["2007 TJ418"]
  expect suggested("2007 TA018") == ["2007 TA108", "2007 TA18"]
}

test "a packed form that has lost its case could be either asteroid" {
  expect suggested("k07tf8a") == ["K07TF8A", "K07Tf8A"]
  expect suggested("2007 ta418") == ["2007 TA418"]
}

test "nothing is suggested for what resembles nothing" {
  expect suggested(each("", "Eros", "200é TA", "(433) Eros")).is_empty()
}

test "a doubled character can be undone" (meant: Designation, form: Form, position: u8) {
  text = form.write(meant)
  at = Int(position) % text.size
  expect Slip.extra_character.undo(text[..at + 1] + text[at..])
    .has(Guess { text, designation: meant })
}

test "no guess is offered twice" (meant: Designation, form: Form, position: u8, wrong: Ascii) {
  text = form.write(meant)
  at = Int(position) % text.size
  guesses = suggested("{text[..at]}{Char(wrong)}{text[at + each(0, 1)..]}")
  expect Set.of(guesses).size == guesses.size
}
