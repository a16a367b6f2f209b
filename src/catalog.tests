import ./designation { Number }
import ./forms { Form }

test "a plain designation is its only part" (meant: Designation, form: Form) {
  spelling = form.write(meant)
  expect parse(spelling) == Parts { meant, spelling }
}

test "each catalog form reads back as its parts" (number: Number, unnumbered: Designation) {
  meant: Designation = :numbered(number)
  spelling = each("{number}", "({number})")
  name = each("Eros", "Don Quixote", "Kamo`oalewa")
  expect parse("{spelling} {name}") == Parts { meant, spelling, name }

  if unnumbered is :numbered(_) { return }
  last = readable.write(unnumbered)
  expect parse("{spelling} {name} ({last})") == Parts { meant, spelling, name, unnumbered }
  expect parse("{spelling} ({last})") == Parts { meant, spelling, unnumbered }
  expect parse("({number}) {last}") == Parts { meant, spelling: "({number})", unnumbered }
  expect parse("({last})") == Parts { meant: unnumbered, spelling: last }
  expect parse("{number} {last}") is none
}

test "without parentheses, a name begins with an ASCII capital and two small ASCII letters" {
  name = each("Io", "Ok", "TAl", "eros", "EROS", "van Gogh", "Šteins", "Gödel", "McAuliffe", "Al B")
  expect parse("2007 {name}") is none
  expect parse(each("(2007) {name}", "2007 {name} (1989 RU)"))?.name == name
}

test "the parts are readable, of the right kinds, and in the right places" {
  expect parse(each("00433 Eros", "A1955 Bennu", "(0) Eros", "15396336 Eros", "+433 Eros")) is none
  expect parse(each("(K24Y04R)", "(433) J56P00C", "433 (J56P00C)", "433 Eros (J56P00C)")) is none
  expect parse(each("((433))", "(433) 434", "433 (434)", "433 ((434))", "433 Eros (434)")) is none
  expect parse(each("(2024) YR", "(2040) P-L", "2024 YR (2024 YR4)", "433 Eros (1956 PI)")) is none
  expect parse(each("Eros", "Eros (1956 PC)", "Eros (433)", "1956 PC (A898 PA)")) is none
  expect parse(each("(433) Eros 1956 PC", "(433 Eros)", "433 (Eros)", "(1956 PC) Eros")) is none
  expect parse(each("433 Eros (1956 PC) (A898 PA)", "433 (1956 PC) Eros", "", "()", "433 ")) is none
}

test "no space or parenthesis may be missing, doubled or replaced" {
  text = each("(433) Eros", "433 Eros (1956 PC)", "(433) (1956 PC)", "(433) 1956 PC", "(1956 PC)")
  for at, byte in text.bytes {
    if byte is not ' ' | '(' | ')' { continue }
    (before, here, after) = (text[..at], text[at..at + 1], text[at + 1..])
    wrongs: List<Text> = ["", "{here}{here}", "{here} ", " {here}", "\t", "\u{a0}"]
    for wrong in wrongs { expect parse("{before}{wrong}{after}") is none }
  }
}
