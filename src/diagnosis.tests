import ./designation { Designation }
import ./forms
import ./packed

test "a wrong number" {
  expect why_unreadable(each("0", "00000", "(15396336)", "99999999999999999999999"))
    == "permanent numbers run from 1 to 15,396,335"
  expect why_unreadable("0433") == "only a packed number, of exactly five digits, begins with 0"
  expect why_unreadable("(433") == "a parenthesis is missing"
}

test "a wrong letter, in either form" {
  expect why_unreadable(each("2007 IA", "2007 TI418", "K07If8A", "K07Tf8I"))
    == "the half-month and order letters skip I"
  expect why_unreadable(each("2007 ZA", "K07Z00A")) == "the half-month letters end at Y"
  expect why_unreadable(each("2007 tA", "K07Tf8a"))
    == "the half-month and order letters are capitals"
}

test "a wrong year or cycle count" {
  expect why_unreadable(each("1904 OA", "2700 TA", "2O07 TA"))
    == "years run from A800 to A924, then 1925 to 2099"
  expect why_unreadable("k07Tf8A") == "the century is a capital I, J or K"
  expect why_unreadable("2007 TA018") == "a cycle count never begins with 0"
  expect why_unreadable("1999 TA620") == "the cycle count is too large to pack"
}

test "a wrong shape" {
  expect why_unreadable("") == "a designation is missing"
  expect why_unreadable("K07Tf8") == "a packed provisional designation has seven characters"
  expect why_unreadable("2040 P\u{2013}L") == "it has a character that isn't plain ASCII"
  expect why_unreadable(each("Eros", "(433) Eros", "1566 Icarus", "()", "1P")) == no_resemblance
}

test "a packed form with one wrong character isn't told that its length is wrong" (
  meant: Designation,
) {
  spelling = packed.write(meant)
  for at in 0..spelling.size {
    for wrong in u8(' ')..=u8('~') {
      typed = "{spelling[..at]}{Char(wrong)}{spelling[at + 1..]}"
      expect forms.parse(typed) is not none or not why_unreadable(typed).contains("characters")
    }
  }
}

test "what begins like a packed provisional form is told its length, unless it has a number's" {
  size = each(4, 5, 6, 8, 9)
  typed = each("K07Tf8AAA", "k07tf8aaa", "A03O5AAAA")[..size]
  expect why_unreadable(typed)
    == if size == 5 {
      no_resemblance
    } else {
      "a packed provisional designation has seven characters"
    }
}
