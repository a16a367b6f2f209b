import ./forms
import ./readable

fn principal(list: Str, text: Str) -> Text {
  readable.write(parse(list).principal(forms.parse(text) else panic("not a designation")))
}

test "links are followed across lines, in either direction and either form" {
  list = "2007 TA418 = 2010 AB\nK12C00D=K10A00B # a comment = 5\n2012 CD = 2013 EF = (500000)\n"
  expect principal(list, each("K07Tf8A", "2010 AB", "2012 CD", "2013 EF", "o0000")) == "(500000)"
  expect principal(list, "K07TF8A") == "2007 TA158"
}

test "no link is lost in a comment, whatever ends the lines" {
  end = each("\n", "\r\n", "\r", "\u{b}", "\u{c}", "\u{85}", "\u{2028}", "\u{2029}")
  list = ["# known", "1 = 2001 AA # one", "2001 AA = 2002 AA #", "2002 AA = 2003 AA"].join(end)
  expect principal(list, "2003 AA") == "(1)"
}

test "without a number, the principal is the first in true sequence" {
  expect principal("2007 TA2 = 2007 TZ1 = 2007 TA10", "2007 TA10") == "2007 TZ1"
}

test "lines that share nothing stay apart" {
  expect principal("1 = 2001 AA\n2 = 2002 AA\n2003 AA", "2002 AA") == "(2)"
  expect principal("1 = 2001 AA\n2 = 2002 AA\n2003 AA", "2003 AA") == "2003 AA"
}

test "an unreadable alias fails the list" {
  expect parse(
    each("433 = Eros", "433 =", "= 433", "1 == 2", "100,345", "1 = k07tf8a")
  ) fails UnreadableAliases { .. }
}
