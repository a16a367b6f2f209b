import ./forms
import ./readable

fn principal(list: Str, text: Str) -> Text {
  readable.write(parse(list).principal(forms.parse(text) else panic("not a designation")))
}

test "links are followed across lines, in either direction and either form" {
  list = "2007 TA418 = 2010 AB\nK12C00D=K10A00B # a comment = 5\n2012 CD = 2013 EF = (500000)\n"
  expect principal(list, each("K07Tf8A", "2010 AB", "2012 CD", "2013 EF", "o0000")) == "(500000)"
  expect principal(list, "K07TF8A") == "2007 TA158"
}

test "no link is lost in a comment, whatever ends the lines" {
  end = each("\n", "\r\n", "\r", "\u{b}", "\u{c}", "\u{85}", "\u{2028}", "\u{2029}")
  list = ["# known", "1 = 2001 AA # one", "2001 AA = 2002 AA #", "2002 AA = 2003 AA"].join(end)
  expect principal(list, "2003 AA") == "(1)"
}

test "without a number, the principal is the first in true sequence" {
  expect principal("2007 TA2 = 2007 TZ1 = 2007 TA10", "2007 TA10") == "2007 TZ1"
}

test "lines that share nothing stay apart" {
  expect principal("1 = 2001 AA\n2 = 2002 AA\n2003 AA", "2002 AA") == "(2)"
  expect principal("1 = 2001 AA\n2 = 2002 AA\n2003 AA", "2003 AA") == "2003 AA"
}

test "an unreadable alias fails the list" {
  expect parse(
    each("433 = Eros", "433 =", "= 433", "1 == 2", "100,345", "1 = k07tf8a")
  ) fails UnreadableAliases { .. }
}

test "a catalog form links its number and designation, to each other and to the rest of its line" {
  form = each("433 Eros (A898 PA)", "433 (A898 PA)", "(433) A898 PA")
  expect principal(form, "A898 PA") == "(433)"
  list = each("{form} = 1956 PC", "(1956 PC)={form}", "(433) Eros = 1956 PC\n1956 PC = (A898 PA)")
  expect principal(list, each("A898 PA", "1956 PC")) == "(433)"
}

test "a shared name links nothing, and aliases may contradict each other" {
  expect principal("(1566) Icarus\n(1656) Icarus", "1656") == "(1656)"
  expect principal("433 Eros (1956 PC)\n(433) Erso\n434 (1956 PC)", "434") == "(433)"
}

test "a name by itself fails the list, even if the list gives it a number" {
  expect parse(each("(433) Eros\nEros", "(433) Eros = Eros")) fails UnreadableAliases { .. }
}

test "a catalog form gives its name to its own number, and to no other" {
  given = parse("434 = (433) Eros = 435\n1956 PC = 433 EROS (A898 PA) = (433) Amor").names
  expect given.numbers_of(each("eros", "Amor"))
    == proper_names.Extremes { lowest: 433, highest: 433 }
  expect given.first_name_of(433) == "Eros"
  expect given.first_name_of(each(434, 435)) is none
}

test "a name may go to several numbers" {
  given = parse("(1600) Icarus\n(1656) icarus = (1566) ICARUS\n(1610) Icarus").names
  expect given.numbers_of("Icarus") == proper_names.Extremes { lowest: 1566, highest: 1656 }
  expect given.gives("Icarus", 1600) and not given.gives("Icarus", 1601)
}
