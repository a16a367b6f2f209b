import ./forms

fn explained(text: Str) -> Text {
  explain(forms.parse(text) else panic("not a designation")).trim_suffix("\n")
}

test "a provisional designation, in either form" {
  expect explained(each("2007 TA418", "K07Tf8A")) == """
    2007 TA418 is a provisional designation, packed as K07Tf8A
      K07  year 2007 (K is 20)
      T    half-month: October 1-15
      f8   418 trips through the alphabet (f is 41)
      A    order letter 1 of 25 (I is skipped)
      It's number 10,451 in its half-month: 418 x 25 + 1.
    """
}

test "an extended provisional designation" {
  expect explained("_QC0aEM") == """
    2026 CZ6190 is a provisional designation, packed as _QC0aEM
      _     the extended form, which starts at number 15,501 in a half-month
      Q     year 2026 (Q is 26)
      C     half-month: February 1-15
      0aEM  add 139,274, in base 62 (0-9, A-Z, a-z)
            which makes 6,190 trips through the alphabet, and order letter 25 of 25 (I is skipped)
      It's number 154,775 in its half-month: 6190 x 25 + 25.
    """
}

test "permanent numbers" {
  expect explained("433") == """
    (433) is a permanent number, packed as 00433
      00433  the number, in five digits
    """
  expect explained("a0017") == """
    (360017) is a permanent number, packed as a0017
      a     36 ten-thousands (A-Z are 10-35, a-z are 36-61)
      0017  the last four digits
    """
  expect explained("~AZaz") == """
    (3140113) is a permanent number, packed as ~AZaz
      ~     start at 620,000
      AZaz  add 2,520,113, in base 62 (0-9, A-Z, a-z)
    """
}

test "a survey designation" {
  expect explained("PLS2040") == """
    2040 P-L is a survey designation, packed as PLS2040
      PLS   the Palomar-Leiden survey of 1960
      2040  its object 2040
    """
}

test "the parts that are explained make up the packed form" (designation: Designation) {
  text = explain(designation)
  parts = text.lines()[1..].map(line => line[2..].cut(' ').0).filter(part => part != "It's")
  expect parts.join("") == packed.write(designation)
}
