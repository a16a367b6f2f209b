test "comments and blank lines are skipped, whatever ends the lines" {
  list = ["# tonight", "", " 433\t# Eros", "oops\u{a0}", "K07Tf8A"].join(each("\n", "\r\n", "\r"))
  found = from_list(list)
  expect found.map(entry => entry.text) == ["433", "oops", "K07Tf8A"]
  expect found.filter_map(entry => entry.line_number) == [3, 4, 5]
  expect found[0].with_comment == "433\t# Eros"
}

test "a designation that the shell split is joined again, even with a slip in it" {
  found = from_arguments(["2007", "TA418", "2040", "P-L", "2007", "ti418", "1995 XA"])
  expect found.map(entry => entry.text) == ["2007 TA418", "2040 P-L", "2007 ti418", "1995 XA"]
}

test "a number isn't joined to a packed form" {
  expect from_arguments(["2007", each("PLS2040", "K07Tf8A", "k07tf8a", "A0345", "")]).size == 2
}
