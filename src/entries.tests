import ./forms { Form }
import ./test_setup { no_aliases }

test "comments and blank lines are skipped, whatever ends the lines" {
  list = ["# tonight", "", " 433\t# Eros", "oops\u{a0}", "K07Tf8A"].join(each("\n", "\r\n", "\r"))
  found = from_list(list, no_aliases)
  expect found.map(entry => entry.text) == ["433", "oops", "K07Tf8A"]
  expect found.filter_map(entry => entry.line_number) == [3, 4, 5]
  expect found[0].with_comment == "433\t# Eros"
}

type Blank = none_at_all | space | tab | no_break_space
type Ending = lf | crlf | cr | vertical_tab | form_feed | nel | line_separator | paragraph_separator
type Content = designation(Designation, Form) | oops | nothing
data TypedLine { before: Blank, content: Content, after: Blank, has_comment: Bool, ending: Ending }

table blank_text(blank: Blank) -> Str {
  :none_at_all    => ""
  :space          => " "
  :tab            => "\t"
  :no_break_space => "\u{a0}"
}

table ending_text(ending: Ending) -> Str {
  :lf                  => "\n"
  :crlf                => "\r\n"
  :cr                  => "\r"
  :vertical_tab        => "\u{b}"
  :form_feed           => "\u{c}"
  :nel                 => "\u{85}"
  :line_separator      => "\u{2028}"
  :paragraph_separator => "\u{2029}"
}

test "a list that's built from values reads back as them" (typed: List<TypedLine>) {
  var list = "", expected = List<(Int?, Text, Designation?)>()
  for at, line in typed {
    (text, meant): (Text, Designation?) = match line.content {
      :designation(found, form) => (form.write(found), found)
      :oops => ("o ps", none)
      :nothing => ("", none)
    }

    if text != "" { expected.push((at + 1, text, meant)) }

    comment = if line.has_comment { "#433 # Å … 1" } else { "" }
    whole = "{blank_text(line.before)}{text}{blank_text(line.after)}{comment}"

    // An empty line's LF would join the CR before it, to make one ending.
    if list.ends_with("\r") and whole == "" and line.ending == :lf { list.add(" ") }
    list.add("{whole}{ending_text(line.ending)}")
  }

  expect from_list(each("", "\u{feff}") + list.trim_suffix(each("", "\n")), no_aliases)
      .map(entry => (entry.line_number, entry.text, entry.designation()))
    == expected
}

test "a comma or a space doesn't separate two entries" {
  found = from_list("1{each(",", " ")}2", no_aliases)
  expect found.size == 1 and found[0].designation() is none
}
