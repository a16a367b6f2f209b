// Reads the forms that catalogs use: (433) Eros, 99942 Apophis (2004 MN4), 163899 (2003 SD220),
// (101955) 1999 RQ36 and (2024 YR4).
import ./designation { Designation }
import ./forms
import ./proper_names
import ./readable

// `meant` is the part that the whole stands for, and `spelling` is how that part was typed. A
// number may come with a name, and with a provisional or survey designation.
pub data Parts {
  meant: Designation,
  spelling: Str,
  name: Str? = none,
  unnumbered: Designation? = none,
}

// This reads a plain designation too, as a form with just one part.
pub fn parse(text: Str) -> Parts? {
  if forms.parse(text) is some(meant) { return Parts { meant, spelling: text } }
  if inside_parentheses(text) is some(spelling) and parse_unnumbered(spelling) is some(meant) {
    return Parts { meant, spelling }
  }

  parse_numbered(text)
}

fn parse_numbered(text: Str) -> Parts? {
  (spelling, some(rest)) = text.cut(' ') else return none
  meant = try readable.parse(spelling)  // Only a number has no space in it.
  has_parentheses = spelling.starts_with("(")

  if inside_parentheses(rest) is some(inside) {
    return Parts { meant, spelling, unnumbered: try parse_unnumbered(inside) }
  }

  if has_parentheses and parse_unnumbered(rest) is some(unnumbered) {
    return Parts { meant, spelling, unnumbered }
  }

  (name, after_name) = rest.cut_text(" (")
  if not proper_names.is_name(name) { return none }
  if after_name is some(last) {
    unnumbered = try parse_unnumbered(try last.strip_suffix(")"))
    return Parts { meant, spelling, name, unnumbered }
  }

  // Otherwise a slip such as 2019 Ok or 2007 TAl would pass for a number and its name.
  if not has_parentheses and name.bytes is not ['A'..='Z', 'a'..='z', 'a'..='z', ..] { return none }
  Parts { meant, spelling, name }
}

fn parse_unnumbered(text: Str) -> Designation? {
  found = try readable.parse(text)
  if found is :numbered(_) { none } else { found }
}

fn inside_parentheses(text: Str) -> Str? { (try text.strip_prefix("(")).strip_suffix(")") }
