// Reads the forms that catalogs use: (433) Eros, 99942 Apophis (2004 MN4), 163899 (2003 SD220),
// (101955) 1999 RQ36 and (2024 YR4).
import ./designation { Designation }
import ./forms
import ./proper_names
import ./readable

// `meant` is the part that the whole stands for, and `spelling` is how that part was typed. A
// number may come with a name, and with a provisional or survey designation.
pub data Parts {
  meant: Designation,
  spelling: Str,
  name: Str? = none,
  unnumbered: Designation? = none,
}

// This reads a plain designation too, as a form with just one part.
pub fn parse(text: Str) -> Parts? {
  // The parts make up the whole text, so none that could contradict the aliases is overlooked.
  claim if result is some(parts) { is_written_as(parts, text) }

  if forms.parse(text) is some(meant) { return Parts { meant, spelling: text } }
  if inside_parentheses(text) is some(spelling) and parse_unnumbered(spelling) is some(meant) {
    return Parts { meant, spelling }
  }

  parse_numbered(text)
}

spec fn is_written_as(parts: Parts, text: Str) -> Bool {
  first = parts.spelling
  is_readable = readable.parse(first) == parts.meant
  is_number = parts.meant is :numbered(_)
  if parts.name is none and parts.unnumbered is none {
    return (text == first and forms.parse(text) == parts.meant)
      or (is_readable and not is_number and text == "({first})")
  }

  if not (is_readable and is_number) or parts.unnumbered is some(:numbered(_)) { return false }
  if parts.name is some(name) and not proper_names.is_name(name) { return false }
  match (parts.name, parts.unnumbered) {
    (some(name), none) => text == "{first} {name}"
      and (first.starts_with("(") or name.bytes is ['A'..='Z', 'a'..='z', 'a'..='z', ..])
    (some(name), some(last)) => text == "{first} {name} ({readable.write(last)})"
    (none, some(last)) => text == "{first} ({readable.write(last)})"
      or (first.starts_with("(") and text == "{first} {readable.write(last)}")
    (none, none) => false
  }
}

fn parse_numbered(text: Str) -> Parts? {
  claim if result is some(parts) { is_written_as(parts, text) }

  (spelling, some(rest)) = text.cut(' ') else return none
  meant = try readable.parse(spelling)  // Only a number has no space in it.
  has_parentheses = spelling.starts_with("(")

  if inside_parentheses(rest) is some(inside) {
    return Parts { meant, spelling, unnumbered: try parse_unnumbered(inside) }
  }

  if has_parentheses and parse_unnumbered(rest) is some(unnumbered) {
    return Parts { meant, spelling, unnumbered }
  }

  (name, after_name) = rest.cut_text(" (")
  if not proper_names.is_name(name) { return none }
  if after_name is some(last) {
    unnumbered = try parse_unnumbered(try last.strip_suffix(")"))
    return Parts { meant, spelling, name, unnumbered }
  }

  // Otherwise a slip such as 2019 Ok or 2007 TAl would pass for a number and its name.
  if not has_parentheses and name.bytes is not ['A'..='Z', 'a'..='z', 'a'..='z', ..] { return none }
  Parts { meant, spelling, name }
}

fn parse_unnumbered(text: Str) -> Designation? {
  claim if result is some(found) { found is not :numbered(_) and readable.write(found) == text }

  found = try readable.parse(text)
  if found is :numbered(_) { none } else { found }
}

fn inside_parentheses(text: Str) -> Str? { (try text.strip_prefix("(")).strip_suffix(")") }
