// What counts as a proper name, such as Eros.
import unicode

// Two capitals or P-L would be the end of a designation, as in (2024) YR.
pub fn is_name(text: Str) -> Bool {
  text.chars.all(character => may_be_in_name(character))
    and text.chars.filter(character => unicode.is_letter(character)).size >= 2
    and not (text.starts_with(" ") or text.ends_with(" ") or text.contains("  "))
    and text.bytes is not ['A'..='Z', 'A'..='Z']
    and text != "P-L"
}

fn may_be_in_name(character: Char) -> Bool {
  unicode.is_letter(character)
    or character is ' ' | '\'' | '’' | '`' | '-' | '.' | '!' | '|'
    or unicode.category(character) is :nonspacing_mark | :spacing_mark | :enclosing_mark
}
