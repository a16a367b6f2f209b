// An entry is one target as it was typed, in a list or on the command line, and what it stands for.
import unicode
import ./aliases { Aliases }
import ./designation { Designation }
import ./diagnosis
import ./forms
import ./joining
import ./lines
import ./lookup { Meaning }

// An entry from the command line has no line number.
pub type Entry {
  pub readonly line_number: Int?,
  pub readonly text: Text,
  pub readonly with_comment: Text,
  pub readonly meaning: Meaning,
}
  // A plain designation only ever stands for itself, whatever the aliases say.
  claim if forms.parse(@text) is some(plain) { @meaning == :asteroid(plain) }

pub fn Entry.new(line_number: Int?, text: Str, with_comment: Str, aliases: Aliases) -> Entry {
  Entry { line_number, text, with_comment, meaning: lookup.meaning(text, aliases) }
}

pub fn Entry.designation(self) -> Designation? {
  if @meaning is :asteroid(found) { found } else { none }
}

// This is empty if the entry has no comment.
pub fn Entry.comment(self) -> Str {
  claim if @with_comment.find('#') is some(at) {
    result == unicode.trim(@with_comment[at + 1..])
  } else {
    result == ""
  }

  unicode.trim(@with_comment.cut('#').1 else "")
}

pub fn Entry.why_unreadable(self) -> Text {
  :unreadable(fault) = @meaning else panic("a readable entry has no fault")
  diagnosis.reason(@text, fault)
}

pub fn from_list(list: Str, aliases: Aliases) -> List<Entry> {
  claim result.size == lines.with_content(list).size
  claim every at, line in lines.with_content(list) {
    result[at].line_number == line.number
      and result[at].text == line.text
      and result[at].with_comment == line.whole
      and result[at].meaning == lookup.meaning(line.text, aliases)
  }

  // A line that holds just a designation, up to any comment, is read as that designation.
  claim every at, typed in lines.split_lines(list) {
    if forms.parse(typed[..typed.find_or_end('#')]) is some(meant) {
      any entry in result { entry.line_number == at + 1 and entry.designation() == meant }
    }
  }

  lines.with_content(list).map(line => Entry(line.number, line.text, line.whole, aliases))
}

pub fn from_arguments(arguments: [Text], aliases: Aliases) -> List<Entry> {
  claim result.size == joining.entry_texts(arguments).size
  claim every at, text in joining.entry_texts(arguments) { result[at].text == text }
  claim every entry in result { entry.meaning == lookup.meaning(entry.text, aliases) }

  joining.entry_texts(arguments).map(text => Entry(none, text, text, aliases))
}
