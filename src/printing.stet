// Keeps each printed line safe to show, and to one line.
import printf

// Replaces the control characters that a terminal would act on, apart from tabs. It replaces a byte
// order mark too, which would be ignored if it came first in a sorted list.
pub fn printable(text: Str) -> Text {
  claim every byte in result.bytes { byte == '\t' or (byte >= ' ' and byte != 127) }
  claim if is_printable_ascii(text) { result == text }

  visible = text.replace("\u{feff}", "\u{fffd}")
  parts = visible.split('\t').list()
  shown = parts.map(part => printf.replace_control_chars(part))
  shown.join("\t")
}

// Both forms of a designation are, so neither can break the line that it's printed on.
pub spec fn is_printable_ascii(line: [u8]) -> Bool {
  every byte in line { ' ' <= byte <= '~' }
}

pub spec fn as_lines(lines: [Text]) -> [u8] { lines.flat_map(line => line.bytes + ['\n']) }

// Printed lines are read back one for one.
pub proof fn lines_read_back(lines: [Text]) {
  require every line in lines { not line.has('\n') and not line.has('\r') }
  claim as_lines(lines).line_list() == lines.map(line => line.bytes)

  if lines.size > 0 {
    lines_read_back(lines[1..])
    flat_map_join([lines[0]], lines[1..], line => line.bytes + ['\n'])
    prove as_lines(lines) == lines[0].bytes + ['\n'] + as_lines(lines[1..])
  }
}
