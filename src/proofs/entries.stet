// Why splitting at LF and CR LF, and then at CR, finds the lines.
part of entries

spec fn split_twice(list: [u8]) -> [[u8]] { list.line_list().flat_map(line => line.parts('\r')) }

proof fn splitting_twice_finds_the_lines(list: [u8]) {
  decreases list.size
  claim split_twice(list) == typed_lines(list) + if list.last() == '\r' { [""] } else { [] }

  if list.find_where(byte => byte == '\n' or byte == '\r') is some(end) {
    spec is_crlf = list[end] == '\r' and list.get(end + 1) == '\n'
    spec rest = list[end + if is_crlf { 2 } else { 1 }..]
    splitting_twice_finds_the_lines(rest)
    if is_crlf or list[end] == '\n' {
      prove list.line_list() == [list[..end]] + rest.line_list()
      flat_map_join([list[..end]], rest.line_list(), line => line.parts('\r'))
      parts_one(list[..end], '\r')
    } else if rest.size == 0 {
      prove list.line_list() == [list]
      parts_join(list[..end], '\r', rest)
    } else {
      a_lone_cr_ends_a_line(list[..end], rest)
      prove list == list[..end] + ['\r'] + rest
    }
  } else if list.size > 0 {
    prove list.line_list() == [list]
    parts_one(list, '\r')
  }
}

proof fn a_lone_cr_ends_a_line(first: [u8], rest: [u8]) {
  require not first.has('\n'), not first.has('\r'), rest.size > 0, rest[0] != '\n'
  claim split_twice(first + ['\r'] + rest) == [first] + split_twice(rest)

  spec list = first + ['\r'] + rest
  spec (next, others) = (rest.line_list()[0], rest.line_list()[1..])
  prove list.find_or_end('\n') == first.size + 1 + rest.find_or_end('\n')
  prove list.line_list() == [first + ['\r'] + next] + others
  parts_join(first, '\r', next)
  flat_map_join([first + ['\r'] + next], others, line => line.parts('\r'))
  flat_map_join([next], others, line => line.parts('\r'))
}

proof fn lines_skip_a_bom(list: Str) {
  claim list.lines() == without_bom(list).line_list()

  if list.starts_with("\u{feff}") {
    prove list.bytes.find_or_end('\n') == 3 + without_bom(list).find_or_end('\n')
  }
}
