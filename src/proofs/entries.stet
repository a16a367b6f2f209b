// Why splitting at LF and CR LF, and then at CR, finds the lines.
part of entries

spec fn split_twice(list: [u8]) -> [[u8]] { list.line_list().flat_map(line => line.parts('\r')) }

proof fn splitting_twice_finds_the_lines(list: [u8]) {
  decreases list.size
  claim split_twice(list) == typed_lines(list) + if list.last() == '\r' { [""] } else { [] }

  if list.find_where(byte => byte == '\n' or byte == '\r') is some(end) {
    spec is_crlf = list[end] == '\r' and list.get(end + 1) == '\n'
    spec rest = list[end + if is_crlf { 2 } else { 1 }..]
    splitting_twice_finds_the_lines(rest)
    if is_crlf or list[end] == '\n' {
      parts_one(list[..end], '\r')
    } else if rest.size > 0 {
      a_lone_cr_ends_a_line(list[..end], rest)
    }
  }
}

proof fn a_lone_cr_ends_a_line(first: [u8], rest: [u8]) {
  require not first.has('\n'), not first.has('\r'), rest.size > 0, rest[0] != '\n'
  claim split_twice(first + ['\r'] + rest) == [first] + split_twice(rest)

  spec list = first + ['\r'] + rest
  spec (next, others) = (rest.line_list()[0], rest.line_list()[1..])
  prove list.find_or_end('\n') == first.size + 1 + rest.find_or_end('\n')
  prove list.line_list() == [first + ['\r'] + next] + others
  flat_map_join([first + ['\r'] + next], others, line => line.parts('\r'))
  flat_map_join([next], others, line => line.parts('\r'))
}

proof fn lines_skip_a_bom(list: Str) { claim list.lines() == without_bom(list).line_list() }

proof fn halves_are_recognized(whole: Str, first: Str, second: Str) {
  require whole.bytes == first.bytes + [' '] + second.bytes, forms.parse(whole) is not none
  claim is_split_designation(first, second) and starts_an_entry(first)

  prove whole[first.size] == ' '
  prove first.size == 4
}

proof fn split_designations_are_recognized(typed: [Text], at: Size) {
  claim every whole: Text {
    if is_split_at(typed, at, whole) {
      is_split_designation(typed[at - 1], typed[at]) and starts_an_entry(typed[at - 1])
    }
  } by {
    if is_split_at(typed, at, whole) { halves_are_recognized(whole, typed[at - 1], typed[at]) }
  }
}

// What `texts` holds after the first `count` arguments. Only its last item can still grow.
spec fn are_gathered(texts: [Text], typed: [Text], count: Size) -> Bool {
  last = texts.last() else return count == 0
  previous = typed.get(count - 1) else return false
  (last == previous or (last.size > 4 and not starts_an_entry(previous)))
    and (every done in 0..count {
      if stands_alone(typed, done) {
        texts[..texts.size - 1].has(typed[done]) or (done == count - 1 and last == previous)
      }
    })
    and every done in 1..count {
      every whole: Text {
        if is_split_at(typed, done, whole) { texts.has(whole) and whole.size > 4 }
      }
    }
}
