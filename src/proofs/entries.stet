// Why joining arguments keeps each designation whole.
part of entries

proof fn halves_are_recognized(whole: Str, first: Str, second: Str) {
  require whole.bytes == first.bytes + [' '] + second.bytes, forms.parse(whole) is not none
  claim is_split_designation(first, second) and starts_an_entry(first)

  prove whole[first.size] == ' '
  prove first.size == 4
}

proof fn split_designations_are_recognized(typed: [Text], at: Size) {
  claim every whole: Text {
    if is_split_at(typed, at, whole) {
      is_split_designation(typed[at - 1], typed[at]) and starts_an_entry(typed[at - 1])
    }
  } by {
    if is_split_at(typed, at, whole) { halves_are_recognized(whole, typed[at - 1], typed[at]) }
  }
}

// What `texts` holds after the first `count` arguments. Only its last item can still grow.
spec fn are_gathered(texts: [Text], typed: [Text], count: Size) -> Bool {
  last = texts.last() else return count == 0
  previous = typed.get(count - 1) else return false
  (last == previous or (last.size > 4 and not starts_an_entry(previous)))
    and (every done in 0..count {
      if stands_alone(typed, done) {
        texts[..texts.size - 1].has(typed[done]) or (done == count - 1 and last == previous)
      }
    })
    and every done in 1..count {
      every whole: Text {
        if is_split_at(typed, done, whole) { texts.has(whole) and whole.size > 4 }
      }
    }
}
