// Why joining arguments keeps each designation whole.
part of joining

proof fn halves_are_recognized(whole: Str, first: Str, second: Str) {
  require whole.bytes == first.bytes + [' '] + second.bytes, forms.parse(whole) is not none
  claim is_split_designation(first, second) and starts_an_entry(first)

  prove whole[first.size] == ' '
  prove first.size == 4
}

proof fn split_designations_are_recognized(typed: [Text], at: Size) {
  claim every whole: Text {
    if is_split_at(typed, at, whole) {
      is_split_designation(typed[at - 1], typed[at]) and starts_an_entry(typed[at - 1])
    }
  } by {
    if is_split_at(typed, at, whole) { halves_are_recognized(whole, typed[at - 1], typed[at]) }
  }
}

// No claim joins this argument to the one before it, even as the letters before a cycle count.
spec fn is_between_entries(typed: [Text], at: Size) -> Bool {
  not could_be_letters(typed, at)
    and not could_be_cycle_count(typed, at)
    and not could_be_cycle_count(typed, at + 1)
    and every whole: Text { not is_split_at(typed, at, whole) }
}

// `text` is the entry that the claims want this argument to be in.
spec fn belongs_in(text: Text, typed: [Text], at: Size) -> Bool {
  (if stands_alone(typed, at) { text == typed[at] })
    and (if could_be_letters(typed, at) { text.bytes == rejoined(typed, at) })
    and every whole: Text {
      if is_split_at(typed, at, whole) { text.bytes == rejoined(typed, at) }
    }
}

// What `texts` holds after the first `count` arguments.
spec fn are_gathered(texts: [Text], typed: [Text], count: Size) -> Bool {
  is_between_entries(typed, count) and every done in 0..count {
    any text in texts { belongs_in(text, typed, done) }
  }
}
