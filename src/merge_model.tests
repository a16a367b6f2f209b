// A slow model of merging, which shares nothing with the code. A test has a few designations in
// true sequence, with the permanent numbers first, and the model knows each by its position there.

// Returns, for each of `count` designations, the first that a chain of alias lines joins it to.
pub fn first_linked(count: Size, alias_lines: [List<Int>]) -> List<Int> {
  var firsts = List.filled_by(count, at => Int(at))
  for line in alias_lines {
    joined = line.map(at => firsts[at])
    lowest = joined.min() else continue
    firsts = firsts.map(first => if joined.has(first) { lowest } else { first })
  }

  firsts
}

// Returns each designation's TARGET: the lowest listed number that it's linked to, or else the
// first of its chain. `firsts` comes from `first_linked`.
pub fn target_of_each(firsts: [Int], listed_numbers: [Int]) -> List<Int> {
  firsts.map(first => listed_numbers.filter(number => firsts[number] == first).min() else first)
}
