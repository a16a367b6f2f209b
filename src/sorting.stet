// Puts entries in true sequence.
import ./designation { Designation, is_before }
import ./entries { Entry }

// Unreadable entries go last. Ties keep the order that they were typed in.
pub fn in_sequence(given: [Entry]) -> List<Entry> {
  claim is_permutation(result, given)
  claim every later in 0..result.size {
    every earlier in 0..later {
      may_precede(result[earlier].designation(), result[later].designation())
    }
  }

  claim keeps_ties(result, given, (a, b) => not may_precede(b.designation(), a.designation()))

  given.sorted_by(entry => match entry.designation() {
    some(found) => (false, found.sequence_key())
    none => (true, (0, 0, 0, 0))
  })
}

spec fn may_precede(earlier: Designation?, later: Designation?) -> Bool {
  second = later else return true
  earlier is some(first) and not is_before(second, first)
}
