// Reconciles a night's entries into rows, each with its marks and its comments.
import time
import ./aliases { Aliases }
import ./designation { Designation, is_before }
import ./entries { Entry }
import ./marks { Evidence, is_future }
import ./targets { Target }

part proofs/reconciliation

// `target` is printed as both TARGET and PACKED, and is none in the row of an unreadable entry.
// `marks` say what looks wrong with the row.
pub data Row { target: Designation?, entries: List<Entry>, marks: List<Text> }

pub fn Row.is_asteroid(self) -> Bool { @target is not none }

// Returns the entries' comments in the order typed, without empty or repeated ones.
pub fn Row.comments(self) -> List<Text> {
  claim result == first_comments(@entries)

  var found = Set<Text>()
  for at, entry in @entries {
    invariant found.keys() == first_comments(@entries[..at])

    comment = entry.comment()
    if not comment.is_empty() { found.add(comment) }
  }

  found.into_list()
}

spec fn first_comments(listed: [Entry]) -> [Text] {
  // No comment is lost, and none comes from anywhere but these entries.
  claim every entry in listed { entry.comment() == "" or result.has(entry.comment()) }
  claim every comment in result {
    comment != "" and any entry in listed { entry.comment() == comment }
  }

  last = listed.last() else return []
  earlier = first_comments(listed[..listed.size - 1])
  comment: Text = last.comment()
  if comment == "" or earlier.has(comment) { earlier } else { earlier + [comment] }
}

// The rules that these claims carry are numbered as in NOTES.md. The claims in layout.stet go on
// from each row's `target` to what's printed.
pub fn rows(given: [Entry], aliases: Aliases, today: time.Date) -> List<Row> {
  // Rule 6: each entry comes as often as it was listed, and no row is made up.
  claim is_permutation(result.flat_map(row => row.entries), given)
  claim every row in result { row.entries.size > 0 }

  // Rules 8 and 10: a readable entry is in its own asteroid's row. An unreadable one stands alone,
  // is marked, and is given no target.
  claim every row in result {
    every entry in row.entries {
      if entry.designation() is some(typed) {
        row.target is some(target) and aliases.principal(target) == aliases.principal(typed)
      } else {
        row.target is none and row.entries.size == 1 and row.marks.size > 0
      }
    }
  }

  // Rules 8 and 9: an asteroid's row has all its entries, in the order typed, and the target that
  // they call for.
  claim every row in result {
    if row.target is some(target) {
      row.entries == targets.entries_for(aliases.principal(target), given, aliases)
        and targets.is_designation_for(target, row.entries, aliases)
    }
  }

  // Rule 9: an asteroid that's listed by number is printed under a number that was listed. This
  // follows from the claim above, and stays to state the rule, however a target comes to be chosen.
  claim every row in result {
    if any entry in row.entries { entry.designation() is some(:numbered(_)) } {
      row.target is some(:numbered(_))
        and any entry in row.entries { entry.designation() == row.target }
    }
  }

  // Rules 7 and 8: the rows are in true sequence, unreadable ones last, and no asteroid has two.
  claim every later in 0..result.size {
    every earlier in 0..later {
      if result[later].target is some(second) {
        result[earlier].target is some(first)
          and is_before(first, second)
          and aliases.principal(first) != aliases.principal(second)
      }
    }
  }

  // Rule 10: a target whose half-month hasn't begun is always marked, wherever it came from.
  claim every row in result {
    if row.target is some(target) and is_future(target, today) { row.marks.size > 0 }
  }

  merged = targets.merge(given, aliases)
  evidence = Evidence(given, merged, aliases, today)
  asteroid_rows = merged.map(target => target_row(target, evidence))
  unreadable = given.filter(entry => entry.designation() is none)
  unreadable_rows = unreadable.map(entry => unreadable_row(entry, evidence))

  proof no_entry_is_lost_or_repeated(given, aliases, merged, asteroid_rows, unreadable_rows)
  asteroid_rows + unreadable_rows
}

// An asteroid has a comment exactly when it was typed beside one of that asteroid's designations.
pub proof fn comments_stay_with_their_asteroid(
  given: [Entry],
  aliases: Aliases,
  today: time.Date,
  comment: Text,
) {
  require comment != ""
  claim every row in rows(given, aliases, today) {
    if row.comments() returns comments {
      if row.target is some(target) {
        comments.has(comment) == any entry in given {
          entry.comment() == comment
            and entry.designation() is some(typed)
            and aliases.principal(typed) == aliases.principal(target)
        }
      }
    }
  }
}

fn target_row(target: Target, evidence: Evidence) -> Row {
  claim result.target == target.designation and result.entries == target.entries
  claim if is_future(target.designation, evidence.today) { result.marks.size > 0 }

  Row { target: target.designation, entries: target.entries, marks: evidence.target_marks(target) }
}

fn unreadable_row(entry: Entry, evidence: Evidence) -> Row {
  claim result.target is none and result.entries == [entry] and result.marks.size == 1

  Row { target: none, entries: [entry], marks: [evidence.unreadable_mark(entry)] }
}
