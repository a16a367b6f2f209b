// Reconciles a night's entries into rows, each with its marks and its comments.
import time
import ./aliases { Aliases }
import ./designation { is_before }
import ./entries { Entry }
import ./forms { Form }
import ./marks { Evidence }
import ./packed
import ./printing { is_printable_ascii }
import ./readable
import ./targets { Target }

part proofs/reconciliation

// `marks` say what looks wrong with the row.
pub data Row { readable: Text, packed: Text, entries: List<Entry>, marks: List<Text> }

pub fn Row.is_asteroid(self) -> Bool { @packed != "?" }

pub fn Row.written(self, form: Form) -> Str {
  match form {
    :readable => @readable
    :packed => @packed
  }
}

// Returns the entries' comments in the order typed, without empty or repeated ones.
pub fn Row.comments(self) -> List<Text> {
  claim result == first_comments(@entries)

  var found = Set<Text>()
  for at, entry in @entries {
    invariant found.keys() == first_comments(@entries[..at])

    comment = entry.comment()
    if not comment.is_empty() { found.add(comment) }
  }

  found.into_list()
}

spec fn first_comments(listed: [Entry]) -> [Text] {
  // No comment is lost, and none comes from anywhere but these entries.
  claim every entry in listed { entry.comment() == "" or result.has(entry.comment()) }
  claim every comment in result {
    comment != "" and any entry in listed { entry.comment() == comment }
  }

  last = listed.last() else return []
  earlier = first_comments(listed[..listed.size - 1])
  comment: Text = last.comment()
  if comment == "" or earlier.has(comment) { earlier } else { earlier + [comment] }
}

// The claims give their rules' numbers in NOTES.md.
pub fn rows(given: [Entry], aliases: Aliases, today: time.Date) -> List<Row> {
  // Rule 6: each entry comes as often as it was listed, and no row is made up.
  claim is_permutation(result.flat_map(row => row.entries), given)
  claim every row in result { row.entries.size > 0 }

  // Rules 8 and 9: an asteroid's row has just its own entries, and the TARGET that they call for.
  claim every row in result {
    if packed.parse(row.packed) is some(printed) {
      row.entries == targets.entries_for(aliases.principal(printed), given, aliases)
        and targets.is_designation_for(printed, row.entries, aliases)
    }
  }

  // Rules 7 and 8: the rows are in true sequence, no asteroid has two, and unreadable ones are
  // last.
  claim every later in 0..result.size {
    every earlier in 0..later {
      if packed.parse(result[later].packed) is some(second) {
        packed.parse(result[earlier].packed) is some(first)
          and is_before(first, second)
          and aliases.principal(first) != aliases.principal(second)
      }
    }
  }

  // Rules 1 and 6: TARGET and PACKED are both the asteroid of each entry in the row. An unreadable
  // entry stands alone, is marked, and is given no designation.
  claim every row in result {
    every entry in row.entries {
      if entry.designation() is some(typed) {
        packed.parse(row.packed) is some(printed)
          and readable.parse(row.readable) == printed
          and aliases.principal(printed) == aliases.principal(typed)
      } else {
        row.readable == "?" and row.packed == "?" and row.entries.size == 1 and row.marks.size > 0
      }
    }
  }

  // Rule 10: a TARGET whose half-month hasn't begun is always marked, wherever it came from.
  claim every row in result {
    if readable.parse(row.readable) is some(:provisional(p)) and p.dates().0 > today {
      row.marks.size > 0
    }
  }

  // This follows from `is_designation_for`. It stays to state rule 9 by itself, so that no change
  // to that can print an asteroid under a number that wasn't listed.
  claim every row in result {
    if any entry in row.entries { entry.designation() is some(:numbered(_)) } {
      packed.parse(row.packed) is some(:numbered(_))
        and any entry in row.entries { entry.designation() == packed.parse(row.packed) }
    }
  }

  // These state no rule, and are here for the proofs about the queue's lines.
  claim every row in result {
    is_printable_ascii(row.readable) and is_printable_ascii(row.packed)
  }

  claim every row in result {
    every entry in row.entries { row.is_asteroid() == (entry.designation() is not none) }
  }

  merged = targets.merge(given, aliases)
  evidence = Evidence(given, merged, aliases, today)
  asteroid_rows = merged.map(target => target_row(target, evidence))
  unreadable = given.filter(entry => entry.designation() is none)
  unreadable_rows = unreadable.map(entry => unreadable_row(entry, evidence))

  proof no_entry_is_lost_or_repeated(given, aliases, merged, asteroid_rows, unreadable_rows)
  asteroid_rows + unreadable_rows
}

// An asteroid has a comment exactly when it was typed beside one of that asteroid's designations.
pub proof fn comments_stay_with_their_asteroid(
  given: [Entry],
  aliases: Aliases,
  today: time.Date,
  comment: Text,
) {
  require comment != ""
  claim every row in rows(given, aliases, today) {
    if row.comments() returns comments {
      if packed.parse(row.packed) is some(printed) {
        comments.has(comment) == any entry in given {
          entry.comment() == comment
            and entry.designation() is some(typed)
            and aliases.principal(typed) == aliases.principal(printed)
        }
      }
    }
  }
}

fn target_row(target: Target, evidence: Evidence) -> Row {
  claim readable.parse(result.readable) == target.designation
    and packed.parse(result.packed) == target.designation
  claim result.entries == target.entries
  claim is_printable_ascii(result.readable) and is_printable_ascii(result.packed)
  claim if target.designation is :provisional(p) and p.dates().0 > evidence.today {
    result.marks.size > 0
  }

  proof readable.reading_undoes_writing(target.designation)
  proof packed.unpacking_undoes_packing(target.designation)
  Row {
    readable: readable.write(target.designation),
    packed: packed.write(target.designation),
    entries: target.entries,
    marks: evidence.target_marks(target),
  }
}

fn unreadable_row(entry: Entry, evidence: Evidence) -> Row {
  claim result.readable == "?" and result.packed == "?" and packed.parse(result.packed) is none
  claim result.entries == [entry] and result.marks.size == 1

  Row { readable: "?", packed: "?", entries: [entry], marks: [evidence.unreadable_mark(entry)] }
}
