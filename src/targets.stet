// Merges the entries that stand for the same asteroid.
import ./aliases { Aliases }
import ./designation { Designation, is_before }
import ./entries { Entry }

// `designation` is printed as the TARGET. It needn't be the asteroid's principal, which is only the
// key that its entries are merged by.
pub data Target { designation: Designation, entries: List<Entry> }

// Unreadable entries are in no target, since nothing says which asteroid they stand for.
pub fn merge(given: [Entry], aliases: Aliases) -> List<Target> {
  // No readable entry is lost.
  claim every entry in given {
    if entry.designation() is some(typed) {
      any target in result {
        aliases.principal(target.designation) == aliases.principal(typed)
          and target.entries.has(entry)
      }
    }
  }

  // Nothing is misfiled, made up or repeated: a target has just its own entries, in the order
  // typed.
  claim every target in result {
    target.entries.size > 0
      and target.entries == entries_for(aliases.principal(target.designation), given, aliases)
  }

  claim every target in result {
    is_designation_for(target.designation, target.entries, aliases)
  }

  // The targets are in sequence, and no asteroid comes twice.
  claim every later in 0..result.size {
    every earlier in 0..later {
      is_before(result[earlier].designation, result[later].designation)
        and aliases.principal(result[earlier].designation)
          != aliases.principal(result[later].designation)
    }
  }

  groups = by_principal(given, aliases)
  choices = groups.map((principal, group) => (lowest_number(group) else principal, principal))

  // Copying the entries after the sort lays them out in memory in the order that they're read.
  sorted = choices.sorted_by(((designation, _)) => designation.sequence_key())
  sorted.map(((designation, principal)) => Target { designation, entries: groups[principal] })
}

// A target goes by its lowest listed number, or else by the first of its aliases in sequence.
pub spec fn is_designation_for(chosen: Designation, listed: [Entry], aliases: Aliases) -> Bool {
  if has_number(listed) {
    is_lowest_number(chosen, listed)
  } else {
    aliases.principal(chosen) == chosen
  }
}

spec fn has_number(listed: [Entry]) -> Bool {
  any entry in listed { entry.designation() is some(:numbered(_)) }
}

spec fn is_lowest_number(chosen: Designation, listed: [Entry]) -> Bool {
  :numbered(lowest) = chosen else return false
  if not any entry in listed { entry.designation() == chosen } { return false }
  every entry in listed {
    if entry.designation() is some(:numbered(number)) { lowest <= number }
  }
}

fn lowest_number(listed: [Entry]) -> Designation? {
  claim if result is some(chosen) {
    is_lowest_number(chosen, listed)
  } else {
    not has_number(listed)
  }

  first = listed.filter_map(entry => entry.designation()).min_by(typed => typed.sequence_key())
  if first is some(:numbered(number)) { :numbered(number) } else { none }
}

pub spec fn entries_for(principal: Designation, given: [Entry], aliases: Aliases) -> [Entry] {
  given.filter(
    entry => entry.designation() is some(typed) and aliases.principal(typed) == principal
  )
}

fn by_principal(given: [Entry], aliases: Aliases) -> Map<Designation, List<Entry>> {
  claim every entry in given { is_filed(entry, result, aliases) }
  claim every principal, group in result {
    group.size > 0 and group == entries_for(principal, given, aliases)
  }

  var groups = Map<Designation, List<Entry>>()
  for at, entry in given {
    invariant every done in 0..at { is_filed(given[done], groups, aliases) }
    invariant every _, group in groups { group.size > 0 }
    invariant every principal: Designation {
      (groups.get(principal) else []) == entries_for(principal, given[..at], aliases)
    }

    typed = entry.designation() else continue
    groups.get_or_insert(aliases.principal(typed), []).push(entry)
  }

  groups
}

spec fn is_filed(entry: Entry, groups: Map<Designation, List<Entry>>, aliases: Aliases) -> Bool {
  typed = entry.designation() else return true
  groups.get(aliases.principal(typed)) is some(group) and group.has(entry)
}
