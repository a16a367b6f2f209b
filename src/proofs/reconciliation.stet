// Why the rows hold each entry exactly as often as it was listed.
part of reconciliation

proof fn no_entry_is_lost_or_repeated(
  given: [Entry],
  aliases: Aliases,
  merged: [Target],
  asteroid_rows: [Row],
  unreadable_rows: [Row],
) {
  spec unreadable = given.filter(entry => entry.designation() is none)

  require every entry in given {
    entry.designation() is none or has_target(entry, merged, aliases)
  }

  require are_distinct_targets(merged, given, aliases)
  require asteroid_rows.size == merged.size,
    every at, row in asteroid_rows { row.entries == merged[at].entries }
  require unreadable_rows.size == unreadable.size
  require every at, row in unreadable_rows { row.entries == [unreadable[at]] }

  claim is_permutation((asteroid_rows + unreadable_rows).flat_map(row => row.entries), given)

  flat_map_same(asteroid_rows, row => row.entries, merged, target => target.entries)
  prove unreadable_rows.flat_map(row => row.entries) == unreadable
  prove every entry: Entry {
    (merged.flat_map(target => target.entries) + unreadable).count_of(entry)
      == given.count_of(entry)
  } by {
    counted_in_its_own_target(entry, merged, given, aliases)
  }
}

spec fn has_target(entry: Entry, merged: [Target], aliases: Aliases) -> Bool {
  entry.designation() is some(typed) and any target in merged {
    aliases.principal(target.designation) == aliases.principal(typed)
  }
}

spec fn are_distinct_targets(merged: [Target], given: [Entry], aliases: Aliases) -> Bool {
  every at, target in merged {
    target.entries == targets.entries_for(aliases.principal(target.designation), given, aliases)
      and every earlier in 0..at {
        aliases.principal(merged[earlier].designation) != aliases.principal(target.designation)
      }
  }
}

proof fn counted_in_its_own_target(
  entry: Entry,
  merged: [Target],
  given: [Entry],
  aliases: Aliases,
) {
  require are_distinct_targets(merged, given, aliases)
  claim merged.flat_map(target => target.entries).count_of(entry)
    == if has_target(entry, merged, aliases) { given.count_of(entry) } else { 0 }

  if merged.last() is some(last) {
    spec others = merged[..merged.size - 1]
    counted_in_its_own_target(entry, others, given, aliases)
  }
}
