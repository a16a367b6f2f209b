// Words the marks on a target list's likely typing errors.
import time
import ./aliases { Aliases }
import ./catalog { Parts }
import ./designation { Designation, Number }
import ./entries { Entry }
import ./packed
import ./readable
import ./slips { Guess, Slip }
import ./targets { Target }

// What an entry is judged against. `targets` are in sequence. `disputed` has the principal of each
// designation that catalog forms give to more than one of them. `shared_names` has each such name,
// in lower case, and is none if the aliases give names, since they're then the judge.
pub type Evidence {
  listed: Set<Designation>,
  targets: [Target],
  disputed: Set<Designation>,
  shared_names: Set<Text>?,
  aliases: read Aliases,
  other_numbers: Map<Designation, List<Designation>>,
  pub readonly today: time.Date,
}

pub fn Evidence.new(
  given: [Entry],
  targets: [Target],
  aliases: Aliases,
  today: time.Date,
) -> Evidence {
  Evidence {
    listed: Set.of(given.filter_map(entry => entry.designation())),
    targets,
    disputed: in_several(targets, parts => aliases.principal(try parts.unnumbered)),
    shared_names: if aliases.names.is_empty() {
      in_several(targets, parts => parts.name?.lower_ascii())
    } else {
      none
    },
    aliases,
    other_numbers: aliases.other_numbers(),
    today,
  }
}

// Returns the keys that the catalog forms of more than one target have.
fn in_several<K: Key + Copy>(targets: [Target], key_of: fn(Parts) -> K?) -> Set<K> {
  var first_owners = Map<K, Designation>(), found = Set<K>()
  for target in targets {
    for entry in target.entries {
      parts = catalog.parse(entry.text) else continue
      key = key_of(parts) else continue
      if first_owners.get_or_insert(key, target.name) != target.name { found.add(key) }
    }
  }

  found
}

fn Evidence.supports(self, guess: Guess) -> Bool {
  @listed.has(guess.designation) or @aliases.mentions(guess.designation)
}

pub fn Evidence.unreadable_mark(self, entry: Entry) -> Text {
  guesses = slips.repairs(entry.text)

  // A milder repair mustn't hide a near miss that's on a list, as A890 AA would hide 1980 AA.
  near_misses = Slip.all.flat_map(slip => slip.undo(entry.text))
  var supported = List<Guess>()
  for guess in guesses + near_misses {
    if @supports(guess) { _ = supported.push_unique(guess) }
  }

  suggestion = slips.did_you_mean(if supported.is_empty() { guesses } else { supported })
  "Unreadable: {entry.why_unreadable()}.{suggestion}"
}

pub fn Evidence.target_marks(self, target: Target) -> List<Text> {
  claim if target.name is :provisional(p) and p.dates().0 > @today { result.size > 0 }

  var found = List<Text>()
  own_principal = @aliases.principal(target.name)
  if @other_numbers.get(own_principal) is some(numbers) {
    others = ([own_principal] + numbers).filter(number => number != target.name)
    names = others.map(number => readable.write(number)).join(", ")
    found.push("The aliases give this target more than one permanent number: also {names}.")
  }

  // This leaves out a name by itself, which has no near misses.
  typed = target.entries.filter_map(entry => catalog.parse(entry.text))
  var spellings = Set<Text>(), target_has_future_mark = false
  for parts in typed {
    invariant if target_has_future_mark { found.size > 0 }

    if spellings.has(parts.spelling) { continue }
    spellings.add(parts.spelling)

    if @future_mark(parts.spelling, parts.meant) is some(mark) {
      found.push(mark)
      if parts.meant == target.name { target_has_future_mark = true }
    }

    found.append(@near_miss_marks(parts.spelling, parts.meant))
  }

  for unnumbered in Set.of(typed.filter_map(parts => parts.unnumbered)) {
    principal = @aliases.principal(unnumbered)
    if principal == own_principal { continue }
    if not (@is_target(principal) or @disputed.has(principal)) { continue }
    (other, own) = (readable.write(unnumbered), readable.write(target.name))
    found.push("{other} is in another row, and no alias links it to {own}.")
  }

  found.append(match @shared_names {
    some(shared_names) => disagreeing_name_marks(typed, shared_names)
    none => @unconfirmed_name_marks(typed)
  })

  // The aliases may have named the target by a designation that wasn't typed.
  if not target_has_future_mark
      and @future_mark(readable.write(target.name), target.name) is some(mark) {
    found.push(mark)
  }

  found
}

fn Evidence.future_mark(self, text: Str, meant: Designation) -> Text? {
  :provisional(p) = meant else return none
  first_day = p.dates().0
  if first_day <= @today { return none }
  "{text} is from a half-month that doesn't begin until {first_day}."
}

fn disagreeing_name_marks(typed: [Parts], shared_names: Set<Text>) -> List<Text> {
  var found = List<Text>(), seen = Set<Text>()
  for parts in typed {
    name = parts.name else continue
    key = name.lower_ascii()
    if seen.has(key) { continue }
    if shared_names.has(key) { found.push("{name} is also the name in another row.") }
    seen.add(key)
  }

  if seen.size > 1 {
    found.push("This target is listed under more than one name.")
  }

  found
}

fn Evidence.unconfirmed_name_marks(self, typed: [Parts]) -> List<Text> {
  var found = List<Text>(), marked = Set<(Text, Number)>()
  for parts in typed {
    Parts { meant: :numbered(number), name: some(name), .. } = parts else continue
    key = (name.lower_ascii(), number)
    if @aliases.names.gives(name, number) or marked.has(key) { continue }
    marked.add(key)
    found.push("No alias gives the name {name} to {readable.write(parts.meant)}.")
  }

  found
}

// This finds any unnumbered asteroid by its principal. That's enough, since a catalog form whose
// designation is linked to another asteroid's number is unreadable.
fn Evidence.is_target(self, name: Designation) -> Bool {
  at = @targets.partition_point(target => target.name.sequence_key() < name.sequence_key())
  @targets.get(at)?.name == name
}

// A slip can turn one valid designation into another. One that the aliases mention is trusted,
// apart from the case of its packed form.
fn Evidence.near_miss_marks(self, text: Str, typed: Designation) -> List<Text> {
  is_known = @aliases.mentions(typed)
  if is_known and packed.parse(text) is none { return [] }

  var found = List<Text>()
  for slip in Slip.all {
    if not is_suspicious(slip, typed) { continue }
    if is_known and slip is not :wrong_case | :wrong_cases { continue }
    for guess in slip.undo(text).filter(each => @supports(each)) {
      if is_known and not @is_known_in_another_row(guess.designation, typed) { continue }
      source = if @listed.has(guess.designation) { "on this list" } else { "in the aliases" }
      found.push("{text} differs from {guess.text}, {source}, only by {slip.description}.")
    }
  }

  found
}

fn Evidence.is_known_in_another_row(self, other: Designation, own: Designation) -> Bool {
  @listed.has(other)
    and @aliases.mentions(other)
    and @aliases.principal(other) != @aliases.principal(own)
}

// Pairs such as (12) and (21), or 2007 TA1 and 2007 TA11, are too common to be worth a mark.
table is_suspicious(slip: Slip, typed: Designation) -> Bool {
  :wrong_case or :wrong_cases or :look_alike | _            => true
  :swapped                                   | :numbered(_) => false
  :swapped                                   | _            => true
  :extra_character                           | _            => false
}
