// Words the marks on a target list's likely typing errors.
import time
import ./aliases { Aliases }
import ./catalog { Parts }
import ./designation { Designation, Number }
import ./entries { Entry }
import ./packed
import ./readable
import ./slips { Guess, Slip }
import ./targets { Target }

// What an entry is judged against. `targets` are in sequence. `disputed` has the principal of each
// designation that catalog forms give to more than one of them.
pub type Evidence {
  aliases: read Aliases,
  listed: Set<Designation>,
  targets: [Target],
  other_numbers: Map<Designation, List<Designation>>,
  disputed: Set<Designation>,
  name_rule: NameRule,
  pub readonly today: time.Date,
}

// If the aliases give any name at all, they judge the list's names. Otherwise those can only be
// compared with each other. `shared_names` are those that several targets have, in lower case.
type NameRule = aliases_confirm | rows_agree(shared_names: Set<Text>)

pub fn Evidence.new(
  given: [Entry],
  targets: [Target],
  aliases: Aliases,
  today: time.Date,
) -> Evidence {
  Evidence {
    aliases,
    listed: Set.of(given.filter_map(entry => entry.designation())),
    targets,
    other_numbers: aliases.other_numbers(),
    disputed: in_several(targets, parts => aliases.principal(try parts.unnumbered)),
    name_rule: if aliases.names.is_empty() {
      :rows_agree(in_several(targets, parts => parts.name?.lower_ascii()))
    } else {
      :aliases_confirm
    },
    today,
  }
}

// Returns the keys that the catalog forms of more than one target have.
fn in_several<K: Key + Copy>(targets: [Target], key_of: fn(Parts) -> K?) -> Set<K> {
  var first_owners = Map<K, Designation>(), found = Set<K>()
  for target in targets {
    for entry in target.entries {
      parts = catalog.parse(entry.text) else continue
      key = key_of(parts) else continue
      if first_owners.get_or_insert(key, target.designation) != target.designation {
        found.add(key)
      }
    }
  }

  found
}

// Returns the target's marks, in the order that they're printed.
pub fn Evidence.target_marks(self, target: Target) -> List<Text> {
  claim if is_future(target.designation, @today) { result.size > 0 }

  // This leaves out a name by itself, which has no near misses.
  typed = target.entries.filter_map(entry => catalog.parse(entry.text))
  own = target.designation

  @other_number_marks(own)
    + @spelling_marks(typed)
    + @other_row_marks(own, typed)
    + @name_marks(typed)
    + @untyped_target_marks(own, typed)
}

// The designation's half-month hasn't begun.
pub spec fn is_future(designation: Designation, today: time.Date) -> Bool {
  designation is :provisional(p) and p.dates().0 > today
}

pub fn Evidence.unreadable_mark(self, entry: Entry) -> Text {
  guesses = slips.repairs(entry.text)

  // A milder repair mustn't hide a near miss that's on a list, as A890 AA would hide 1980 AA.
  near_misses = Slip.all.flat_map(slip => slip.undo(entry.text))
  var supported = List<Guess>()
  for guess in guesses + near_misses {
    if @supports(guess) { _ = supported.push_unique(guess) }
  }

  suggestion = slips.did_you_mean(if supported.is_empty() { guesses } else { supported })
  "Unreadable: {entry.why_unreadable()}.{suggestion}"
}

fn Evidence.supports(self, guess: Guess) -> Bool {
  @listed.has(guess.designation) or @aliases.mentions(guess.designation)
}

fn Evidence.other_number_marks(self, own: Designation) -> List<Text> {
  principal = @aliases.principal(own)
  numbers = @other_numbers.get(principal) else return []
  others = ([principal] + numbers).filter(number => number != own)
  written = others.map(number => readable.write(number)).join(", ")
  ["The aliases give this target more than one permanent number: also {written}."]
}

// Each spelling is judged once, however often it was typed.
fn Evidence.spelling_marks(self, typed: [Parts]) -> List<Text> {
  claim if any parts in typed { is_future(parts.meant, @today) } { result.size > 0 }

  var found = List<Text>(), seen = Set<(Str, Designation)>()
  for parts in typed {
    invariant every each in seen {
      if is_future(each.1, @today) { found.size > 0 }
    }

    if not seen.add((parts.spelling, parts.meant)) { continue }
    found.append(@half_month_marks(parts.spelling, parts.meant))
    found.append(@near_miss_marks(parts.spelling, parts.meant))
  }

  found
}

// The aliases may put a target under a designation that wasn't typed, and so has no spelling to be
// judged by. It can't be a near miss, but its half-month still has to have begun.
fn Evidence.untyped_target_marks(self, own: Designation, typed: [Parts]) -> List<Text> {
  if typed.any(parts => parts.meant == own) { return [] }
  @half_month_marks(readable.write(own), own)
}

fn Evidence.half_month_marks(self, spelling: Str, meant: Designation) -> List<Text> {
  :provisional(p) = meant else return []
  first_day = p.dates().0
  if first_day <= @today { return [] }
  ["{spelling} is from a half-month that doesn't begin until {first_day}."]
}

// A slip can turn one valid designation into another. One that the aliases mention is trusted,
// apart from the case of its packed form.
fn Evidence.near_miss_marks(self, spelling: Str, meant: Designation) -> List<Text> {
  if @aliases.mentions(meant) { return @case_pair_marks(spelling, meant) }

  var found = List<Text>()
  for slip in Slip.all {
    if not is_suspicious(slip, meant) { continue }
    for guess in slip.undo(spelling) {
      if @supports(guess) { found.push(@near_miss_mark(spelling, guess, slip)) }
    }
  }

  found
}

// Pairs such as (12) and (21), or 2007 TA1 and 2007 TA11, are too common to be worth a mark.
table is_suspicious(slip: Slip, typed: Designation) -> Bool {
  :wrong_case or :wrong_cases or :look_alike | _            => true
  :swapped                                   | :numbered(_) => false
  :swapped                                   | _            => true
  :extra_character                           | _            => false
}

// A full catalog mentions both A1955 and a1955, so it can't vouch for a list that has both.
fn Evidence.case_pair_marks(self, spelling: Str, meant: Designation) -> List<Text> {
  if packed.parse(spelling) is none { return [] }

  var found = List<Text>()
  for slip in [Slip.wrong_case, Slip.wrong_cases] {
    for guess in slip.undo(spelling) {
      if @is_known_in_another_row(guess.designation, meant) {
        found.push(@near_miss_mark(spelling, guess, slip))
      }
    }
  }

  found
}

fn Evidence.is_known_in_another_row(self, other: Designation, own: Designation) -> Bool {
  @listed.has(other)
    and @aliases.mentions(other)
    and @aliases.principal(other) != @aliases.principal(own)
}

fn Evidence.near_miss_mark(self, spelling: Str, guess: Guess, slip: Slip) -> Text {
  source = if @listed.has(guess.designation) { "on this list" } else { "in the aliases" }
  "{spelling} differs from {guess.text}, {source}, only by {slip.description}."
}

// A catalog form on the target list links nothing, so its designation may be another row's too.
fn Evidence.other_row_marks(self, own: Designation, typed: [Parts]) -> List<Text> {
  var found = List<Text>()
  for unnumbered in Set.of(typed.filter_map(parts => parts.unnumbered)) {
    principal = @aliases.principal(unnumbered)
    if principal == @aliases.principal(own) { continue }
    if not (@has_unnumbered_target(principal) or @disputed.has(principal)) { continue }
    (other, target) = (readable.write(unnumbered), readable.write(own))
    found.push("{other} is in another row, and no alias links it to {target}.")
  }

  found
}

// Finds any unnumbered target, since those go by their principals. That's enough, as a catalog form
// whose designation is linked to another asteroid's number is unreadable.
fn Evidence.has_unnumbered_target(self, principal: Designation) -> Bool {
  key = principal.sequence_key()
  at = @targets.partition_point(target => target.designation.sequence_key() < key)
  @targets.get(at)?.designation == principal
}

fn Evidence.name_marks(self, typed: [Parts]) -> List<Text> {
  match @name_rule {
    :aliases_confirm => @unconfirmed_name_marks(typed)
    :rows_agree(shared_names) => disagreeing_name_marks(typed, shared_names)
  }
}

fn Evidence.unconfirmed_name_marks(self, typed: [Parts]) -> List<Text> {
  var found = List<Text>(), marked = Set<(Text, Number)>()
  for parts in typed {
    Parts { meant: :numbered(number), name: some(name), .. } = parts else continue
    key = (name.lower_ascii(), number)
    if @aliases.names.gives(name, number) or marked.has(key) { continue }
    marked.add(key)
    found.push("No alias gives the name {name} to {readable.write(parts.meant)}.")
  }

  found
}

fn disagreeing_name_marks(typed: [Parts], shared_names: Set<Text>) -> List<Text> {
  var found = List<Text>(), seen = Set<Text>()
  for parts in typed {
    name = parts.name else continue
    key = name.lower_ascii()
    if seen.has(key) { continue }
    if shared_names.has(key) { found.push("{name} is also the name in another row.") }
    seen.add(key)
  }

  if seen.size > 1 {
    found.push("This target is listed under more than one name.")
  }

  found
}
