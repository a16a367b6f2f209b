// Works out which asteroid a target stands for, or why the aliases leave it unreadable.
import ./aliases { Aliases }
import ./catalog { Parts }
import ./designation { Designation, Number }
import ./forms
import ./proper_names

pub type Meaning = asteroid(Designation) | unreadable(Fault)

pub type Fault =
  | misshapen
  | unknown_name
  | shared_name
  | name_is_anothers(Number)
  | named_otherwise(Number, Text)
  | linked_elsewhere(Designation, Number)

pub fn meaning(text: Str, aliases: Aliases) -> Meaning {
  // A plain designation means the same with any aliases.
  claim if forms.parse(text) is some(plain) { result == :asteroid(plain) }

  // A catalog form is read as what it stands for, unless the aliases contradict it.
  claim if catalog.parse(text) is some(parts) {
    if is_contradicted(parts, aliases) {
      result is :unreadable(_)
    } else {
      result == :asteroid(parts.meant)
    }
  }

  // Anything else is read just if it's a name, as the one number that the aliases give it.
  claim if catalog.parse(text) is none {
    every found: Designation {
      (result == :asteroid(found))
        == (proper_names.is_name(text) and is_only_one_called(text, found, aliases))
    }
  }

  if catalog.parse(text) is some(parts) {
    fault = contradiction(parts, aliases) else return :asteroid(parts.meant)
    return :unreadable(fault)
  }

  if not proper_names.is_name(text) { return :unreadable(:misshapen) }
  numbers = aliases.names.numbers_of(text) else return :unreadable(:unknown_name)
  if numbers.lowest != numbers.highest { return :unreadable(:shared_name) }
  :asteroid(:numbered(numbers.lowest))
}

spec fn is_only_one_called(name: Str, found: Designation, aliases: Aliases) -> Bool {
  :numbered(number) = found else return false
  aliases.names.gives(name, number)
    and every other: Number { other == number or not aliases.names.gives(name, other) }
}

spec fn is_contradicted(parts: Parts, aliases: Aliases) -> Bool {
  :numbered(own) = parts.meant else return false
  (parts.name is some(name) and is_wrong_name(name, own, aliases))
    or (parts.unnumbered is some(unnumbered) and is_wrong_designation(unnumbered, own, aliases))
}

spec fn is_wrong_name(name: Str, own: Number, aliases: Aliases) -> Bool {
  name_is_known = any number: Number { aliases.names.gives(name, number) }
  number_is_named = any other: Text { aliases.names.gives(other, own) }
  (name_is_known or number_is_named) and not aliases.names.gives(name, own)
}

spec fn is_wrong_designation(unnumbered: Designation, own: Number, aliases: Aliases) -> Bool {
  principal = aliases.principal(unnumbered)
  aliases.principal(:numbered(own)) != principal
    and any number: Number { aliases.principal(:numbered(number)) == principal }
}

// A missing part contradicts nothing.
fn contradiction(parts: Parts, aliases: Aliases) -> Fault? {
  claim (result is not none) == is_contradicted(parts, aliases)

  :numbered(number) = parts.meant else return none
  if parts.name is some(name) and not aliases.names.gives(name, number) {
    if aliases.names.numbers_of(name) is some(others) { return :name_is_anothers(others.lowest) }
    if aliases.names.first_name_of(number) is some(first) { return :named_otherwise(number, first) }
  }

  // If a designation is linked to any number, its principal is the lowest of them.
  unnumbered = try parts.unnumbered
  :numbered(lowest) = aliases.principal(unnumbered) else return none
  if aliases.principal(parts.meant) == :numbered(lowest) { return none }
  :linked_elsewhere(unnumbered, lowest)
}
