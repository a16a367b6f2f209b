// Works out which asteroid a target stands for, or why the aliases leave it unreadable.
import ./aliases { Aliases }
import ./catalog { Parts }
import ./designation { Designation, Number }
import ./proper_names

pub type Meaning = asteroid(Designation) | unreadable(Fault)

pub type Fault =
  | misshapen
  | unknown_name
  | shared_name
  | name_is_anothers(Number)
  | named_otherwise(Number, Text)
  | linked_elsewhere(Designation, Number)

pub fn meaning(text: Str, aliases: Aliases) -> Meaning {
  if catalog.parse(text) is some(parts) {
    fault = contradiction(parts, aliases) else return :asteroid(parts.meant)
    return :unreadable(fault)
  }

  if not proper_names.is_name(text) { return :unreadable(:misshapen) }
  numbers = aliases.names.numbers_of(text) else return :unreadable(:unknown_name)
  if numbers.lowest != numbers.highest { return :unreadable(:shared_name) }
  :asteroid(:numbered(numbers.lowest))
}

// A missing part contradicts nothing.
fn contradiction(parts: Parts, aliases: Aliases) -> Fault? {
  :numbered(number) = parts.meant else return none
  if parts.name is some(name) and not aliases.names.gives(name, number) {
    if aliases.names.numbers_of(name) is some(others) { return :name_is_anothers(others.lowest) }
    if aliases.names.first_name_of(number) is some(first) { return :named_otherwise(number, first) }
  }

  // If a designation is linked to any number, its principal is the lowest of them.
  unnumbered = try parts.unnumbered
  :numbered(lowest) = aliases.principal(unnumbered) else return none
  if aliases.principal(parts.meant) == :numbered(lowest) { return none }
  :linked_elsewhere(unnumbered, lowest)
}
