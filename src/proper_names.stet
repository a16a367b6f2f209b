// What counts as a proper name, such as Eros, and which numbers have been given which names.
import unicode
import ./designation { Number }

// Two capitals or P-L would be the end of a designation, as in (2024) YR.
pub fn is_name(text: Str) -> Bool {
  text.chars.all(character => may_be_in_name(character))
    and text.chars.filter(character => unicode.is_letter(character)).size >= 2
    and not (text.starts_with(" ") or text.ends_with(" ") or text.contains("  "))
    and text.bytes is not ['A'..='Z', 'A'..='Z']
    and text != "P-L"
}

fn may_be_in_name(character: Char) -> Bool {
  unicode.is_letter(character)
    or character is ' ' | '\'' | '’' | '`' | '-' | '.' | '!' | '|'
    or unicode.category(character) is :nonspacing_mark | :spacing_mark | :enclosing_mark
}

// Of the numbers that have one name. These are equal unless there are several.
pub data Extremes { lowest: Number, highest: Number }

// Names match ignoring ASCII case, so those in keys are in lower case. `first_names` are as typed.
pub type ProperNames {
  given: Set<(Text, Number)>,
  extremes: Map<Text, Extremes>,
  first_names: Map<Number, Text>,
}
  // The two maps say no more and no less than `given` does.
  claim every pair in @given {
    @extremes.get(pair.0) is some(found)
      and found.lowest <= pair.1 <= found.highest
      and @first_names.has(pair.1)
  }

  claim every key, found in @extremes {
    @given.has((key, found.lowest)) and @given.has((key, found.highest))
  }

  claim every number, name in @first_names { @given.has((name.lower_ascii(), number)) }

pub fn ProperNames.new() -> ProperNames {
  claim every name: Text, number: Number { not result.gives(name, number) }

  ProperNames { given: Set(), extremes: Map(), first_names: Map() }
}

pub fn ProperNames.give(edit self, name: Str, number: Number) {
  claim every other: Text, its_number: Number {
    @gives(other, its_number)
      == ((old self).gives(other, its_number)
        or (its_number == number and other.lower_ascii() == name.lower_ascii()))
  }

  key = name.lower_ascii()
  edit found = @extremes.get_or_insert(key, Extremes { lowest: number, highest: number })
  found = Extremes { lowest: min(found.lowest, number), highest: max(found.highest, number) }
  @given.add((key, number))
  if not @first_names.has(number) { @first_names[number] = name }
}

pub fn ProperNames.is_empty(self) -> Bool { @given.is_empty() }

pub fn ProperNames.gives(self, name: Str, number: Number) -> Bool {
  @given.has((name.lower_ascii(), number))
}

pub fn ProperNames.numbers_of(self, name: Str) -> Extremes? { @extremes.get(name.lower_ascii()) }

pub fn ProperNames.first_name_of(self, number: Number) -> Text? { @first_names.get(number) }
