// Reads a designation in whichever form it was typed.
import ./designation { Designation, Number }
import ./packed
import ./readable

pub type Form = readable | packed

pub fn Form.write(self, designation: Designation) -> Text {
  match self {
    :readable => readable.write(designation)
    :packed => packed.write(designation)
  }
}

pub fn parse(text: Str) -> Designation? {
  // Nothing is adjusted to make it fit, and least of all a letter's case.
  claim if result is some(found) {
    packed.write(found) == text
      or readable.write(found) == text
      or readable.write(found) == "({text})"
  }

  packed.parse(text) else readable.parse(text)
}

// This also rules out a readable form that could be taken for another asteroid's packed form.
pub proof fn either_form_reads_back(form: Form, designation: Designation) {
  claim parse(form.write(designation)) == designation

  packed.unpacking_undoes_packing(designation)
  readable.reading_undoes_writing(designation)
}

// Five digits are read as a packed form, and have to mean the same number there.
pub proof fn a_number_needs_no_parentheses(number: Number) {
  claim parse("{number}") == :numbered(number)
}
