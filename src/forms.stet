// Reads a designation in whichever form it was typed.
import ./designation { Designation }
import ./packed
import ./readable

pub type Form = readable | packed

pub fn Form.write(self, designation: Designation) -> Text {
  match self {
    :readable => readable.write(designation)
    :packed => packed.write(designation)
  }
}

pub fn parse(text: Str) -> Designation? { packed.parse(text) else readable.parse(text) }

// This also rules out a readable form that could be taken for another asteroid's packed form.
pub proof fn either_form_reads_back(form: Form, designation: Designation) {
  claim parse(form.write(designation)) == designation

  packed.unpacking_undoes_packing(designation)
  readable.reading_undoes_writing(designation)
}
