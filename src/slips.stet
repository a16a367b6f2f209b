// Finds the designations that some text could be a mistyping of. These are only ever suggested.
import ./designation { Designation }
import ./forms

pub table Slip    | description: Str {
  wrong_case      | "the case of a letter"
  look_alike      | "a look-alike character"
  swapped         | "two swapped characters"
  extra_character | "an extra character"
}

pub data Guess { text: Text, designation: Designation }

// O and o are in separate groups, since one for the other already counts as a wrong case.
const look_alikes: [Str; 7] = ["0O", "0o", "1Il", "IJ", "2Z", "5S", "8B"]
const longest_designation = "2061 YL591673".size

// Returns the designations that this one slip would have turned into `text`.
pub fn Slip.undo(self, text: Str) -> List<Guess> {
  if text.size > longest_designation + 1 or not text.bytes.is_ascii() { return [] }

  var texts = List<Text>()
  for at, byte in text.bytes {
    (before, here, after) = (text[..at], text[at..at + 1], text[at + 1..])
    match self {
      :wrong_case => {
        flipped = if byte is 'a'..='z' { here.upper_ascii() } else { here.lower_ascii() }
        texts.push("{before}{flipped}{after}")
      }
      :look_alike => for group in look_alikes {
        if not group.has(byte) { continue }
        for other in group.chars { texts.push("{before}{other}{after}") }
      }
      :swapped => if after.size > 0 { texts.push("{before}{after[..1]}{here}{after[1..]}") }
      :extra_character => if byte == '0' or after.starts_with(here) { texts.push(before + after) }
    }
  }

  texts.retain(each => each != text)
  readable_among(texts)
}

fn readable_among(texts: [Text]) -> List<Guess> {
  var guesses = List<Guess>()
  for text in texts {
    if forms.parse(text) is some(designation) {
      _ = guesses.push_unique(Guess { text, designation })
    }
  }

  guesses
}

// Returns what unreadable text may have been meant as, by the mildest kind of repair that works:
// its layout, then one slip, then the case of all its letters.
pub fn repairs(text: Str) -> List<Guess> {
  layouts = layouts_of(text)
  laid_out = readable_among(layouts)
  if not laid_out.is_empty() { return laid_out }

  undone = layouts.flat_map(layout => Slip.all.flat_map(slip => slip.undo(layout)))
  if not undone.is_empty() { return undone }

  // Nothing says whether k07tf8a was K07TF8A or K07Tf8A, so both are offered.
  capitalized = readable_among(layouts.map(layout => layout.upper_ascii()))
  capitalized + capitalized.flat_map(guess => Slip.wrong_case.undo(guess.text))
}

// Returns the text with no spaces, with one after its year, and with that year's A form.
fn layouts_of(text: Str) -> List<Text> {
  var compact = ""
  for character in text.chars {
    if not character.is_space() { compact.push_char(character) }
  }

  year = compact.slice(0, 4) else return [compact]
  spaced = "{year} {compact[4..]}"
  if spaced.starts_with("1") { [compact, spaced, "A{spaced[1..]}"] } else { [compact, spaced] }
}

// Returns a sentence to follow another, or nothing if there are no guesses.
pub fn did_you_mean(guesses: [Guess]) -> Text {
  if guesses.is_empty() { return "" }
  " Did you mean {guesses.map(guess => guess.text).join(" or ")}?"
}
