// Finds the designations that some text could be a mistyping of. These are only ever suggested.
import ./designation { Designation }
import ./forms

pub table Slip    | description: Str {
  wrong_case      | "the case of a letter"
  wrong_cases     | "the case of several letters"
  look_alike      | "a look-alike character"
  swapped         | "two swapped characters"
  extra_character | "an extra character"
}

pub data Guess { text: Text, designation: Designation }

// O and o are in separate groups, since one for the other already counts as a wrong case.
const look_alikes: [Str; 7] = ["0O", "0o", "1Il", "IJ", "2Z", "5S", "8B"]
const longest_designation = "2061 YL591673".size

// Returns the designations that this one slip would have turned into `text`.
pub fn Slip.undo(self, text: Str) -> List<Guess> {
  if text.size > longest_designation + 1 or not text.bytes.is_ascii() { return [] }

  match self {
    :wrong_case => changed_once(text, (before, here, after) => {
      flipped = if here[0] is 'a'..='z' { here.upper_ascii() } else { here.lower_ascii() }
      ["{before}{flipped}{after}"]
    })
    :wrong_cases => with_several_recased(text)
    :look_alike => changed_once(text, (before, here, after) => {
      groups = look_alikes.filter(group => group.contains(here))
      groups.flat_map(group => group.chars.map(other => "{before}{other}{after}"))
    })
    :swapped => changed_once(text, (before, here, after) => {
      // Oo for oO already counts as wrong cases.
      if after.is_empty() or here.equals_no_case_ascii(after[..1]) { return [] }
      ["{before}{after[..1]}{here}{after[1..]}"]
    })
    :extra_character => changed_once(text, (before, here, after) => {
      if here == "0" or after.starts_with(here) { [before + after] } else { [] }
    })
  }
}

// Calls `change` for each character, with what's before it and after it.
fn changed_once(text: Str, change: fn(Str, Str, Str) -> List<Text>) -> List<Guess> {
  var texts = List<Text>()
  for at in 0..text.size {
    texts.append(change(text[..at], text[at..at + 1], text[at + 1..]))
  }

  texts.retain(each => each != text)
  readable_among(texts)
}

// Every designation is still readable in capitals, so this starts there, and lowers each letter
// that can be.
fn with_several_recased(text: Str) -> List<Guess> {
  var guesses = readable_among([text.upper_ascii()])
  for at, byte in text.bytes {
    if not byte.is_letter() { continue }
    small = Char(byte.lower_ascii())
    lowered = guesses.map(guess => "{guess.text[..at]}{small}{guess.text[at + 1..]}")
    guesses.append(readable_among(lowered))
  }

  guesses.filter(guess => count_differences(guess.text, text) > 1)
}

fn count_differences(a: [u8], b: [u8]) -> Int {
  require a.size == b.size

  var count = 0
  for at, byte in a {
    if byte != b[at] { count += 1 }
  }

  count
}

fn readable_among(texts: [Text]) -> List<Guess> {
  var guesses = List<Guess>()
  for text in texts {
    if forms.parse(text) is some(designation) {
      _ = guesses.push_unique(Guess { text, designation })
    }
  }

  guesses
}

pub fn is_near_miss(text: Str) -> Bool { Slip.all.any(slip => not slip.undo(text).is_empty()) }

// Returns what unreadable text may have been meant as, by the mildest kind of repair that works:
// its layout, then one slip, then the case of several letters.
pub fn repairs(text: Str) -> List<Guess> {
  layouts = layouts_of(text)
  laid_out = readable_among(layouts)
  if not laid_out.is_empty() { return laid_out }

  single_slips = Slip.all.filter(slip => slip != :wrong_cases)
  undone = layouts.flat_map(layout => single_slips.flat_map(slip => slip.undo(layout)))
  if not undone.is_empty() { return undone }

  // Nothing says whether k07tf8a was K07TF8A or K07Tf8A, so both are offered.
  layouts.flat_map(layout => Slip.wrong_cases.undo(layout))
}

// Returns the text with no spaces, with one after its year, and with that year's A form.
fn layouts_of(text: Str) -> List<Text> {
  var compact = ""
  for character in text.chars {
    if not character.is_space() { compact.push_char(character) }
  }

  year = compact.slice(0, 4) else return [compact]
  spaced = "{year} {compact[4..]}"
  if spaced.starts_with("1") { [compact, spaced, "A{spaced[1..]}"] } else { [compact, spaced] }
}

// Returns a sentence to follow another, or nothing if there are no guesses.
pub fn did_you_mean(guesses: [Guess]) -> Text {
  if guesses.is_empty() { return "" }
  " Did you mean {guesses.map(guess => guess.text).join(" or ")}?"
}
