// Words the marks on a target list's likely typing errors.
import ./aliases { Aliases }
import ./designation { Designation }
import ./diagnosis
import ./entries { Entry }
import ./slips { Guess }

// What an entry is judged against.
pub type Evidence { listed: Set<Designation>, aliases: read Aliases }

pub fn Evidence.new(given: [Entry], aliases: Aliases) -> Evidence {
  Evidence { listed: Set.of(given.filter_map(entry => entry.designation)), aliases }
}

fn Evidence.supports(self, guess: Guess) -> Bool {
  @listed.has(guess.designation) or @aliases.mentions(guess.designation)
}

pub fn Evidence.unreadable_mark(self, entry: Entry) -> Text {
  guesses = slips.repairs(entry.text)
  supported = guesses.filter(guess => @supports(guess))
  suggestion = slips.did_you_mean(if supported.is_empty() { guesses } else { supported })
  "Unreadable: {diagnosis.why_unreadable(entry.text)}.{suggestion}"
}
