// Reads an alias list, in which each line has one asteroid's designations, with = between them.
import unicode
import ./aliases { Aliases, Link }
import ./entries { Entry }

pub data UnreadableAliases { unreadable: List<Entry> }

// One unreadable alias fails the whole list, since skipping it could leave duplicates unmerged.
pub fn parse(list: Str) -> Aliases {
  var links = List<Link>(), unreadable = List<Entry>()
  for line in entries.lines(list) {
    parts = line.text.split('=').map(part => Entry(line.number, unicode.trim(part), part))
    unreadable.extend(parts.filter(part => part.designation is none))

    // The first is linked to itself too, so that a designation by itself is known.
    names = parts.filter_map(part => part.designation)
    for name in names { links.push(Link { a: names[0], b: name }) }
  }

  if not unreadable.is_empty() { fail UnreadableAliases { unreadable } }
  Aliases(links)
}
