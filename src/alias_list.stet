// Reads an alias list, in which each line has one asteroid's designations, with = between them.
// Any of them may be a catalog form.
import unicode
import ./aliases { Aliases, Link }
import ./catalog { Parts }
import ./designation { Designation, Number, is_before }
import ./lines { Line }
import ./proper_names { ProperNames }

pub data UnreadableAlias { line_number: Int, text: Text }
pub data UnreadableAliases { unreadable: List<UnreadableAlias> }

// One unreadable alias fails the whole list, since skipping it could leave duplicates unmerged.
pub fn parse(list: Str) -> Aliases {
  spec all = lines.with_content(list)
  claim fails == any line in all { has_unreadable(line) }

  // The designations on one line are one asteroid.
  claim if succeeds {
    every line in all {
      every a: Designation, b: Designation {
        if mentions(line, a) and mentions(line, b) { result.principal(a) == result.principal(b) }
      }
    }
  }

  // If no line mentions something inside a group and something outside it, the two never merge.
  claim if succeeds {
    every group: Set<Designation> {
      if no_line_leaves(all, group) {
        every each: Designation { group.has(result.principal(each)) == group.has(each) }
      }
    }
  }

  claim if succeeds {
    every each: Designation {
      not is_before(each, result.principal(each))
        and result.mentions(each) == any line in all { mentions(line, each) }
    }
  }

  // A number has just the names that its own catalog forms give it.
  claim if succeeds {
    every name: Text, number: Number {
      result.names.gives(name, number) == any line in all { gives(meanings(line), name, number) }
    }
  }

  var links = List<Link>(), names = ProperNames(), unreadable = List<UnreadableAlias>()
  for at, line in lines.with_content(list) {
    invariant unreadable.is_empty() == not any done in 0..at { has_unreadable(all[done]) }
    invariant every link in links {
      any done in 0..at { mentions(all[done], link.a) and mentions(all[done], link.b) }
    }

    invariant every done in 0..at { is_linked(all[done], links) }
    invariant every name: Text, number: Number {
      names.gives(name, number) == any done in 0..at { gives(meanings(all[done]), name, number) }
    }

    parsed = parse_line(line)
    if parsed.has(none) { unreadable.append(unreadable_in(line)) }
    links.append(links_between(line, parsed))
    give_names(parsed, edit names)
  }

  if not unreadable.is_empty() { fail UnreadableAliases { unreadable } }
  Aliases(links, names)
}

spec fn meanings(line: Line) -> [Parts?] {
  line.text.split('=').remaining().map(text => catalog.parse(unicode.trim(text)))
}

spec fn mentions(line: Line, designation: Designation) -> Bool {
  any parts in meanings(line) {
    parts?.meant == designation or parts?.unnumbered == designation
  }
}

spec fn gives(parsed: [Parts?], name: Str, number: Number) -> Bool {
  any parts in parsed {
    parts is some(form)
      and form.meant == :numbered(number)
      and (form.name is some(typed) and typed.lower_ascii() == name.lower_ascii())
  }
}

spec fn has_unreadable(line: Line) -> Bool { meanings(line).has(none) }

spec fn no_line_leaves(all: [Line], group: Set<Designation>) -> Bool {
  every line in all {
    every a: Designation, b: Designation {
      if mentions(line, a) and mentions(line, b) { group.has(a) == group.has(b) }
    }
  }
}

spec fn is_linked(line: Line, links: [Link]) -> Bool {
  a = meanings(line)[0]?.meant else return true
  every b: Designation {
    if mentions(line, b) { links.has(Link { a, b }) }
  }
}

fn parse_line(line: Line) -> List<Parts?> {
  claim result == meanings(line)

  line.text.split('=').map(text => catalog.parse(unicode.trim(text)))
}

fn unreadable_in(line: Line) -> List<UnreadableAlias> {
  claim result.is_empty() == not has_unreadable(line)

  texts = line.text.split('=').filter(text => catalog.parse(unicode.trim(text)) is none)
  texts.map(text => UnreadableAlias { line_number: line.number, text: unicode.trim(text) })
}

// The first is linked to itself too, so that a designation by itself is known.
fn links_between(line: Line, parsed: [Parts?]) -> List<Link> {
  proved require parsed == meanings(line)
  claim every link in result { mentions(line, link.a) and mentions(line, link.b) }
  claim is_linked(line, result)

  found = parsed.filter_map(parts => parts?.meant) + parsed.filter_map(parts => parts?.unnumbered)
  found.map(each => Link { a: found[0], b: each })
}

// A name goes to the number in its own catalog form, and not to the rest of the line.
fn give_names(parsed: [Parts?], edit names: ProperNames) {
  claim every name: Text, number: Number {
    names.gives(name, number) == ((old names).gives(name, number) or gives(parsed, name, number))
  }

  for parts in parsed {
    if parts is some(Parts { meant: :numbered(number), name: some(name), .. }) {
      names.give(name, number)
    }
  }
}
