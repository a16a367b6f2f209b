// Works out which designations stand for the same asteroid, by following links in either direction.
import graph
import ./designation { Designation, is_before }
import ./proper_names { ProperNames }

pub data Link { a: Designation, b: Designation }

// Each designation that a link mentions has a principal, which is the first in sequence of all
// that it's linked to.
pub type Aliases { principals: Map<Designation, Designation>, pub readonly names: ProperNames }
  claim every each, principal in @principals {
    not is_before(each, principal) and @principals.get(principal) == principal
  }

pub fn Aliases.new(links: [Link], take names: ProperNames) -> Aliases {
  // Linked designations share a principal, and so a whole chain of them does.
  claim every link in links { result.principal(link.a) == result.principal(link.b) }

  // If no link leaves a group, nothing inside it shares a principal with anything outside it.
  claim every group: Set<Designation> {
    if no_link_leaves(links, group) {
      every each: Designation { group.has(result.principal(each)) == group.has(each) }
    }
  }

  // So a principal is one of its own chain, and nothing in that chain comes before it.
  claim every each: Designation { not is_before(each, result.principal(each)) }

  // Only what the links mention is vouched for.
  claim every each: Designation {
    result.mentions(each) == any link in links { link.a == each or link.b == each }
  }

  claim identical(result.names, names)

  // With the designations numbered in sequence, the smallest number in a set is its principal's.
  mentioned = mentioned_in_sequence(links)
  positions = positions_of(mentioned)
  roots = smallest_linked(links, mentioned, positions)

  var principals = Map<Designation, Designation>()
  for at, each in mentioned {
    invariant every done in 0..at { principals.has(mentioned[done]) }
    invariant every key, principal in principals {
      positions.has(key) and principal == mentioned[roots[positions[key]]]
    }

    principals[each] = mentioned[roots[positions[each]]]
  }

  Aliases { principals, names }
}

pub spec fn no_link_leaves(links: [Link], group: Set<Designation>) -> Bool {
  every link in links { group.has(link.a) == group.has(link.b) }
}

pub fn Aliases.principal(self, designation: Designation) -> Designation {
  @principals.get(designation) else designation
}

pub fn Aliases.mentions(self, designation: Designation) -> Bool { @principals.has(designation) }

// An asteroid has one permanent number, which is its principal. This returns any others that the
// links give it, under that principal.
pub fn Aliases.other_numbers(self) -> Map<Designation, List<Designation>> {
  var others = Map<Designation, List<Designation>>()
  for each, principal in @principals {
    if each is :numbered(_) and each != principal { others.get_or_insert(principal, []).push(each) }
  }

  others
}

fn mentioned_in_sequence(links: [Link]) -> List<Designation> {
  claim every link in links { result.has(link.a) and result.has(link.b) }
  claim every each in result {
    any link in links { link.a == each or link.b == each }
  }

  claim every later in 0..result.size {
    every earlier in 0..later { is_before(result[earlier], result[later]) }
  }

  var mentioned = Set<Designation>()
  for link in links {
    mentioned.add(link.a)
    mentioned.add(link.b)
  }

  mentioned.keys().sorted_by(each => each.sequence_key())
}

fn positions_of(mentioned: [Designation]) -> Map<Designation, Size> {
  claim every each in mentioned { result.has(each) }
  claim every each, at in result { at < mentioned.size and mentioned[at] == each }

  var positions = Map<Designation, Size>()
  for at, each in mentioned { positions[each] = at }

  positions
}

// Returns, for each position in `mentioned`, the smallest position that it's linked to.
fn smallest_linked(
  links: [Link],
  mentioned: [Designation],
  positions: Map<Designation, Size>,
) -> List<Size> {
  proved require every link in links { positions.has(link.a) and positions.has(link.b) }
  proved require every each, at in positions { at < mentioned.size and mentioned[at] == each }
  claim result.size == mentioned.size and every at, root in result { root <= at }
  claim every root in result { result[root] == root }
  claim every link in links { result[positions[link.a]] == result[positions[link.b]] }
  claim every group: Set<Designation> {
    if no_link_leaves(links, group) {
      every at in 0..mentioned.size { group.has(mentioned[result[at]]) == group.has(mentioned[at]) }
    }
  }

  var sets = graph.UnionFind.new()
  for index, link in links {
    invariant every done in 0..index {
      sets.smallest_in_set(positions[links[done].a])
        == sets.smallest_in_set(positions[links[done].b])
    }

    invariant every group: Set<Designation> {
      if no_link_leaves(links, group) {
        every at in 0..mentioned.size {
          group.has(mentioned[sets.smallest_in_set(at)]) == group.has(mentioned[at])
        }
      }
    }

    _ = sets.union(positions[link.a], positions[link.b])
  }

  sets.labels(mentioned.size)
}
