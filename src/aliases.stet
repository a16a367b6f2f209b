// Works out which designations name the same asteroid, by following links in either direction.
import graph
import ./designation { Designation, is_before }
import ./proper_names { ProperNames }

pub data Link { a: Designation, b: Designation }

// Each designation that a link mentions has a principal, which is the first in sequence of all
// that it's linked to.
pub type Aliases { principals: Map<Designation, Designation>, pub readonly names: ProperNames }
  claim every name, principal in @principals {
    not is_before(name, principal) and @principals.get(principal) == principal
  }

pub fn Aliases.new(links: [Link], take given_names: ProperNames) -> Aliases {
  // Linked designations share a principal, and so a whole chain of them does.
  claim every link in links { result.principal(link.a) == result.principal(link.b) }

  // If no link leaves a group, nothing inside it shares a principal with anything outside it.
  claim every group: Set<Designation> {
    if no_link_leaves(links, group) {
      every each: Designation { group.has(result.principal(each)) == group.has(each) }
    }
  }

  // So a principal is one of its own chain, and nothing in that chain comes before it.
  claim every each: Designation { not is_before(each, result.principal(each)) }

  // Only what the links name is vouched for.
  claim every each: Designation {
    result.mentions(each) == any link in links { link.a == each or link.b == each }
  }

  claim identical(result.names, given_names)

  // With the names numbered in sequence, the smallest number in a set is its principal's.
  names = names_in_sequence(links)
  positions = positions_of(names)
  roots = smallest_linked(links, names, positions)

  var principals = Map<Designation, Designation>()
  for at, name in names {
    invariant every done in 0..at { principals.has(names[done]) }
    invariant every key, principal in principals {
      positions.has(key) and principal == names[roots[positions[key]]]
    }

    principals[name] = names[roots[positions[name]]]
  }

  Aliases { principals, names: given_names }
}

pub spec fn no_link_leaves(links: [Link], group: Set<Designation>) -> Bool {
  every link in links { group.has(link.a) == group.has(link.b) }
}

pub fn Aliases.principal(self, designation: Designation) -> Designation {
  @principals.get(designation) else designation
}

pub fn Aliases.mentions(self, designation: Designation) -> Bool { @principals.has(designation) }

// An asteroid has one permanent number, which is its principal. This returns any others that the
// links give it, under that principal.
pub fn Aliases.other_numbers(self) -> Map<Designation, List<Designation>> {
  var others = Map<Designation, List<Designation>>()
  for name, principal in @principals {
    if name is :numbered(_) and name != principal { others.get_or_insert(principal, []).push(name) }
  }

  others
}

fn names_in_sequence(links: [Link]) -> List<Designation> {
  claim every link in links { result.has(link.a) and result.has(link.b) }
  claim every name in result {
    any link in links { link.a == name or link.b == name }
  }

  claim every later in 0..result.size {
    every earlier in 0..later { is_before(result[earlier], result[later]) }
  }

  var names = Set<Designation>()
  for link in links {
    names.add(link.a)
    names.add(link.b)
  }

  names.keys().sorted_by(name => name.sequence_key())
}

fn positions_of(names: [Designation]) -> Map<Designation, Size> {
  claim every name in names { result.has(name) }
  claim every name, at in result { at < names.size and names[at] == name }

  var positions = Map<Designation, Size>()
  for at, name in names { positions[name] = at }

  positions
}

// Returns, for each position in `names`, the smallest position that it's linked to.
fn smallest_linked(
  links: [Link],
  names: [Designation],
  positions: Map<Designation, Size>,
) -> List<Size> {
  proved require every link in links { positions.has(link.a) and positions.has(link.b) }
  proved require every name, at in positions { at < names.size and names[at] == name }
  claim result.size == names.size and every at, root in result { root <= at }
  claim every root in result { result[root] == root }
  claim every link in links { result[positions[link.a]] == result[positions[link.b]] }
  claim every group: Set<Designation> {
    if no_link_leaves(links, group) {
      every at in 0..names.size { group.has(names[result[at]]) == group.has(names[at]) }
    }
  }

  var sets = graph.UnionFind.new()
  for index, link in links {
    invariant every done in 0..index {
      sets.smallest_in_set(positions[links[done].a])
        == sets.smallest_in_set(positions[links[done].b])
    }

    invariant every group: Set<Designation> {
      if no_link_leaves(links, group) {
        every at in 0..names.size {
          group.has(names[sets.smallest_in_set(at)]) == group.has(names[at])
        }
      }
    }

    _ = sets.union(positions[link.a], positions[link.b])
  }

  sets.labels(names.size)
}
