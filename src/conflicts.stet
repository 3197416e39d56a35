// The graph of which options can't be given together.
import bitset { BitSet }
import ./rules { Rule }

// Each option has the set of those that it excludes, which never holds the option itself.
pub data Conflicts { of: List<BitSet> }

pub fn Conflicts.stated_by(rules: [Rule], option_count: Size) -> Conflicts {
  var of = List.filled(option_count, BitSet.new())
  for rule in rules {
    members = BitSet.of(rule.options)
    for option in rule.options {
      of[option].add_all(members)
      of[option].remove(option)
    }
  }

  Conflicts { of }
}

// Divides the options into as many sets as possible that have no conflicts between them.
pub fn Conflicts.independent_sets(self, options: BitSet) -> List<BitSet> {
  connected_sets(options, (option, left) => intersection(left, @of[option]))
}

// Divides the options into as many sets as possible that exclude each other completely.
pub fn Conflicts.rival_sets(self, options: BitSet) -> List<BitSet> {
  connected_sets(options, (option, left) => difference(left, @of[option]))
}

// Returns the options that conflict with every one of these.
pub fn Conflicts.excluded_by_all(self, members: BitSet, among: BitSet) -> BitSet {
  var excluded = copy among
  for member in members.iter() { excluded.retain_all(@of[member]) }
  excluded
}

// The sets come in the order of their first options.
fn connected_sets(options: BitSet, neighbors_among: fn(Size, BitSet) -> BitSet) -> List<BitSet> {
  var sets = List<BitSet>(), left = copy options
  while left.first_from(0) is some(start) {
    var set = BitSet.new(), to_visit: List<Size> = [start]
    left.remove(start)
    while to_visit.pop() is some(option) {
      set.add(option)
      reached = neighbors_among(option, left)
      left.remove_all(reached)
      to_visit.append(reached.list())
    }

    sets.push(set)
  }

  sets
}

pub fn intersection(take set: BitSet, other: BitSet) -> BitSet {
  set.retain_all(other)
  set
}

pub fn difference(take set: BitSet, other: BitSet) -> BitSet {
  set.remove_all(other)
  set
}
