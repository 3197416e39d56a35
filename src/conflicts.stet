// The graph of which options can't be given together.
import bitset { BitSet }
import ./pattern { Pattern }
import ./rules { Rule }

// Each option has the set of those that it excludes, which never holds the option itself.
pub data Conflicts { of: List<BitSet> }

pub fn Conflicts.stated_by(rules: [Rule], option_count: Size) -> Conflicts {
  var of = List.filled(option_count, BitSet.new())
  for rule in rules {
    members = BitSet.of(rule.options)
    for option in rule.options {
      of[option].add_all(members)
      of[option].remove(option)
    }
  }

  Conflicts { of }
}

// Two options conflict if no line has room for both. That finds conflicts that no one rule states,
// as when two options between them exclude all of a required choice.
pub fn Conflicts.shown_by(lines: [Pattern], option_count: Size) -> Conflicts {
  all = BitSet.new().complement(option_count)
  var of = List.filled_by(option_count, option => difference(all, BitSet.of([option])))
  for line in lines { remove_companions(edit of, line) }
  Conflicts { of }
}

fn remove_companions(edit conflicts: List<BitSet>, pattern: Pattern) {
  match pattern {
    :option(_) => {}
    :optional(inner) => remove_companions(edit conflicts, inner)
    :choice(alternatives) => for side in alternatives { remove_companions(edit conflicts, side) }
    :sequence(parts) => {
      all = BitSet.of(pattern.mentions())
      for part in parts {
        own = BitSet.of(part.mentions())
        companions = difference(all, own)
        for option in own.iter() { conflicts[option].remove_all(companions) }
        remove_companions(edit conflicts, part)
      }
    }
  }
}

// Divides the options into as many sets as possible that have no conflicts between them.
pub fn Conflicts.independent_sets(self, options: BitSet) -> List<BitSet> {
  connected_sets(options, (option, left) => intersection(left, @of[option]))
}

// Divides the options into as many sets as possible that exclude each other completely.
pub fn Conflicts.rival_sets(self, options: BitSet) -> List<BitSet> {
  connected_sets(options, (option, left) => difference(left, @of[option]))
}

// Gathers the options into sets whose members all have the same conflicts outside their set.
pub fn Conflicts.twin_sets(self, options: BitSet) -> List<BitSet> {
  var sets = List<BitSet>()
  for option in options.iter() {
    var set = BitSet.of([option])
    while sets.find_where(other => @are_twins(set, other, options)) is some(at) {
      set.add_all(sets.remove(at))
    }

    sets.push(set)
  }

  sets
}

fn Conflicts.are_twins(self, a: BitSet, b: BitSet, options: BitSet) -> Bool {
  others = difference(difference(options, a), b)
  @excluded_by_all(a, others).key() == @excluded_by_all(b, others).key()
}

// Returns the options that conflict with every one of these.
pub fn Conflicts.excluded_by_all(self, members: BitSet, among: BitSet) -> BitSet {
  var excluded = copy among
  for member in members.iter() { excluded.retain_all(@of[member]) }
  excluded
}

// The sets come in the order of their first options.
fn connected_sets(options: BitSet, neighbors_among: fn(Size, BitSet) -> BitSet) -> List<BitSet> {
  var sets = List<BitSet>(), left = copy options
  while left.first_from(0) is some(start) {
    var set = BitSet.new(), to_visit: List<Size> = [start]
    left.remove(start)
    while to_visit.pop() is some(option) {
      set.add(option)
      reached = neighbors_among(option, left)
      left.remove_all(reached)
      to_visit.append(reached.list())
    }

    sets.push(set)
  }

  sets
}

pub fn intersection(set: BitSet, other: BitSet) -> BitSet {
  var common = copy set
  common.retain_all(other)
  common
}

pub fn difference(set: BitSet, other: BitSet) -> BitSet {
  var rest = copy set
  rest.remove_all(other)
  rest
}
