// The shape of a usage line, what a reader may type after seeing it, and a check that all of that
// is allowed. The check counts, so it never has to list the combinations.
import bitset { BitSet }
import ./rules { Rule, allows, obeys }

pub type Pattern =
  | option(Size)             // -a
  | optional(Pattern)        // [-a]
  | sequence(List<Pattern>)  // -a -b
  | choice(List<Pattern>)    // (-a | -b)

pub fn Pattern.sequence_of(parts: [Pattern]) -> Pattern {
  if parts is [only] { only } else { :sequence(parts) }
}

// Writes `[-a | -b | -c]` in place of `([-a] | (-b | -c))`.
pub fn Pattern.choice_of(patterns: [Pattern]) -> Pattern {
  if patterns is [only] { return only }

  choice: Pattern = :choice(patterns.flat_map(pattern => pattern.alternatives()))
  if patterns.any(pattern => pattern.may_be_empty()) { :optional(choice) } else { choice }
}

// Returns the pieces that stand side by side in the pattern.
pub fn Pattern.parts(self) -> List<Pattern> {
  if self is :sequence(parts) { parts } else { [self] }
}

// Returns the options in the order that they're written, with any repeats.
pub fn Pattern.mentions(self) -> List<Size> {
  claim every option: Size { result.has(option) == shows(self, option) }

  match self {
    :option(option) => [option]
    :optional(inner) => inner.mentions()
    :sequence(parts) | :choice(parts) => parts.flat_map(part => part.mentions())
  }
}

// Returns the pattern's alternatives, apart from that of giving nothing.
fn Pattern.alternatives(self) -> List<Pattern> {
  match self {
    :optional(inner) => inner.alternatives()
    :choice(alternatives) => alternatives
    :sequence(parts) if parts.is_empty() => []
    :option(_) | :sequence(_) => [self]
  }
}

fn Pattern.may_be_empty(self) -> Bool {
  match self {
    :option(_) => false
    :optional(_) => true
    :sequence(parts) => parts.all(part => part.may_be_empty())
    :choice(alternatives) => alternatives.any(alternative => alternative.may_be_empty())
  }
}

// Whether the option is written anywhere in the pattern.
pub spec fn shows(pattern: Pattern, option: Size) -> Bool {
  match pattern {
    :option(written) => written == option
    :optional(inner) => shows(inner, option)
    :sequence(parts) | :choice(parts) => any part in parts { shows(part, option) }
  }
}

// Whether a reader who follows the pattern from left to right can end up with these options.
pub spec fn permits(pattern: Pattern, given: [Size]) -> Bool {
  match pattern {
    :option(option) => given == [option]
    :optional(inner) => given.size == 0 or permits(inner, given)
    :sequence(parts) => permits_in_order(parts, given)
    :choice(alternatives) => any alternative in alternatives { permits(alternative, given) }
  }
}

spec fn permits_in_order(parts: [Pattern], given: [Size]) -> Bool {
  if parts.size == 0 { return given.size == 0 }
  any cut in 0..=given.size {
    permits_in_order(parts[..parts.size - 1], given[..cut])
      and permits(parts[parts.size - 1], given[cut..])
  }
}

pub spec fn is_safe(pattern: Pattern, rules: [Rule]) -> Bool {
  every given: [Size] {
    if permits(pattern, given) { allows(rules, given) }
  }
}

spec fn among(given: [Size], options: [Size]) -> Int { given.count(option => options.has(option)) }

pub data Range { fewest: Int, most: Int }

// Returns how many of these options a reader of the pattern can end up with.
pub fn count_range(pattern: Pattern, options: [Size]) -> Range {
  claim result.fewest >= 0 and result.most >= 0
  claim every given: [Size] {
    if permits(pattern, given) { result.fewest <= among(given, options) <= result.most }
  }

  match pattern {
    :option(option) => {
      count = Int(options.has(option))
      Range { fewest: count, most: count }
    }
    :optional(inner) => Range { fewest: 0, most: count_range(inner, options).most }
    :sequence(parts) => {
      var total = Range { fewest: 0, most: 0 }
      for at, part in parts {
        // Whatever is typed for the parts so far has a count within the total so far.
        invariant every given: [Size] {
          if permits_in_order(parts[..at], given) {
            total.fewest <= among(given, options) <= total.most
          }
        }

        range = count_range(part, options)
        total = Range { fewest: total.fewest + range.fewest, most: total.most + range.most }
      }

      total
    }
    :choice(alternatives) => {
      var widest = Range { fewest: Int.max_value(), most: 0 }
      for alternative in alternatives {
        range = count_range(alternative, options)
        widest = Range {
          fewest: min(widest.fewest, range.fewest),
          most: max(widest.most, range.most),
        }
      }

      widest
    }
  }
}

pub fn follows_rules(pattern: Pattern, rules: [Rule]) -> Bool {
  claim if result { is_safe(pattern, rules) }

  rules.all(rule => follows_rule(pattern, rule))
}

fn follows_rule(pattern: Pattern, rule: Rule) -> Bool {
  claim if result {
    every given: [Size] {
      if permits(pattern, given) { obeys(rule, given) }
    }
  }

  range = count_range(pattern, rule.options)
  range.most <= 1 and (range.fewest >= 1 or not rule.is_required)
}

// Whether a reader of the pattern only gives options from this set, and none of them twice. The
// dots of a repeatable option aren't part of a pattern.
pub spec fn draws_from(pattern: Pattern, options: BitSet) -> Bool {
  every given: [Size] {
    if permits(pattern, given) { are_drawn_from(given, options) }
  }
}

pub spec fn are_drawn_from(given: [Size], options: BitSet) -> Bool {
  every at, option in given {
    options.has(option) and every earlier in 0..at { given[earlier] != option }
  }
}

pub fn keeps_to(pattern: Pattern, options: BitSet) -> Bool {
  claim if result { draws_from(pattern, options) }
  claim if result {
    every option: Size {
      if shows(pattern, option) { options.has(option) }
    }
  }

  named_once(pattern) is some(named) and options.has_all(named)
}

// Returns the pattern's options, or none if one of them stands beside itself.
fn named_once(pattern: Pattern) -> BitSet? {
  claim if result is some(named) { draws_from(pattern, named) }
  claim if result is some(named) {
    every option: Size { named.has(option) == shows(pattern, option) }
  }

  var named = BitSet.new()
  match pattern {
    :option(option) => named.add(option)
    :optional(inner) => return named_once(inner)
    :sequence(parts) => for at, part in parts {
      invariant every given: [Size] {
        if permits_in_order(parts[..at], given) { are_drawn_from(given, named) }
      }

      more = try named_once(part)
      if named.has_any(more) { return none }
      named.add_all(more)
    }
    :choice(alternatives) => for alternative in alternatives {
      named.add_all(try named_once(alternative))
    }
  }

  named
}
