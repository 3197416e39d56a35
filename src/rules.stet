// Which combinations of a command's options are allowed. An option is named by its position in the
// command's list.

// At most one of these options may be given, and if the rule is required, one has to be. That
// covers `exclusive`, `one-of` and, with a list of one, a required option.
pub data Rule { line: Int, options: List<Size>, is_required: Bool }

pub spec fn obeys(rule: Rule, given: [Size]) -> Bool {
  (every a in given {
    every b in given {
      if rule.options.has(a) and rule.options.has(b) { a == b }
    }
  }) and (not rule.is_required or any option in given { rule.options.has(option) })
}

pub spec fn allows(rules: [Rule], given: [Size]) -> Bool {
  every rule in rules { obeys(rule, given) }
}

pub type Breach = together(Size, Size) | missing(List<Size>)

// Returns the first way in which these options break the rules.
pub fn find_breach(rules: [Rule], given: [Size]) -> Breach? {
  claim (result is none) == allows(rules, given)

  for rule in rules {
    if rule.find_breach(given) is some(breach) { return breach }
  }

  none
}

pub fn Rule.find_breach(self, given: [Size]) -> Breach? {
  claim (result is none) == obeys(self, given)

  first = given.first_where(option => @options.has(option)) else {
    return if @is_required { :missing(@options) } else { none }
  }

  second = try given.first_where(option => option != first and @options.has(option))
  :together(first, second)
}

test "a rule limits how many of its options are given, and ignores repeats" {
  rules = [
    Rule { line: 1, options: [0, 1], is_required: true },
    Rule { line: 2, options: [1, 2], is_required: false },
  ]
  expect find_breach(rules, [0, 2, 0, 3]) is none
  expect find_breach(rules, [2]) == :missing([0, 1])
  expect find_breach(rules, [2, 1]) == :together(2, 1)
}
