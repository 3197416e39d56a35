// Decides whether more options could make an unfinished command line obey its rules.
//
// A *demand* is a required rule that isn't met yet, as the list of the options that could still
// meet it. Meeting one can narrow the others, so this takes a search.
import ./rules { Rule, allows }

// The options of a whole command line, however many there are.
pub spec data Line { options: [Size] }

// Whether the line has the given options, adds only visible ones, and obeys the rules.
pub spec fn finishes(rules: [Rule], visible: Set<Size>, given: [Size], line: Line) -> Bool {
  (every option in given { line.options.has(option) })
    and (every option in line.options { given.has(option) or visible.has(option) })
    and allows(rules, line.options)
}

pub spec fn has_finish(rules: [Rule], visible: Set<Size>, given: [Size]) -> Bool {
  any line: Line { finishes(rules, visible, given, line) }
}

spec fn touches(rule: Rule, given: [Size]) -> Bool {
  any option in rule.options { given.has(option) }
}

spec fn has_no_clash(rules: [Rule], options: [Size]) -> Bool {
  every rule in rules {
    every a in options {
      every b in options {
        if rule.options.has(a) and rule.options.has(b) { a == b }
      }
    }
  }
}

// Whether the option is visible, and shares no rule with one that's given.
spec fn is_open(rules: [Rule], visible: Set<Size>, given: [Size], option: Size) -> Bool {
  visible.has(option) and every rule in rules {
    if rule.options.has(option) { not touches(rule, given) }
  }
}

spec fn meets(demands: [List<Size>], line: Line) -> Bool {
  every demand in demands {
    any option in demand { line.options.has(option) }
  }
}

// Whether the line meets each required rule that the given options don't, in a way that they allow.
spec fn meets_rest(rules: [Rule], visible: Set<Size>, given: [Size], line: Line) -> Bool {
  every rule in rules { meets_rule(rules, visible, given, rule, line) }
}

spec fn meets_rule(
  rules: [Rule],
  visible: Set<Size>,
  given: [Size],
  rule: Rule,
  line: Line,
) -> Bool {
  not rule.is_required or touches(rule, given) or any option in rule.options {
    line.options.has(option) and is_open(rules, visible, given, option)
  }
}

spec fn are_hopeless(rules: [Rule], hopeless: Set<List<List<Size>>>) -> Bool {
  every demands in hopeless {
    every line: Line {
      not (has_no_clash(rules, line.options) and meets(demands, line))
    }
  }
}

// Only the `visible` options may be added. The rules have to allow some set of those, as they do in
// any description that's accepted.
pub fn can_finish(rules: [Rule], visible: Set<Size>, given: [Size]) -> Bool {
  claim if has_finish(rules, visible, given) { result }
  claim if result and has_finish(rules, visible, []) { has_finish(rules, visible, given) }

  prove every line: Line {
    if finishes(rules, visible, given, line) {
      has_no_clash(rules, line.options) and meets_rest(rules, visible, given, line)
    }
  } by {
    finish_meets_rest(rules, visible, given, line)
  }

  if rules.any(rule => rule.find_breach(given) is some(:together(_, _))) { return false }

  var hopeless = Set<List<List<Size>>>()
  search(rules, visible, Set.of(demands_after(rules, visible, [])), given, edit hopeless)
}

// Many ways of choosing leave the same demands, so those that failed are kept in `hopeless`.
fn search(
  rules: [Rule],
  visible: Set<Size>,
  at_first: Set<List<Size>>,
  given: [Size],
  edit hopeless: Set<List<List<Size>>>,
) -> Bool {
  proved require has_no_clash(rules, given) and are_hopeless(rules, hopeless)
  claim are_hopeless(rules, hopeless)
  claim every line: Line {
    if has_no_clash(rules, line.options) and meets_rest(rules, visible, given, line) { result }
  }

  claim every line: Line {
    if result and has_no_clash(rules, line.options) and meets(at_first.keys(), line) {
      has_finish(rules, visible, given)
    }
  }

  demands = demands_after(rules, visible, given)
  if hopeless.has(demands) { return false }

  // Demands that are still as they were at first can be met as they would be on an empty line.
  narrowed = demands.filter(demand => not at_first.has(demand))
  tightest = narrowed.min_by(demand => demand.size) else {
    prove every line: Line {
      if has_no_clash(rules, line.options) and meets(at_first.keys(), line) {
        has_finish(rules, visible, given)
      }
    } by {
      open_options_finish(rules, visible, given, line)
    }

    return true
  }

  for at, option in tightest {
    invariant every line: Line {
      if has_no_clash(rules, line.options) and meets_rest(rules, visible, given, line) {
        every tried in tightest[..at] { not line.options.has(tried) }
      }
    }

    proof after_choosing(rules, visible, given, option)
    if search(rules, visible, at_first, given + [option], edit hopeless) { return true }
  }

  hopeless.add(demands)
  false
}

fn demands_after(rules: [Rule], visible: Set<Size>, given: [Size]) -> List<List<Size>> {
  claim every line: Line {
    meets(result, line) == meets_rest(rules, visible, given, line)
  }

  claim every demand in result {
    every option in demand { is_open(rules, visible, given, option) }
  }

  chosen = Set.of(given)
  var ruled_out = Set<Size>()
  for at, rule in rules {
    invariant every option: Size {
      ruled_out.has(option)
        == any done in rules[..at] { done.options.has(option) and touches(done, given) }
    }

    if rule.options.any(option => chosen.has(option)) { ruled_out.extend(rule.options) }
  }

  var demands = List<List<Size>>()
  for at, rule in rules {
    invariant every line: Line {
      meets(demands, line)
        == every done in rules[..at] { meets_rule(rules, visible, given, done, line) }
    }

    if rule.is_required and not rule.options.any(option => chosen.has(option)) {
      demands.push(rule.options.filter(option => visible.has(option) and not ruled_out.has(option)))
    }
  }

  demands
}

proof fn finish_meets_rest(rules: [Rule], visible: Set<Size>, given: [Size], line: Line) {
  require finishes(rules, visible, given, line)
  claim has_no_clash(rules, line.options) and meets_rest(rules, visible, given, line)
}

// The given options and the line's open ones make a valid line together.
proof fn open_options_finish(rules: [Rule], visible: Set<Size>, given: [Size], line: Line) {
  require has_no_clash(rules, given),
    has_no_clash(rules, line.options),
    meets_rest(rules, visible, given, line)
  claim has_finish(rules, visible, given)

  spec whole = given + line.options.filter(option => is_open(rules, visible, given, option))
  prove every option: Size {
    whole.has(option)
      == (given.has(option)
        or (line.options.has(option) and is_open(rules, visible, given, option)))
  }

  prove has_no_clash(rules, whole)
  prove finishes(rules, visible, given, Line { options: whole })
}

proof fn after_choosing(rules: [Rule], visible: Set<Size>, given: [Size], option: Size) {
  require has_no_clash(rules, given), is_open(rules, visible, given, option)
  claim has_no_clash(rules, given + [option])
  claim if has_finish(rules, visible, given + [option]) { has_finish(rules, visible, given) }
  claim every line: Line {
    if has_no_clash(rules, line.options)
        and line.options.has(option)
        and meets_rest(rules, visible, given, line) {
      meets_rest(rules, visible, given + [option], line)
    }
  }
}
