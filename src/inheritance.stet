// Hands inherited options, and the rules about them, down to subcommands.
import ./command { Command, Option, has_unique_names, names_of, tree }
import ./rules { Rule, allows }

// What a command gets from those above it. The rules refer to positions in this list of options.
pub data Inheritance { path: List<Text> = [], options: List<Option> = [], rules: List<Rule> = [] }

// An option's position differs from one command to the next, so these terms are about the options
// themselves.
pub spec fn covers(rule: Rule, options: [Option], option: Option) -> Bool {
  any at in rule.options { at < options.size and options[at] == option }
}

// Whether some rule forbids giving both.
pub spec fn excludes(rules: [Rule], options: [Option], a: Option, b: Option) -> Bool {
  a != b and any rule in rules { covers(rule, options, a) and covers(rule, options, b) }
}

// Whether some rule can only be met by one of these.
pub spec fn demands(rules: [Rule], options: [Option], choice: [Option]) -> Bool {
  any rule in rules { rule.is_required and is_within(rule, options, choice) }
}

pub spec fn is_within(rule: Rule, options: [Option], choice: [Option]) -> Bool {
  every at in rule.options { at < options.size and choice.has(options[at]) }
}

// Whether the first rules forbid all that the second do.
pub spec fn extends(
  rules: [Rule],
  options: [Option],
  earlier: [Rule],
  earlier_options: [Option],
) -> Bool {
  (every a: Option {
    every b: Option {
      if excludes(earlier, earlier_options, a, b) { excludes(rules, options, a, b) }
    }
  })
    and every choice: [Option] {
      if demands(earlier, earlier_options, choice) { demands(rules, options, choice) }
    }
}

// Whether these rules forbid all that the parent's do, as far as its inherited options go.
pub spec fn keeps_rules_of(parent: Command, rules: [Rule], options: [Option]) -> Bool {
  (every a: Option {
    every b: Option {
      if a.is_inherited and b.is_inherited and excludes(parent.rules, parent.options, a, b) {
        excludes(rules, options, a, b)
      }
    }
  })
    and every choice: [Option] {
      if (every option in choice { option.is_inherited })
          and demands(parent.rules, parent.options, choice) {
        demands(rules, options, choice)
      }
    }
}

// Whether each command in the tree ends with the options that its parent hands down, and keeps the
// parent's rules about them. No name means two of a command's options.
pub spec fn inherits_throughout(parent: Command) -> Bool {
  has_unique_names(parent.options) and every child in parent.subcommands {
    ends_with(child.options, parent.options.filter(option => option.is_inherited))
      and keeps_rules_of(parent, child.rules, child.options)
      and inherits_throughout(child)
  }
}

pub spec fn ends_with(options: [Option], last: [Option]) -> Bool {
  last.size <= options.size and options[options.size - last.size..] == last
}

spec fn gives(command: Command, given: [Size], option: Option) -> Bool {
  any at in given { at < command.options.size and command.options[at] == option }
}

// Two inherited options that exclude each other are never allowed together, however far down.
pub proof fn rivals_never_meet(top: Command, a: Option, b: Option, given: [Size]) {
  require inherits_throughout(top), excludes(top.rules, top.options, a, b)
  require every option in [a, b] { option.is_inherited and not names_of(option).is_empty() }

  claim every command in tree(top) {
    if allows(command.rules, given) { not (gives(command, given, a) and gives(command, given, b)) }
  }

  prove every child in top.subcommands {
    every command in tree(child) {
      if allows(command.rules, given) {
        not (gives(command, given, a) and gives(command, given, b))
      }
    }
  } by {
    rivals_never_meet(child, a, b, given)
  }
}

// A required choice among inherited options always has to be made, however far down.
pub proof fn choice_is_always_made(top: Command, choice: [Option], given: [Size]) {
  require inherits_throughout(top), demands(top.rules, top.options, choice)
  require every option in choice { option.is_inherited }
  claim every command in tree(top) {
    if allows(command.rules, given) {
      any option in choice { gives(command, given, option) }
    }
  }

  prove every child in top.subcommands {
    every command in tree(child) {
      if allows(command.rules, given) {
        any option in choice { gives(command, given, option) }
      }
    }
  } by {
    choice_is_always_made(child, choice, given)
  }
}

pub fn inherit(edit command: Command, inherited: Inheritance) {
  claim command == Command {
    ..old command,
    options: old command.options + inherited.options,
    rules: command.rules,
  }

  claim extends(command.rules, command.options, old command.rules, old command.options)
  claim extends(command.rules, command.options, inherited.rules, inherited.options)

  own_count = command.options.size
  command.options.extend(inherited.options)
  for rule in inherited.rules {
    command.rules.push(Rule { ..rule, options: rule.options.map(at => own_count + at) })
  }
}

// Inherited options still exclude each other in a subcommand. One of them is only required there if
// the whole choice was inherited, since the parent could have been satisfied by another.
pub fn inheritance_from(command: Command) -> Inheritance {
  claim result.path == command.path
  claim result.options == command.options.filter(option => option.is_inherited)
  claim keeps_rules_of(command, result.rules, result.options)

  var inheritance = Inheritance { path: command.path }, new_positions = Map<Size, Size>()
  for at, option in command.options {
    // The map is all that ties a narrowed rule to the options that it was written for.
    invariant are_moved(command.options[..at], inheritance.options, new_positions)

    if option.is_inherited {
      new_positions[at] = inheritance.options.size
      inheritance.options.push(option)
    }
  }

  inheritance.rules = command.rules.filter_map(rule => narrowed(rule, new_positions))
  prove every rule in command.rules {
    is_kept(rule, command.options, inheritance.rules, inheritance.options)
  } by {
    narrowing_keeps(rule, command.options, inheritance.options, new_positions)
  }

  inheritance
}

fn narrowed(rule: Rule, new_positions: Map<Size, Size>) -> Rule? {
  options = rule.options.filter_map(at => new_positions.get(at))
  is_required = rule.is_required and options.size == rule.options.size
  if is_required or options.size > 1 {
    Rule { line: rule.line, options, is_required }
  } else {
    none
  }
}

// Whether the map says where each inherited option went, and has no other.
spec fn are_moved(from: [Option], to: [Option], new_positions: Map<Size, Size>) -> Bool {
  every at: Size {
    match new_positions.get(at) {
      some(moved) =>
        at < from.size and moved < to.size and to[moved] == from[at] and from[at].is_inherited
      none => at >= from.size or not from[at].is_inherited
    }
  }
}

// This is `keeps_rules_of`, for one of the parent's rules.
spec fn is_kept(rule: Rule, from: [Option], rules: [Rule], to: [Option]) -> Bool {
  (every a: Option {
    every b: Option {
      if a.is_inherited
          and b.is_inherited
          and a != b
          and covers(rule, from, a)
          and covers(rule, from, b) {
        excludes(rules, to, a, b)
      }
    }
  })
    and every choice: [Option] {
      if (every option in choice { option.is_inherited })
          and rule.is_required
          and is_within(rule, from, choice) {
        demands(rules, to, choice)
      }
    }
}

proof fn narrowing_keeps(rule: Rule, from: [Option], to: [Option], new_positions: Map<Size, Size>) {
  require are_moved(from, to, new_positions)
  claim match narrowed(rule, new_positions) {
    some(kept) => is_kept(rule, from, [kept], to)
    none => is_kept(rule, from, [], to)
  }
}
