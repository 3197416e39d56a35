// Turns a description into a tree of commands.
import ./command {
  Argument, Command, Option, are_owned_along, has_unique_names, is_named, is_nested, names_of,
}
import ./declarations { is_name, parse_argument, parse_example, parse_option }
import ./inheritance {
  Inheritance, demands, ends_with, extends, inherit, inheritance_from, inherits_throughout,
}
import ./outline { Entry }
import ./problem { problem_at }
import ./rules { Rule }

// Whether the rule is about just the options that the entry names.
spec fn is_written_in(entry: Entry, rule: Rule, options: [Option]) -> Bool {
  names = entry.head.word_list()
  rule.is_required == (entry.keyword == "one-of")
    and rule.options.size == names.size
    and every index, at in rule.options {
      at < options.size and is_named(options[at], names[index])
    }
}

spec fn has_written_rules(command: Command, entry: Entry) -> Bool {
  every child in entry.children {
    if child.keyword == "exclusive" or child.keyword == "one-of" {
      any rule in command.rules { is_written_in(child, rule, command.options) }
    }
  }
}

spec fn demands_required_options(rules: [Rule], options: [Option]) -> Bool {
  every option in options {
    if option.is_required { demands(rules, options, [option]) }
  }
}

// Whether there's a command for each one that's written here, with each rule that's written for it.
spec fn follows_text(command: Command, entry: Entry) -> Bool {
  written = entry.children.filter(child => child.keyword == "command" or child.keyword == "group")
  has_written_rules(command, entry)
    and demands_required_options(command.rules, command.options)
    and command.subcommands.size == written.size
    and every at, subcommand in command.subcommands { follows_text(subcommand, written[at]) }
}

pub fn parse(source: [u8]) -> Command {
  claim if succeeds {
    outline.parse(source) returns root and follows_text(result, root)
  }

  claim if succeeds { inherits_throughout(result) }
  claim if succeeds { result.path.size == 1 and is_nested(result) }

  root = outline.parse(source)
  if not is_command(root) {
    fail problem_at(root.line, "a description begins with `command NAME` or `group NAME`")
  }

  parse_command(root, Inheritance {})
}

fn is_command(entry: Entry) -> Bool { entry.keyword == "command" or entry.keyword == "group" }

fn is_rule(entry: Entry) -> Bool { entry.keyword == "exclusive" or entry.keyword == "one-of" }

fn parse_command(entry: Entry, inherited: Inheritance) -> Command {
  proved require demands_required_options(inherited.rules, inherited.options)
  proved require are_owned_along(inherited.path, inherited.options)
  claim if succeeds { follows_text(result, entry) and inherits_throughout(result) }
  claim if succeeds {
    is_nested(result) and result.path == inherited.path + [entry.head]
  }

  claim if succeeds { has_received(result, inherited) }

  var command = parse_alone(entry, inherited), subcommands = List<Command>()
  if entry.children.any(child => is_command(child)) {
    passed_on = inheritance_from(command)
    for child in entry.children {
      if is_command(child) { subcommands.push(parse_command(child, passed_on)) }
    }
  }

  command.subcommands = subcommands
  check_subcommands(command)
  command
}

spec fn has_received(command: Command, inherited: Inheritance) -> Bool {
  ends_with(command.options, inherited.options)
    and extends(command.rules, command.options, inherited.rules, inherited.options)
}

// Reads all of a command but its subcommands.
fn parse_alone(entry: Entry, inherited: Inheritance) -> Command {
  proved require demands_required_options(inherited.rules, inherited.options)
  proved require are_owned_along(inherited.path, inherited.options)
  claim if succeeds { result.path == inherited.path + [entry.head] }
  claim if succeeds { are_owned_along(result.path, result.options) }
  claim if succeeds { has_unique_names(result.options) }
  claim if succeeds { has_written_rules(result, entry) }
  claim if succeeds { demands_required_options(result.rules, result.options) }
  claim if succeeds { has_received(result, inherited) }

  // Only the tool's own name may have a dot, since dots separate the commands in a page's name.
  is_tool = inherited.path.is_empty()
  if not (is_name(entry.head) or (is_tool and entry.head.split('.').all(part => is_name(part)))) {
    fail problem_at(entry.line, "a command's name is one word of letters, digits, - and _")
  }

  var command = Command {
    line: entry.line,
    path: inherited.path + [entry.head],
    is_group: entry.keyword == "group",
    summary: entry.body,
  }

  for child in entry.children {
    if not is_command(child) { add_entry(edit command, child) }
  }

  inherit(edit command, inherited)
  positions = positions_by_name(command.options)
  for child in entry.children {
    if is_rule(child) { command.rules.push(parse_rule(child, positions)) }
  }

  command
}

fn add_entry(edit command: Command, entry: Entry) {
  proved require demands_required_options(command.rules, command.options)
  proved require every option in command.options { option.owner == command.path.join(" ") }
  claim if succeeds { demands_required_options(command.rules, command.options) }
  claim every option in command.options { option.owner == command.path.join(" ") }

  match entry.keyword {
    "about" => {
      if not entry.head.is_empty() or entry.body.is_empty() {
        fail problem_at(entry.line, "write a paragraph as `about: Its text.`")
      }

      command.about.push(entry.body)
    }
    "option" => {
      var option = parse_option(entry, command.title())
      if command.is_group { option.is_inherited = true }
      if option.is_required {
        command.rules.push(Rule {
          line: entry.line,
          options: [command.options.size],
          is_required: true,
        })
      }

      command.options.push(option)
    }
    "argument" => add_argument(edit command.arguments, parse_argument(entry))
    "example" => command.examples.push(parse_example(entry, command.is_group))
    _ if is_rule(entry) => {}  // A rule is read once all the options are known.
    else => fail problem_at(
      entry.line,
      "'{entry.keyword}' isn't one of command, group, about, option, argument, exclusive, one-of and example",
    )
  }

  if entry.children.first() is some(child) {
    fail problem_at(
      child.line,
      "only a command has lines under it; to continue a line, begin with |",
    )
  }
}

// Arguments are filled from the left, so these orders would leave it unclear which word is which.
fn add_argument(edit arguments: List<Argument>, take argument: Argument) {
  if arguments.last() is some(previous) {
    if previous.is_repeatable {
      fail problem_at(argument.line, "no argument can follow the repeatable {previous.value.name}")
    }

    if argument.is_required and not previous.is_required {
      fail problem_at(argument.line, "a required argument can't follow an optional one")
    }
  }

  arguments.push(argument)
}

spec fn are_positions(positions: Map<Text, Size>, options: [Option]) -> Bool {
  every name, at in positions { at < options.size and is_named(options[at], name.bytes) }
}

spec fn has_names_of(positions: Map<Text, Size>, options: [Option]) -> Bool {
  every option in options {
    every name in names_of(option) { positions.has(name) }
  }
}

// Fails if a name is declared twice, even on one option.
fn positions_by_name(options: [Option]) -> Map<Text, Size> {
  claim if succeeds { are_positions(result, options) and has_unique_names(options) }

  var positions = Map<Text, Size>()
  for at, option in options {
    invariant has_unique_names(options[..at]) and has_names_of(positions, options[..at])

    names = option.all_names()
    for index, name in names {
      invariant has_names_of(positions, options[..at])
      invariant every done in names[..index] {
        positions.has(done) and every other in options[..at] { not is_named(other, done.bytes) }
      }

      if positions.get(name) is some(other) {
        lines = [option.line, options[other].line].sorted()
        fail problem_at(lines[1], "{name} is already declared on line {lines[0]}")
      }

      positions[name] = at
    }
  }

  positions
}

fn parse_rule(entry: Entry, positions: Map<Text, Size>) -> Rule {
  claim if succeeds {
    every options: [Option] {
      if are_positions(positions, options) { is_written_in(entry, result, options) }
    }
  }

  var options = List<Size>()
  for name in entry.head.words() {
    at = positions.get(name) else fail problem_at(entry.line, "this command has no option {name}")
    if options.has(at) { fail problem_at(entry.line, "{name} is in this rule twice") }
    options.push(at)
  }

  if options.size < 2 or not entry.body.is_empty() {
    fail problem_at(entry.line, "{entry.keyword} takes two or more options, and no text")
  }

  Rule { line: entry.line, options, is_required: entry.keyword == "one-of" }
}

fn check_subcommands(command: Command) {
  if command.subcommands.is_empty() {
    if command.is_group {
      fail problem_at(command.line, "a group needs a command under it")
    }
  } else if command.arguments.first() is some(argument) {
    fail problem_at(argument.line, "an argument here could be mistaken for a subcommand")
  }

  // Names that differ only in case would share a page on some file systems.
  var lines = Map<Text, Int>()
  for subcommand in command.subcommands {
    key = subcommand.name().lower_ascii()
    if lines.get(key) is some(other) {
      fail problem_at(subcommand.line, "{subcommand.name()} is already declared on line {other}")
    }

    lines[key] = subcommand.line
  }
}
