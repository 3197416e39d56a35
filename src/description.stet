// Turns a description into a tree of commands.
import ./command { Argument, Command, Example, Option }
import ./declarations { is_name, parse_argument, parse_option }
import ./inheritance { Inheritance, inherit, inheritance_from }
import ./outline { Entry }
import ./problem { problem_at }
import ./rules { Rule }
import ./shell_words

pub fn parse(source: [u8]) -> Command {
  root = outline.parse(source)
  if not is_command(root) {
    fail problem_at(root.line, "a description begins with `command NAME` or `group NAME`")
  }

  parse_command(root, Inheritance {})
}

fn is_command(entry: Entry) -> Bool { entry.keyword == "command" or entry.keyword == "group" }

fn is_rule(entry: Entry) -> Bool { entry.keyword == "exclusive" or entry.keyword == "one-of" }

fn parse_command(entry: Entry, inherited: Inheritance) -> Command {
  // Only the tool's own name may have a dot, since dots separate the commands in a page's name.
  is_tool = inherited.path.is_empty()
  if not (is_name(entry.head) or (is_tool and entry.head.split('.').all(part => is_name(part)))) {
    fail problem_at(entry.line, "a command's name is one word of letters, digits, - and _")
  }

  var command = Command {
    line: entry.line,
    path: inherited.path + [entry.head],
    is_group: entry.keyword == "group",
    summary: entry.body,
  }

  for child in entry.children {
    if not is_command(child) { add_entry(edit command, child) }
  }

  inherit(edit command, inherited)
  positions = positions_by_name(command.options)
  for child in entry.children {
    if is_rule(child) { command.rules.push(parse_rule(child, positions)) }
  }

  passed_on = inheritance_from(command)
  for child in entry.children {
    if is_command(child) { command.subcommands.push(parse_command(child, passed_on)) }
  }

  check_subcommands(command)
  command
}

fn add_entry(edit command: Command, entry: Entry) {
  match entry.keyword {
    "about" => {
      if not entry.head.is_empty() or entry.body.is_empty() {
        fail problem_at(entry.line, "write a paragraph as `about: Its text.`")
      }

      command.about.push(entry.body)
    }
    "option" => {
      var option = parse_option(entry, command.title())
      if command.is_group { option.is_inherited = true }
      if option.is_required {
        command.rules.push(Rule {
          line: entry.line,
          options: [command.options.size],
          is_required: true,
        })
      }

      command.options.push(option)
    }
    "argument" => add_argument(edit command.arguments, parse_argument(entry))
    "example" => {
      if command.is_group {
        fail problem_at(entry.line, "a group can't be run, so it has no examples")
      }

      if entry.body.is_empty() {
        fail problem_at(entry.line, "write an example as `example Its caption: its command line`")
      }

      words = shell_words.split(entry.line, entry.body)
      command.examples.push(Example { line: entry.line, caption: entry.head, words })
    }
    _ if is_rule(entry) => {}  // A rule is read once all the options are known.
    else => fail problem_at(
      entry.line,
      "'{entry.keyword}' isn't one of command, group, about, option, argument, exclusive, one-of and example",
    )
  }

  if entry.children.first() is some(child) {
    fail problem_at(
      child.line,
      "only a command has lines under it; to continue a line, begin with |",
    )
  }
}

// Arguments are filled from the left, so these orders would leave it unclear which word is which.
fn add_argument(edit arguments: List<Argument>, take argument: Argument) {
  if arguments.last() is some(previous) {
    if previous.is_repeatable {
      fail problem_at(argument.line, "no argument can follow the repeatable {previous.value.name}")
    }

    if argument.is_required and not previous.is_required {
      fail problem_at(argument.line, "a required argument can't follow an optional one")
    }
  }

  arguments.push(argument)
}

// Fails if two options share a name.
fn positions_by_name(options: [Option]) -> Map<Text, Size> {
  var positions = Map<Text, Size>()
  for at, option in options {
    for name in option.names() {
      if positions.get(name) is some(other) {
        lines = [option.line, options[other].line].sorted()
        fail problem_at(lines[1], "{name} is already declared on line {lines[0]}")
      }

      positions[name] = at
    }
  }

  positions
}

fn parse_rule(entry: Entry, positions: Map<Text, Size>) -> Rule {
  var options = List<Size>()
  for name in entry.head.words() {
    at = positions.get(name) else fail problem_at(entry.line, "this command has no option {name}")
    if options.has(at) { fail problem_at(entry.line, "{name} is in this rule twice") }
    options.push(at)
  }

  if options.size < 2 or not entry.body.is_empty() {
    fail problem_at(entry.line, "{entry.keyword} takes two or more options, and no text")
  }

  Rule { line: entry.line, options, is_required: entry.keyword == "one-of" }
}

fn check_subcommands(command: Command) {
  if command.subcommands.is_empty() {
    if command.is_group {
      fail problem_at(command.line, "a group needs a command under it")
    }
  } else if command.arguments.first() is some(argument) {
    fail problem_at(argument.line, "an argument here could be mistaken for a subcommand")
  }

  // Names that differ only in case would share a page on some file systems.
  var lines = Map<Text, Int>()
  for subcommand in command.subcommands {
    key = subcommand.name().lower_ascii()
    if lines.get(key) is some(other) {
      fail problem_at(subcommand.line, "{subcommand.name()} is already declared on line {other}")
    }

    lines[key] = subcommand.line
  }
}
