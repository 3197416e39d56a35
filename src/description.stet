// Turns a description into a tree of commands, and hands inherited options down it.
import ./command { Argument, Command, Option }
import ./declarations { is_name, parse_argument, parse_option }
import ./outline { Entry }
import ./problem { problem_at }

// What a command gets from those above it.
type Inheritance { path: List<Text> = [], options: List<Option> = [] }

pub fn parse(source: [u8]) -> Command {
  root = outline.parse(source)
  if not is_command(root) {
    fail problem_at(root.line, "a description begins with `command NAME` or `group NAME`")
  }

  parse_command(root, Inheritance {})
}

fn is_command(entry: Entry) -> Bool { entry.keyword == "command" or entry.keyword == "group" }

fn parse_command(entry: Entry, inherited: Inheritance) -> Command {
  // Only the tool's own name may have a dot, since dots separate the commands in a page's name.
  is_tool = inherited.path.is_empty()
  if not (is_name(entry.head) or (is_tool and entry.head.split('.').all(part => is_name(part)))) {
    fail problem_at(entry.line, "a command's name is one word of letters, digits, - and _")
  }

  var command = Command {
    line: entry.line,
    path: inherited.path + [entry.head],
    is_group: entry.keyword == "group",
    summary: entry.body,
  }

  for child in entry.children {
    if not is_command(child) { add_entry(edit command, child) }
  }

  command.options.extend(inherited.options)
  check_option_names(command.options)

  passed_on = Inheritance {
    path: command.path,
    options: command.options.filter(option => option.is_inherited),
  }

  for child in entry.children {
    if is_command(child) { command.subcommands.push(parse_command(child, passed_on)) }
  }

  check_subcommands(command)
  if command.is_group { command.options.clear() }
  command
}

fn add_entry(edit command: Command, entry: Entry) {
  match entry.keyword {
    "about" => {
      if not entry.head.is_empty() or entry.body.is_empty() {
        fail problem_at(entry.line, "write a paragraph as `about: Its text.`")
      }

      command.about.push(entry.body)
    }
    "option" => {
      var option = parse_option(entry, command.title())
      if command.is_group { option.is_inherited = true }
      command.options.push(option)
    }
    "argument" => add_argument(edit command.arguments, parse_argument(entry))
    else => fail problem_at(
      entry.line,
      "'{entry.keyword}' isn't one of command, group, about, option and argument",
    )
  }

  if entry.children.first() is some(child) {
    fail problem_at(
      child.line,
      "only a command has lines under it; to continue a line, begin with |",
    )
  }
}

// Arguments are filled from the left, so these orders would leave it unclear which word is which.
fn add_argument(edit arguments: List<Argument>, take argument: Argument) {
  if arguments.last() is some(previous) {
    if previous.is_repeatable {
      fail problem_at(argument.line, "no argument can follow the repeatable {previous.value.name}")
    }

    if argument.is_required and not previous.is_required {
      fail problem_at(argument.line, "a required argument can't follow an optional one")
    }
  }

  arguments.push(argument)
}

fn check_option_names(options: [Option]) {
  var lines = Map<Text, Int>()
  for option in options {
    for name in option.names() {
      if lines.get(name) is some(other) {
        fail problem_at(
          max(option.line, other),
          "{name} is already declared on line {min(option.line, other)}",
        )
      }

      lines[name] = option.line
    }
  }
}

fn check_subcommands(command: Command) {
  if command.subcommands.is_empty() {
    if command.is_group {
      fail problem_at(command.line, "a group needs a command under it")
    }
  } else if command.arguments.first() is some(argument) {
    fail problem_at(argument.line, "an argument here could be mistaken for a subcommand")
  }

  // Names that differ only in case would share a page on some file systems.
  var lines = Map<Text, Int>()
  for subcommand in command.subcommands {
    key = subcommand.name().lower_ascii()
    if lines.get(key) is some(other) {
      fail problem_at(subcommand.line, "{subcommand.name()} is already declared on line {other}")
    }

    lines[key] = subcommand.line
  }
}
