// Reads a command line as the described tool would, and decides whether it's valid.
import unicode
import ./abbreviation { matches, matches_only }
import ./command { Argument, Command, Example, Option, Value, has_unique_names }
import ./problem { problem_at }
import ./rules { allows, find_breach }
import ./shell_words { advice_on }

data Invocation { options: List<Given> = [], operands: List<Text> = [] }

// One use of the option at this position in the command's list.
data Given { at: Size, value: Text? }

// What has been typed of a line that isn't finished. Options are positions in the command's list.
pub data Progress {
  options: List<Size>,
  awaiting_value: Size?,
  operand_count: Size,
  are_options_over: Bool,  // Whether the line has a `--`.
}

pub type Mistake { message: Text }

spec fn fits(value: Value, word: Text) -> Bool {
  value.choices.size == 0 or value.choices.has(word)
}

spec fn is_valid_use(option: Option, given: Given, all: [Given]) -> Bool {
  (option.is_repeatable or all.count(other => other.at == given.at) <= 1)
    and match (option.value, given.value) {
      (some(value), some(word)) => fits(value, word)
      (none, none) => true
      else => false
    }
}

// Operands fill the arguments from the left, and a repeatable last argument takes the rest.
spec fn are_valid_operands(arguments: [Argument], operands: [Text]) -> Bool {
  (every at, argument in arguments { at < operands.size or not argument.is_required })
    and every at, operand in operands {
      if at < arguments.size {
        fits(arguments[at].value, operand)
      } else {
        arguments.last() is some(last) and last.is_repeatable and fits(last.value, operand)
      }
    }
}

spec fn is_valid(command: Command, invocation: Invocation) -> Bool {
  (every given in invocation.options {
    given.at < command.options.size
      and not command.options[given.at].is_hidden
      and is_valid_use(command.options[given.at], given, invocation.options)
  })
    and allows(command.rules, invocation.options.map(given => given.at))
    and are_valid_operands(command.arguments, invocation.operands)
}

pub spec fn is_valid_example(command: Command, example: Example) -> Bool {
  read_example(command, example) returns invocation and is_valid(command, invocation)
}

pub fn check_example(command: Command, example: Example) {
  claim succeeds == is_valid_example(command, example)

  check_invocation(command, read_example(command, example)) catch mistake {
    fail problem_at(example.line, "this example {mistake.message}")
  }
}

fn check_invocation(command: Command, invocation: Invocation) {
  claim succeeds == is_valid(command, invocation)

  for given in invocation.options {
    option = command.options[given.at]
    if option.is_hidden {
      fail mistake("would reveal the hidden option {option.name()}")
    }

    check_use(option, given, invocation.options)
  }

  match find_breach(command.rules, invocation.options.map(given => given.at)) {
    some(:together(a, b)) =>
      fail mistake("has both {command.options[a].name()} and {command.options[b].name()}")
    some(:missing(options)) =>
      fail mistake("needs {options.map(at => command.options[at].name()).join(" or ")}")
    none => {}
  }

  check_operands(command.arguments, invocation.operands)
}

// Fails for a mistake in any one word. The rules are left to the caller.
pub fn read_unfinished(command: Command, words: [Text]) -> Progress {
  invocation = read(command, words)
  are_options_over = words.has("--")
  var awaiting_value: Size? = none
  for index, given in invocation.options {
    option = command.options[given.at]
    is_last = index == invocation.options.size - 1 and not are_options_over
    if is_last and option.value is not none and given.value is none {
      check_count(option, given, invocation.options)
      awaiting_value = given.at
    } else {
      check_use(option, given, invocation.options)
    }
  }

  check_each_operand(command.arguments, invocation.operands)
  Progress {
    options: invocation.options.map(given => given.at),
    awaiting_value,
    operand_count: invocation.operands.size,
    are_options_over,
  }
}

fn check_use(option: Option, given: Given, all: [Given]) {
  claim succeeds == is_valid_use(option, given, all)

  check_count(option, given, all)
  if option.value is some(value) {
    word = given.value else fail mistake("needs a value for {option.name()}")
    check_value(value, word)
  } else if given.value is not none {
    fail mistake("gives a value to {option.name()}, which takes none")
  }
}

fn check_count(option: Option, given: Given, all: [Given]) {
  if not option.is_repeatable and all.count(other => other.at == given.at) > 1 {
    fail mistake("repeats {option.name()}")
  }
}

fn check_operands(arguments: [Argument], operands: [Text]) {
  claim succeeds == are_valid_operands(arguments, operands)

  check_each_operand(arguments, operands)
  for at, argument in arguments {
    if argument.is_required and at >= operands.size { fail mistake("needs {argument.value.name}") }
  }
}

fn check_each_operand(arguments: [Argument], operands: [Text]) {
  for at, operand in operands {
    argument = argument_at(arguments, at) else fail mistake("has the extra argument '{operand}'")
    check_value(argument.value, operand)
  }
}

// Returns the argument that takes the operand at this position.
pub fn argument_at(arguments: [Argument], at: Size) -> read Argument? {
  if at < arguments.size { return arguments[at] }

  last = try arguments.last()
  if last.is_repeatable { last } else { none }
}

fn check_value(value: Value, word: Text) {
  if not value.choices.is_empty() and not value.choices.has(word) {
    choices = value.choices.join(", ")
    fail mistake("has '{word}' for {value.name}, which is one of {choices}{advice_on(word)}")
  }
}

fn read_example(command: Command, example: Example) -> Invocation {
  read(command, example.words.map(word => word.received()))
}

// Follows getopt_long: options and operands mix until `--`, and `-` is an operand.
fn read(command: Command, words: [Text]) -> Invocation {
  if words.first_items(command.path.size) != command.path {
    fail mistake("has to begin with `{command.title()}`")
  }

  var rest = words[command.path.size..].reversed(), invocation = Invocation {}
  if rest.last() is some(next)
      and command.subcommands.any(subcommand => subcommand.name() == next) {
    fail mistake("belongs under the subcommand {next}")
  }

  while rest.pop() is some(word) {
    if word == "--" {
      invocation.operands.append(rest.reversed())
      break
    }

    if not looks_like_option(word) {
      invocation.operands.push(word)
      continue
    }

    if word.starts_with("--") {
      (name, value) = word.cut('=')
      invocation.options.push(Given { at: find_long(command.options, name), value })
    } else {
      invocation.options.append(read_letters(command.options, word[1..]))
    }

    // Parsers differ over a separate value that begins with a dash, so that has to be attached.
    edit last = invocation.options.last() else panic("an option was just read")
    if last.value is none
        and command.options[last.at].value is not none
        and rest.last() is some(next)
        and not looks_like_option(next) {
      last.value = rest.pop()
    }
  }

  invocation
}

pub fn looks_like_option(word: Str) -> Bool { word.starts_with("-") and word != "-" }

// Reads the letters of `-vq` or `-voFILE`.
fn read_letters(options: [Option], letters: Str) -> List<Given> {
  var uses = List<Given>()
  for (offset, letter) in unicode.char_indices(letters) {
    at = options.find_where(option => option.short == "-{letter}")
      else fail mistake("has the unknown option -{letter}")
    if options[at].value is not none and offset + 1 < letters.size {
      uses.push(Given { at, value: letters[offset + 1..] })
      break
    }

    uses.push(Given { at, value: none })
  }

  uses
}

spec fn is_whole_name(option: Option, typed: Str) -> Bool {
  any name in option.long_names { name == typed }
}

// A whole name, main or old, wins over the longer names that it begins.
pub fn find_long(options: [Option], typed: Str) -> Size {
  claim if succeeds {
    result < options.size
      and (is_whole_name(options[result], typed) or matches_only(options, result, typed))
  }

  // So an old name in full is read just as the main name is, whatever other names it begins.
  claim every at, option in options {
    if has_unique_names(options) and is_whole_name(option, typed) { succeeds and result == at }
  }

  // So an abbreviation that's listed in the help is read as its own option.
  claim every at in 0..options.size {
    if typed != "--" and matches_only(options, at, typed) { succeeds and result == at }
  }

  if options.find_where(option => option.long_names.any(name => name == typed)) is some(at) {
    return at
  }

  var found = List<Size>()
  for at, option in options {
    invariant every other: Size {
      found.has(other) == (other < at and typed != "--" and matches(options[other], typed))
    }

    if typed != "--" and option.long_names.any(name => name.starts_with(typed)) { found.push(at) }
  }

  match found {
    [at] => at
    [] => fail mistake("has the unknown option {typed}")
    else =>
      fail mistake("has {typed}, which could be {found.map(at => options[at].name()).join(" or ")}")
  }
}

fn mistake(message: Str) -> Mistake { Mistake { message } }
