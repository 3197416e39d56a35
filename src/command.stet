// What a description says about a tool, once inheritance has been worked out.
import ./rules { Rule }
import ./shell_words { Word }

pub data Command {
  line: Int,
  path: List<Text>,  // The words that run it, beginning with the tool's name.
  is_group: Bool,    // A group can't be run. Its options and rules are there for its subcommands.
  summary: Text,
  about: List<Text> = [],
  options: List<Option> = [],  // Its own come first, and then those that it inherits.
  rules: List<Rule> = [],
  arguments: List<Argument> = [],
  examples: List<Example> = [],
  subcommands: List<Command> = [],
}

pub data Option {
  line: Int,
  owner: Text,   // The title of the command that declares it.
  short: Text?,  // All names include their dashes.
  // Its main name, and then its old ones, which are read but never offered.
  long_names: List<Text>,
  value: Value?,
  summary: Text,
  is_required: Bool,
  is_repeatable: Bool,
  is_inherited: Bool,
  is_hidden: Bool,
}

pub data Argument { line: Int, value: Value, summary: Text, is_required: Bool, is_repeatable: Bool }

// A placeholder such as FILE or KEY=VALUE. If it has no choices, any word will do.
pub data Value { name: Text, choices: List<Text>, mark: Mark? = none }

// What a value with no choices names. This only matters to completion.
pub type Mark = file | folder

pub data Example { line: Int, caption: Text, words: List<Word> }

// The command, and then all those under it.
pub spec fn tree(command: Command) -> [Command] {
  [command] + command.subcommands.flat_map(subcommand => tree(subcommand))
}

// Whether this is the title of the command with this path, or of one above it.
pub spec fn is_title_along(path: [Text], title: Str) -> Bool {
  any depth in 1..=path.size { title == path[..depth].join(" ") }
}

pub spec fn are_owned_along(path: [Text], options: [Option]) -> Bool {
  every option in options { is_title_along(path, option.owner) }
}

// Whether each command's path adds one name to its parent's, and its options come from that path.
pub spec fn is_nested(parent: Command) -> Bool {
  are_owned_along(parent.path, parent.options) and every child in parent.subcommands {
    child.path.size == parent.path.size + 1
      and child.path[..parent.path.size] == parent.path
      and is_nested(child)
  }
}

pub spec fn names_of(option: Option) -> [Text] {
  if option.short is some(short) { [short] + option.long_names } else { option.long_names }
}

pub spec fn is_named(option: Option, name: [u8]) -> Bool {
  any own in names_of(option) { own.bytes == name }
}

// Whether this is the one name that tables, notes and messages should give the option.
pub spec fn is_called(option: Option, name: Text) -> Bool {
  (option.long_names.first() else option.short) == name
}

pub spec fn has_unique_names(options: [Option]) -> Bool {
  every at, option in options {
    every other in 0..at {
      every name in names_of(option) { not is_named(options[other], name.bytes) }
    }
  }
}

pub fn Command.title(self) -> Text { @path.join(" ") }

pub fn Command.name(self) -> Str { @path[@path.size - 1] }

pub fn Option.main_name(self) -> read Text? { @long_names.first() }

pub fn Option.old_names(self) -> [Text] { @long_names[min(1, @long_names.size)..] }

pub fn Option.all_names(self) -> List<Text> {
  if @short is some(short) { [short] + @long_names } else { @long_names }
}

// What it's called everywhere but in a usage line.
pub fn Option.name(self) -> Text { @main_name() else @short else panic("an option has a name") }

pub fn Option.usage_name(self) -> Text { @short else @name() }

pub fn Argument.label(self) -> Text {
  if @is_repeatable { "{@value.name}..." } else { @value.name }
}

pub fn Option.label(self) -> Text {
  names = if @short is some(short) and @main_name() is some(main) {
    "{short}, {main}"
  } else {
    @name()
  }

  if @value is some(value) { "{names} {value.name}" } else { names }
}

pub fn Argument.notes(self) -> List<Text> {
  if @is_required { @value.notes() } else { ["optional"] + @value.notes() }
}

pub fn Value.notes(self) -> List<Text> {
  if @choices.is_empty() { [] } else { ["one of {@choices.join(", ")}"] }
}
