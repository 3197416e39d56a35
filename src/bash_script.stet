// Writes the script that gives a tool Tab completion in bash: the functions in bash/, and then the
// facts about each command that they work from. Those are all in single quotes, so bash never runs
// them.
import ./command { Command, Option, Value }
import ./completion { kind_of }
import ./conflicts { Conflicts }
import ./suggestion { needs_attached_value }

const tab: Str = embed "bash/tab.bash"
const line: Str = embed "bash/line.bash"
const suggest: Str = embed "bash/suggest.bash"
const offers: Str = embed "bash/offers.bash"
const quoting: Str = embed "bash/quoting.bash"
const readline: Str = embed "bash/readline.bash"
const casing: Str = embed "bash/casing.bash"
const functions: Text = [tab, line, suggest, offers, quoting, readline, casing].join("\n")

pub fn script_for(tool: Command) -> Text {
  // Each tool has its own functions, and no two tools have the same id. An id never has two
  // underscores in a row, so in a helper's name, such as _helpgen_load__ID, those show where it
  // begins.
  id = tool.name().replace("_", "_u").replace("-", "_h").replace(".", "_d")
  var script = "# Tab completion for {tool.name()}, written by helpgen. Load it with `source`.\n"
  script.add(functions.replace("TOOL", id))
  script.add("\n_helpgen_load__{id}() \{\n  case $1 in\n")
  add_cases(edit script, tool)
  script.add("  esac\n}\n\ncomplete -F _helpgen_complete_{id} {quoted(tool.name())}\n")
  script
}

// A case matches the earlier words if they begin with its command's names, so deeper ones go first.
fn add_cases(edit script: Text, command: Command) {
  for subcommand in command.subcommands { add_cases(edit script, subcommand) }

  // A group can't be run, so it takes no options.
  options = if command.is_group { [] } else { command.options[..] }
  rules = if command.is_group { [] } else { command.rules[..] }
  rivals = Conflicts.stated_by(rules, options.size).of
  demands = rules.filter(rule => rule.is_required).map(rule => ",{joined(rule.options, ",")},")

  names = command.path[1..].map(name => "{name} ")
  script.add("  {quoted(names.join(""))}*)\n    depth={names.size}\n")
  add_array(edit script, "subcommands", command.subcommands.map(sub => Text(sub.name())))
  add_array(edit script, "names", options.map(option => option.name()))
  add_array(edit script, "all_names", options.map(option => option.all_names().join(" ")))
  add_array(edit script, "values", options.map(option => option.value.map(spelled) else ""))
  add_array(edit script, "traits", options.map(traits_of))
  add_array(edit script, "rivals", rivals.map(set => joined(set.list(), " ")))
  add_array(edit script, "demands", demands)
  add_array(edit script, "arguments", command.arguments.map(argument => spelled(argument.value)))
  script.add("    last_repeats={command.arguments.any(argument => argument.is_repeatable)} ;;\n")
}

fn traits_of(option: Option) -> Text {
  var traits = List<Str>()
  if option.is_hidden { traits.push("hidden") }
  if option.is_repeatable { traits.push("repeatable") }
  if needs_attached_value(option) { traits.push("attached") }
  traits.join(" ")
}

// A choice never has a space.
fn spelled(value: Value) -> Text { "{kind_of(value).name} {value.choices.join(" ")}".trim_end() }

fn joined(numbers: [Size], separator: Str) -> Text { numbers.map(at => "{at}").join(separator) }

fn add_array(edit script: Text, name: Str, items: [Text]) {
  script.add("    {name}=({items.map(item => quoted(item)).join(" ")})\n")
}

fn quoted(text: Str) -> Text { "'{text.replace("'", `'\''`)}'" }

expect quoted("it's $(x)") == `'it'\''s $(x)'`
