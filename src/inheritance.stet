// Hands inherited options, and the rules about them, down to subcommands.
import ./command { Command, Option }
import ./rules { Rule }

// What a command gets from those above it. The rules refer to positions in this list of options.
pub data Inheritance { path: List<Text> = [], options: List<Option> = [], rules: List<Rule> = [] }

pub fn inherit(edit command: Command, inherited: Inheritance) {
  own_count = command.options.size
  command.options.extend(inherited.options)
  for rule in inherited.rules {
    command.rules.push(Rule { ..rule, options: rule.options.map(at => own_count + at) })
  }
}

// Inherited options still exclude each other in a subcommand. One of them is only required there if
// the whole choice was inherited, since the parent could have been satisfied by another.
pub fn inheritance_from(command: Command) -> Inheritance {
  var inheritance = Inheritance { path: command.path }, new_positions = Map<Size, Size>()
  for at, option in command.options {
    if option.is_inherited {
      new_positions[at] = inheritance.options.size
      inheritance.options.push(option)
    }
  }

  for rule in command.rules {
    options = rule.options.filter_map(at => new_positions.get(at))
    is_required = rule.is_required and options.size == rule.options.size
    if is_required or options.size > 1 {
      inheritance.rules.push(Rule { line: rule.line, options, is_required })
    }
  }

  inheritance
}
