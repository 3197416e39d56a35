// Spells usage lines in the usual notation of brackets, bars and dots.
import ./command { Argument, Command, Option }
import ./pattern { Pattern }

// What follows the command's name. A part, such as `[-q | -o FILE]`, is best kept on one row. If it
// doesn't fit, it can be broken between its pieces, which are `[-q` and `| -o FILE]`.
pub data UsageLine { parts: List<Pieces> }

type Pieces = List<Text>

pub fn spell(command: Command, patterns: [Pattern]) -> List<UsageLine> {
  var lines = List<UsageLine>()
  for pattern in patterns {
    parts = pattern.parts().map(part => pieces(part, command.options))
    lines.push(UsageLine { parts: parts + argument_parts(command.arguments) })
  }

  if not command.subcommands.is_empty() { lines.push(UsageLine { parts: [["COMMAND ..."]] }) }
  lines
}

pub fn UsageLine.text(self, title: Str) -> Text {
  var text: Text = title
  for part in @parts { text.add(" {part.join(" ")}") }
  text
}

fn pieces(pattern: Pattern, options: [Option]) -> Pieces {
  match pattern {
    :option(at) => {
      option = options[at]
      if not option.is_repeatable { return [brief(option)] }

      // Without parentheses, the dots would seem to repeat just the value.
      [if option.value is none { "{brief(option)}..." } else { "({brief(option)})..." }]
    }
    :optional(:option(at)) if options[at].is_repeatable => ["[{brief(options[at])}]..."]
    :optional(:choice(sides)) => enclose("[", with_bars(sides, options), "]")
    :optional(inner) => enclose("[", pieces(inner, options), "]")
    :choice(sides) => enclose("(", with_bars(sides, options), ")")
    :sequence(parts) => parts.flat_map(part => pieces(part, options))
  }
}

fn with_bars(sides: [Pattern], options: [Option]) -> Pieces {
  var all = Pieces()
  for at, side in sides {
    all.append(enclose(if at == 0 { "" } else { "| " }, pieces(side, options), ""))
  }

  all
}

fn enclose(opening: Str, take inner: Pieces, closing: Str) -> Pieces {
  inner[0].insert(0, opening)
  inner[inner.size - 1].add(closing)
  inner
}

fn brief(option: Option) -> Text {
  name = option.usage_name()
  if option.value is some(value) { "{name} {value.name}" } else { name }
}

// Optional arguments nest, as in `[FROM [TO]]`, since one can't be given without those before it.
fn argument_parts(arguments: [Argument]) -> List<Pieces> {
  var parts = List<Pieces>(), optional = Pieces()
  for argument in arguments {
    if argument.is_required {
      parts.push([argument.label()])
    } else {
      optional.push("[{argument.label()}")
    }
  }

  if not optional.is_empty() { parts.push(enclose("", optional, "]".repeat(optional.size))) }
  parts
}
