// All that's shown about a command. Every output is written from a Page, so they can't disagree.
import bitset { BitSet }
import ./command { Command }
import ./invocation { check_example }
import ./pattern { Pattern, is_safe }
import ./problem { problem_at }
import ./synthesis { usage_lines }
import ./usage { UsageLine }

pub data Page { path: List<Text>, usage: List<UsageLine> }

pub fn Page.title(self) -> Text { @path.join(" ") }

// Returns the page of this command, and then those of all the commands under it.
pub fn pages_of(command: Command) -> List<Page> {
  var pages: List<Page> = [page_of(command)]
  for subcommand in command.subcommands { pages.append(pages_of(subcommand)) }
  pages
}

fn page_of(command: Command) -> Page {
  patterns = patterns_of(command)
  for example in command.examples { check_example(command, example) }

  Page { path: command.path, usage: usage.spell(command, patterns) }
}

// Fails unless every visible option finds a place on some line.
fn patterns_of(command: Command) -> List<Pattern> {
  claim if succeeds {
    every line in result { is_safe(line, command.rules) }
  }

  if command.is_group { return [] }

  count = command.options.size
  all = BitSet.new().complement(count)
  complete = usage_lines(command.rules, count, all)
  check_usable(command, complete, all, "under its rules")

  visible = BitSet.of(all.list().filter(at => not command.options[at].is_hidden))
  if visible.count() == count { return complete }

  shown = usage_lines(command.rules, count, visible)
  check_usable(command, shown, visible, "without a hidden option")
  shown
}

fn check_usable(command: Command, lines: [Pattern], options: BitSet, condition: Str) {
  if lines.is_empty() {
    fail problem_at(command.line, "there's no way to run `{command.title()}` {condition}")
  }

  mentioned = BitSet.of(lines.flat_map(line => line.mentions()))
  if options.list().first_where(at => not mentioned.has(at)) is some(at) {
    option = command.options[at]
    fail problem_at(
      option.line,
      "there's no way to give {option.name()} to `{command.title()}` {condition}",
    )
  }
}
