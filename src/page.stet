// All that's shown about a command. Every output is written from a Page, so they can't disagree.
import bitset { BitSet }
import ./abbreviation { abbreviates }
import ./command { Argument, Command, Example, Option, is_called, tree }
import ./conflicts { Conflicts }
import ./invocation { check_example, is_valid_example }
import ./pattern { Pattern, count_range, is_safe, permits, shows }
import ./problem { problem_at }
import ./synthesis { usage_lines }
import ./usage { UsageLine }

pub data Page {
  path: List<Text>,
  summary: Text,
  about: List<Text>,
  usage: List<UsageLine>,
  subcommands: List<Subcommand>,
  arguments: List<Argument>,
  options: List<Listing>,
  examples: List<Example>,
}

pub data Subcommand { name: Text, summary: Text }

// A visible option, with what's true of it in this command.
pub data Listing {
  at: Size,  // Its position among all of the command's options.
  option: Option,
  abbreviation: Text?,
  is_always_needed: Bool,
  excludes: List<Text>,  // The names of the visible options that can't be given with it.
}

pub fn Page.title(self) -> Text { @path.join(" ") }

// The command's own options come first, and then those of each command above it.
pub fn Page.options_by_owner(self) -> List<List<Listing>> {
  @options.group_by(listing => listing.option.owner).values()
}

// What's said after the option's summary, apart from the options that it excludes.
pub fn Listing.notes(self) -> List<Text> {
  var notes = List<Text>()
  old_names = @option.old_names()
  if not old_names.is_empty() { notes.push("also {old_names.join(", ")}") }
  if @is_always_needed { notes.push("required") }
  if @option.is_repeatable { notes.push("repeatable") }
  if @option.value is some(value) { notes.append(value.notes()) }
  if @abbreviation is some(typed) { notes.push("abbreviation {typed}") }
  notes
}

// Returns the page of this command, and then those of all the commands under it.
pub fn pages_of(command: Command) -> List<Page> {
  claim if succeeds { are_pages_of(result, tree(command)) }

  var pages: List<Page> = [page_of(command)]
  for at, subcommand in command.subcommands {
    invariant are_pages_of(
      pages,
      [command] + command.subcommands[..at].flat_map(done => tree(done)),
    )

    pages.append(pages_of(subcommand))
  }

  pages
}

fn page_of(command: Command) -> Page {
  claim if succeeds { is_page_of(result, command) }

  patterns = patterns_of(command)
  for example in command.examples { check_example(command, example) }

  Page {
    path: command.path,
    summary: command.summary,
    about: command.about,
    usage: usage.spell(command, patterns),
    subcommands: command.subcommands.map(sub => Subcommand {
      name: sub.name(),
      summary: sub.summary,
    }),
    arguments: command.arguments,
    options: if command.is_group { [] } else { listings(command, patterns) },
    examples: command.examples,
  }
}

pub spec fn are_pages_of(pages: [Page], commands: [Command]) -> Bool {
  pages.size == commands.size and every at, page in pages { is_page_of(page, commands[at]) }
}

spec fn is_page_of(page: Page, command: Command) -> Bool {
  page.path == command.path
    and has_true_usage(command, page)
    and (if command.is_group {
      page.options.is_empty()
    } else {
      lists_visible_options(command, page.options)
    })
    and (every listing in page.options { names_only_visible(command, listing.excludes) })
    and page.subcommands.size == command.subcommands.size
    and (every at, sub in command.subcommands { sub.path.last() == page.subcommands[at].name })
    and page.arguments == command.arguments
    and page.examples == command.examples
    and every example in page.examples { is_valid_example(command, example) }
}

// Whether the page's usage lines are spelled from patterns that are true of the command.
spec fn has_true_usage(command: Command, page: Page) -> Bool {
  any patterns: [Pattern] {
    are_true_lines(command, patterns)
      and usage.spell(command, patterns) returns _
      and page.usage == usage.spell(command, patterns)
  }
}

// There's a line, and whatever a reader types from one is allowed. Between them, the lines name
// just the visible options. A group has no such lines.
spec fn are_true_lines(command: Command, lines: [Pattern]) -> Bool {
  if command.is_group { return lines.is_empty() }
  not lines.is_empty()
    and (every line in lines { is_safe(line, command.rules) and repeats_nothing(line) })
    and every at: Size {
      (any line in lines { shows(line, at) }) == is_visible(command, at)
    }
}

spec fn is_visible(command: Command, at: Size) -> Bool {
  at < command.options.size and not command.options[at].is_hidden
}

spec fn repeats_nothing(line: Pattern) -> Bool {
  every given: [Size] {
    if permits(line, given) {
      every at, option in given {
        every earlier in 0..at { given[earlier] != option }
      }
    }
  }
}

spec fn lists_visible_options(command: Command, listed: [Listing]) -> Bool {
  listed.map(listing => listing.option) == command.options.filter(option => not option.is_hidden)
    and every listing in listed {
      listing.at < command.options.size
        and listing.option == command.options[listing.at]
        and (listing.abbreviation is not some(typed)
          or abbreviates(command.options, listing.at, typed))
    }
}

spec fn names_only_visible(command: Command, names: [Text]) -> Bool {
  every name in names {
    any option in command.options { not option.is_hidden and is_called(option, name) }
  }
}

fn listings(command: Command, patterns: [Pattern]) -> List<Listing> {
  claim lists_visible_options(command, result)
  claim every listing in result { names_only_visible(command, listing.excludes) }

  conflicts = Conflicts.shown_by(patterns, command.options.size)
  var listed = List<Listing>()
  for at, option in command.options {
    if option.is_hidden { continue }
    rivals = conflicts.of[at].list().filter(other => not command.options[other].is_hidden)
    listed.push(Listing {
      at,
      option,
      abbreviation: abbreviation.shortest(command.options, at),
      is_always_needed: patterns.all(line => count_range(line, [at]).fewest > 0),
      excludes: rivals.map(other => command.options[other].name()),
    })
  }

  listed
}

// Fails unless every visible option finds a place on some line.
fn patterns_of(command: Command) -> List<Pattern> {
  claim if succeeds { are_true_lines(command, result) }

  if command.is_group { return [] }

  count = command.options.size
  all = BitSet.new().complement(count)
  complete = usage_lines(command.rules, count, all)
  check_usable(command, complete, all, "under its rules")
  if not command.options.any(option => option.is_hidden) { return complete }

  visible = BitSet.of(all.list().filter(at => not command.options[at].is_hidden))
  shown = usage_lines(command.rules, count, visible)
  check_usable(command, shown, visible, "without a hidden option")
  shown
}

fn check_usable(command: Command, lines: [Pattern], options: BitSet, condition: Str) {
  claim succeeds
    == (not lines.is_empty() and every at: Size {
      if options.has(at) {
        any line in lines { shows(line, at) }
      }
    })

  if lines.is_empty() {
    fail problem_at(command.line, "there's no way to run `{command.title()}` {condition}")
  }

  mentioned = BitSet.of(lines.flat_map(line => line.mentions()))
  if options.list().first_where(at => not mentioned.has(at)) is some(at) {
    option = command.options[at]
    fail problem_at(
      option.line,
      "there's no way to give {option.name()} to `{command.title()}` {condition}",
    )
  }
}
