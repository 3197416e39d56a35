// Picks the rows of the completion table that fit a line that's being typed.
import ./command { Command, Option, is_called }
import ./completion { Row, argument_rows, option_row, option_value_rows, subcommand_rows }
import ./dead_ends { Line, can_finish, finishes, has_finish }
import ./invocation { Progress, argument_at, find_long, looks_like_option, read_unfinished }
import ./page { Page }
import ./rules { find_breach }

// The words follow the tool's name, and the last of them is unfinished.
pub fn lines_for(tool: Command, pages: [Page], words: [Text]) -> Text {
  var earlier = copy words
  typed = earlier.pop() else ""
  command = command_named(tool, earlier)
  page = pages.first_where(page => page.path == command.path) else panic("a command has a page")
  progress = read_unfinished(command, tool.path + earlier) catch _ { return "" }
  rows_at(command, page, progress, typed)
    .map(row => "{row.kind.name}\t{row.word}\t{row.summary}\n")
    .join("")
}

fn command_named(command: Command, words: [Text]) -> read Command {
  at = command.subcommands.find_where(sub => words.first() == sub.name()) else return command
  command_named(command.subcommands[at], words[1..])
}

// A description is refused if a command has no way to run, so that case needs no promise.
spec fn is_no_dead_end(command: Command, page: Page, given: [Size]) -> Bool {
  not has_finish(command.rules, visible_on(page), [])
    or has_finish(command.rules, visible_on(page), given)
}

fn visible_on(page: Page) -> Set<Size> { Set.of(page.options.map(listing => listing.at)) }

// The rows come from the page, which has nothing hidden.
fn rows_at(command: Command, page: Page, progress: Progress, typed: Str) -> List<Row> {
  claim result.is_empty() or is_no_dead_end(command, page, progress.options)
  claim every row in result {
    if row.kind is :option {
      any listing in page.options {
        is_called(listing.option, row.word)
          and listing.at < command.options.size
          and (command.options[listing.at].is_repeatable or not progress.options.has(listing.at))
          and is_no_dead_end(command, page, progress.options + [listing.at])
      }
    }
  }

  visible = visible_on(page)
  if progress.are_options_over {
    if find_breach(command.rules, progress.options) is not none { return [] }
    prove finishes(command.rules, visible, progress.options, Line { options: progress.options })
    return matching(next_argument_rows(page, progress), typed)
  }

  if not can_finish(command.rules, visible, progress.options) { return [] }

  if progress.awaiting_value is some(at) {
    return matching(values_of(page, at), typed).filter(row => not looks_like_option(row.word))
  }

  if typed.starts_with("--") and typed.cut('=') is (name, some(text)) {
    at = find_long(command.options, name) catch _ { return [] }
    if not can_add(command, visible, progress.options, at) { return [] }
    return matching(values_of(page, at), text)
  }

  // A command that has subcommands takes no operands, so only an option can follow its name.
  subcommands = if progress.options.is_empty() { subcommand_rows(page) } else { [] }
  positional = subcommands + next_argument_rows(page, progress)
  if not typed.starts_with("-") and not positional.is_empty() { return matching(positional, typed) }

  addable = page.options.filter(
    listing => not needs_attached_value(listing.option)
      and can_add(command, visible, progress.options, listing.at)
  )
  matching(addable.map(listing => option_row(listing)), typed)
}

fn can_add(command: Command, visible: Set<Size>, given: [Size], at: Size) -> Bool {
  (command.options[at].is_repeatable or not given.has(at))
    and can_finish(command.rules, visible, given + [at])
}

// No later word can finish such an option, so its name alone is a dead end.
pub fn needs_attached_value(option: Option) -> Bool {
  option.value is some(value)
    and not value.choices.is_empty()
    and value.choices.all(choice => looks_like_option(choice))
}

fn values_of(page: Page, at: Size) -> List<Row> {
  listing = page.options.first_where(listing => listing.at == at) else return []
  option_value_rows(listing)
}

fn next_argument_rows(page: Page, progress: Progress) -> List<Row> {
  argument = argument_at(page.arguments, progress.operand_count) else return []
  argument_rows(progress.operand_count, argument)
}

fn matching(rows: [Row], typed: Str) -> List<Row> {
  rows.filter(row => match row.kind {
    :command | :option | :choice => row.word.starts_with(typed)
    :placeholder | :file | :folder => true
  })
}
