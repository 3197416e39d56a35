// The table of what may be typed next, as tab-separated text. README.md explains its columns. A
// description can't hold a tab or a line break, so no field needs escaping.
import ./command { Argument, Value }
import ./page { Listing, Page }

const header = "command\twhen\tkind\tword\tletter\tabbreviation\tunless\tsummary\n"

pub type Kind = command | option | choice | placeholder | file | folder

pub data Row {
  when: Text,
  kind: Kind,
  word: Text,
  letter: Text = "",
  abbreviation: Text = "",
  unless: List<Text> = [],
  summary: Text,
}

pub fn table_of(pages: [Page]) -> Text {
  var text: Text = header
  for page in pages {
    title = page.title()
    for row in rows_of(page) {
      text.add("{title}\t{row.when}\t{row.kind.name}\t{row.word}\t{row.letter}\t")
      text.add("{row.abbreviation}\t{row.unless.join(" ")}\t{row.summary}\n")
    }
  }

  text
}

fn rows_of(page: Page) -> List<Row> {
  var rows = subcommand_rows(page)
  for listing in page.options {
    rows.push(option_row(listing))
    rows.append(option_value_rows(listing))
  }

  for at, argument in page.arguments { rows.append(argument_rows(at, argument)) }
  rows
}

pub fn subcommand_rows(page: Page) -> List<Row> {
  page.subcommands.map(sub => Row {
    when: "first",
    kind: :command,
    word: sub.name,
    summary: sub.summary,
  })
}

pub fn option_row(listing: Listing) -> Row {
  option = listing.option
  Row {
    when: "any",
    kind: :option,
    word: option.name(),
    letter: option.short else "",
    abbreviation: listing.abbreviation else "",
    unless: if option.is_repeatable {
      listing.excludes
    } else {
      [option.name()] + listing.excludes
    },
    summary: option.summary,
  }
}

pub fn option_value_rows(listing: Listing) -> List<Row> {
  option = listing.option
  value = option.value else return []
  value_rows(option.name(), value, option.summary)
}

pub fn argument_rows(at: Size, argument: Argument) -> List<Row> {
  position = if argument.is_repeatable { "{at + 1}+" } else { "{at + 1}" }
  value_rows(position, argument.value, argument.summary)
}

fn value_rows(when: Str, value: Value, summary: Str) -> List<Row> {
  kind = kind_of(value)
  if value.choices.is_empty() { return [Row { when, kind, word: value.name, summary }] }

  value.choices.map(word => Row { when, kind, word, summary })
}

pub fn kind_of(value: Value) -> Kind {
  match value.mark {
    some(:file) => :file
    some(:folder) => :folder
    none => if value.choices.is_empty() { :placeholder } else { :choice }
  }
}
