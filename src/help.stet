// A command's help screen, for a terminal.
import unicode { display_width }
import ./command { Example }
import ./page { Listing, Page }
import ./usage { UsageLine }
import ./wrap { Frame }

// A label that's wider than this, or than a third of the screen, gets a row to itself.
const widest_label = 24

// One entry in a list of commands, arguments or options.
type Item { label: Text, summary: Text, notes: List<Text> = [] }

pub fn screen(page: Page, width: Int) -> Text {
  plain = Frame { lead: "", indent: 0, width }
  heading = if page.summary.is_empty() { page.title() } else { "{page.title()} - {page.summary}" }
  var blocks: List<List<Text>> = [plain.prose(heading)]
  blocks.push(["Usage:"] + page.usage.flat_map(line => usage_rows(page.path, line, width)))
  for paragraph in page.about { blocks.push(plain.prose(paragraph)) }

  lists = item_lists(page)
  column = summary_column(lists.flat_map(list => list.1), width)
  for (title, items) in lists {
    blocks.push(plain.prose("{title}:") + items.flat_map(item => item_rows(item, column, width)))
  }

  for at, example in page.examples {
    var rows = example_rows(example, width)
    if at == 0 { rows.insert(0, "Examples:") }
    blocks.push(rows)
  }

  blocks.map(rows => rows.join("\n") + "\n").join("\n")
}

// Later rows line up after the command's name, unless that would leave them little room.
fn usage_rows(path: [Text], line: UsageLine, width: Int) -> List<Text> {
  after_name = "  {path.join(" ")} ".size
  frame = Frame { lead: "  ", indent: if after_name <= width / 3 { after_name } else { 6 }, width }
  var pieces = copy path
  for part in line.parts {
    whole = part.join(" ")
    if whole.size <= frame.room() { pieces.push(whole) } else { pieces.extend(part) }
  }

  frame.fill(pieces)
}

fn item_lists(page: Page) -> List<(Text, List<Item>)> {
  var lists: List<(Text, List<Item>)> = [
    ("Commands", page.subcommands.map(sub => Item { label: sub.name, summary: sub.summary })),
    (
      "Arguments",
      page.arguments.map(argument => Item {
        label: argument.label(),
        summary: argument.summary,
        notes: argument.notes(),
      }),
    ),
  ]

  has_letters = page.options.any(listing => listing.option.short is not none)
  for listings in page.options_by_owner() {
    owner = listings[0].option.owner
    title = if owner == page.title() { "Options" } else { "Options from {owner}" }
    lists.push((title, listings.map(listing => option_item(listing, has_letters))))
  }

  lists.filter(list => not list.1.is_empty())
}

fn option_item(listing: Listing, has_letters: Bool) -> Item {
  option = listing.option
  margin = if has_letters and option.short is none { "-x, ".size } else { 0 }
  var notes = listing.notes()
  if not listing.excludes.is_empty() { notes.push("not with {listing.excludes.join(", ")}") }
  Item { label: " ".repeat(margin) + option.label(), summary: option.summary, notes }
}

fn summary_column(items: [Item], width: Int) -> Size {
  limit = min(widest_label, width / 3)
  widest = items.map(item => item.label.size).filter(size => size <= limit).max() else 2
  widest + 4
}

fn item_rows(item: Item, column: Size, width: Int) -> List<Text> {
  text = if item.notes.is_empty() {
    item.summary
  } else {
    "{item.summary} ({item.notes.join("; ")})"
  }

  label = "  {item.label}"
  below = Frame { lead: " ".repeat(column), indent: column, width }
  words = below.words_of(text)
  if label.size + 2 <= column
      and words.first() is some(first)
      and display_width(first) <= below.room() {
    return Frame { ..below, lead: label.pad_end(column) }.fill(words)
  }

  margin = label.size - label.trim_start().size
  label_rows = Frame { lead: " ".repeat(margin), indent: 6, width }.prose(label)
  if words.is_empty() { label_rows } else { label_rows + below.fill(words) }
}

// The rows can be pasted into a shell: the caption is a comment, and a broken row ends in `\`.
fn example_rows(example: Example, width: Int) -> List<Text> {
  var rows = List<Text>()
  for row in Frame { lead: "", indent: 0, width: width - "  # ".size }.prose(example.caption) {
    if not row.is_empty() { rows.push("  # {row}") }
  }

  words = example.words.map(word => word.written)
  frame = Frame { lead: "  ", indent: 6, width }
  whole = frame.fill(words)
  if whole.size == 1 { return rows + whole }

  broken = Frame { ..frame, width: width - ` \`.size }.fill(words)
  rows + [broken.join(" \\\n")]
}
