// The layout of a description: one entry on each line, nested by indentation.
import ./problem { problem_at }

// A line such as `option --to ADDRESS: Who gets it.`, with the lines that are indented under it.
pub data Entry {
  line: Int,
  keyword: Text,
  head: Text,               // What's between the keyword and the colon.
  body: Text,               // What follows the colon.
  has_escaped_break: Bool,  // Whether a backslash escapes the end of a line that's continued.
  children: List<Entry>,
}

type Line { number: Int, indent: Size, text: Text, has_escaped_break: Bool = false }

// What one row of the file is, taken by itself.
type Row = blank | comment | start(indent: Size, text: Str) | continuation(more: Str)

spec fn rows_of(source: [u8]) -> [[u8]] {
  (source.strip_prefix("\u{feff}") else source).split('\n').remaining()
}

spec fn trimmed(row: [u8]) -> [u8] { row.trim_end().trim_start() }

spec fn is_comment(row: [u8]) -> Bool { trimmed(row) == "#" or trimmed(row).starts_with("# ") }

spec fn is_continuation(row: [u8]) -> Bool { trimmed(row).starts_with("|") }

spec fn begins_entry(row: [u8]) -> Bool {
  not (trimmed(row).is_empty() or is_comment(row) or is_continuation(row))
}

// Whether a new entry begins after each comment in these rows.
spec fn can_be_continued(rows: [[u8]]) -> Bool {
  every at, row in rows {
    if is_comment(row) {
      any later in at..rows.size { begins_entry(rows[later]) }
    }
  }
}

spec fn no_entry_spans_a_comment(rows: [[u8]]) -> Bool {
  every at, row in rows {
    if is_continuation(row) { can_be_continued(rows[..at]) }
  }
}

// A bar that touches a word separates two choices, so a continuing bar has to stand apart.
spec fn continuing_bars_stand_apart(rows: [[u8]]) -> Bool {
  every row in rows {
    if is_continuation(row) { trimmed(row) == "|" or trimmed(row).starts_with("| ") }
  }
}

// Returns the one entry that all the others are nested in.
pub fn parse(source: [u8]) -> Entry {
  claim if succeeds { no_entry_spans_a_comment(rows_of(source)) }
  claim if succeeds { continuing_bars_stand_apart(rows_of(source)) }

  lines = read_lines(source)
  if lines.is_empty() { fail problem_at(1, "the description is empty") }

  var next: Size = 0
  root = read_entry(lines, edit next)
  if lines.get(next) is some(extra) {
    fail problem_at(extra.number, "a description has one tool, so indent this under its first line")
  }

  root
}

// Drops comments and blank lines, and joins each line that begins with a bar to the one before.
fn read_lines(source: [u8]) -> List<Line> {
  claim if succeeds { no_entry_spans_a_comment(rows_of(source)) }
  claim if succeeds { continuing_bars_stand_apart(rows_of(source)) }

  spec rows = rows_of(source)
  var lines = List<Line>(), number = 0, follows_comment = false
  for raw in (source.strip_prefix("\u{feff}") else source).split('\n') {
    invariant 0 <= number <= rows.size and _rest.remaining() == rows[number..]
    invariant no_entry_spans_a_comment(rows[..number])
    invariant continuing_bars_stand_apart(rows[..number])
    invariant follows_comment or can_be_continued(rows[..number])

    number += 1
    match read_row(number, raw) {
      :blank => {}
      :comment => follows_comment = true
      :start(indent, text) => {
        lines.push(Line { number, indent, text })
        follows_comment = false
      }
      :continuation(more) => continue_last(edit lines, number, more, follows_comment)
    }
  }

  lines
}

fn read_row(number: Int, raw: [u8]) -> Row {
  whole = raw.trim_end().utf8() else fail problem_at(number, "this line isn't UTF-8")
  text = whole.trim_start()
  if text.is_empty() { return :blank }
  if text == "#" or text.starts_with("# ") { return :comment }

  row: Row = match text.strip_prefix("|") {
    none => :start(whole.size - text.size, text)
    some(more) if more.is_empty() or more.starts_with(" ") => :continuation(more.trim())
    some(_) => fail problem_at(
      number,
      "put a space after the | that continues a line, and keep a list of choices on one line",
    )
  }

  if whole.chars.any(char => char.is_unsafe_to_print()) {
    fail problem_at(number, "this line has a tab or another control character")
  }

  row
}

fn continue_last(edit lines: List<Line>, number: Int, more: Str, follows_comment: Bool) {
  edit last = lines.last() else fail problem_at(number, "there's no line to continue")
  if follows_comment {
    fail problem_at(
      number,
      "a | line can't continue an entry across a comment, so comment this line out too, or "
        + "move the comment",
    )
  }

  if ends_in_escape(last.text) { last.has_escaped_break = true }
  last.text.add(" {more}")
}

// Backslashes escape each other in pairs.
fn ends_in_escape(text: Str) -> Bool {
  last_other = text.bytes.find_last_where(byte => byte != '\\') else -1
  text[last_other + 1..].size % 2 == 1
}

fn read_entry(lines: [Line], edit next: Size) -> Entry {
  line = lines[next]
  next += 1

  first_child = next
  var children = List<Entry>()
  while lines.get(next) is some(child) and child.indent > line.indent {
    if child.indent != lines[first_child].indent {
      fail problem_at(child.number, "this isn't indented like line {lines[first_child].number}")
    }

    children.push(read_entry(lines, edit next))
  }

  // Only a colon that ends a word counts, so that a value such as HOST:PORT can have one.
  padded = "{line.text} "
  (before, after) = padded.cut_text(": ")
  (keyword, head) = before.cut(' ')
  Entry {
    line: line.number,
    keyword,
    head: (head else "").trim(),
    body: (after else "").trim(),
    has_escaped_break: line.has_escaped_break,
    children,
  }
}
