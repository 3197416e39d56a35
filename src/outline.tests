import ./problem { Problem }

const needs_space =
  "put a space after the | that continues a line, and keep a list of choices on one line"

fn problem_in(source: Str) -> Problem? {
  _ = parse(source) catch problem { return problem }
  none
}

test "entries nest by their indentation" {
  root = parse("a\n  b\n      c\n  d\n")
  expect root.children.map(child => (child.keyword, child.line)) == [("b", 2), ("d", 4)]
  expect root.children[0].children[0].keyword == "c"
}

test "a line is cut at the first colon that ends a word" {
  entry = parse("option --to HOST:PORT: Note: it's far")
  expect (entry.keyword, entry.head, entry.body) == ("option", "--to HOST:PORT", "Note: it's far")
  expect parse("about:").keyword == "about"
}

test "a bar continues a line past a blank one, but not past a comment" {
  expect parse("about: one\n\n  | two\n| three").body == "one two three"
  expect parse("about: one\n# skipped\n\n  | two\n| three") fails Problem { line: 4, .. }
  expect parse("# about: one\n| two") fails Problem {
    line: 2,
    message: "there's no line to continue",
  }
}

test "an empty comment in the middle of an entry is refused at the next | line" {
  expect parse("command t\n  example: t\n    | -k\n#\n\n    | -v") fails Problem { line: 6, .. }
}

test "only a space may follow a continuing bar, unless it's alone on its line" {
  expect parse("a: b\n  |{each("", " ", "\r", "\t")}\n").body == "b"
  expect parse("a: b\n  |{each("c", "|", ":", "\tc", "\u{a0}c")}") fails Problem { line: 2, .. }
}

test "a list of choices can't be wrapped at a bar, and nor can any other entry" {
  (entries, line) = each(
    ("option --tls MODE=off|optional\n    |required: Whether to use TLS.", 3),
    ("option -v\n  option --show WHAT=all|visible\n\n    |hidden: What to show.", 5),
    ("argument WORD optional repeatable\n  example: t a\n    | b\n    |sort", 5),
  )
  expect problem_in("command t\n  {entries}\n") == Problem { line, message: needs_space }
}

test "a | line with several mistakes is refused for its bar, then its text, then its place" {
  start = each("", "a: b\n# c\n")
  expect problem_in("{start}|d\te")?.message == needs_space
  expect problem_in("{start}{each("| d\te", "\t| d")}")?.message
    == "this line has a tab or another control character"
}

test "a comment has no effect on nesting" {
  expect parse("a\n  b\n  # c\n    d\n# e\n  f") == parse("a\n  b\n\n    d\n\n  f")
}

// It tries every choice of lines to comment out, in three entries of three lines each.
test "commenting lines out leaves each entry with just its own text, or is refused" {
  mark = each("#", "# ", "      # ", "\t# | ")
  gap = each("\n", "\r\n \r\n")
  for choice in 0..1 << 9 {
    var rows: List<Text> = ["top"], bodies = List<Text>(), stranded = List<Int>()
    for entry in 0..3 {
      var kept = List<Text>()
      for part in 0..3 {
        word = "word{entry}{part}"
        row = if part == 0 { " about: {word}" } else { "  | {word}" }
        if (choice >> (entry * 3 + part)) % 2 == 1 {
          rows.push(if mark == "#" { mark } else { mark + row })
          continue
        }

        if kept.size < part { stranded.push(1 + rows.size * gap.count("\n")) }
        kept.push(word)
        rows.push(row)
      }

      if not kept.is_empty() { bodies.push(kept.join(" ")) }
    }

    root = parse(rows.join(gap)) catch problem {
      expect stranded.first() == problem.line
      continue
    }

    expect root.body == "" and root.children.map(child => child.body) == bodies
    expect stranded.is_empty()
  }
}

test "a file from Windows is read like any other" {
  expect parse("\u{feff}a: b\r\n  c\r\n") == parse("a: b\n  c\n")
}

test "a mistake in the layout is refused at its line" {
  expect parse("# nothing\n") fails Problem { line: 1, .. }
  expect parse("| more") fails Problem { line: 1, .. }
  expect parse("a\nb") fails Problem { line: 2, .. }
  expect parse("a\n    b\n  c") fails Problem { line: 3, .. }
  expect parse("a\n\tb") fails Problem { line: 2, .. }
  expect parse("a\n  b: \u{1b}[31m") fails Problem { line: 2, .. }
  expect parse([97, 10, 32, 255]) fails Problem { line: 2, .. }
}
