const narrow = Frame { lead: "-a  ", indent: 2, width: 12 }

test "rows are filled right up to the width" {
  expect narrow.prose("one four  and then some") == ["-a  one four", "  and then", "  some"]
  expect narrow.prose("") == ["-a"]
}

test "a word that's too wide stays whole" {
  expect narrow.prose("use --dry-run-first ok") == ["-a  use", "  --dry-run-first", "  ok"]
}

test "width is counted in columns, and Japanese breaks without spaces" {
  expect narrow.prose("déjà été") == ["-a  déjà été"]
  expect Frame { lead: "", indent: 0, width: 8 }.prose("荷物を送る命令です")
    == ["荷物を送", "る命令で", "す"]
}

test "no word is lost, and a row only overflows with a single word" (sizes: List<u8>, width: u8) {
  words = sizes.map(size => "x".repeat(1 + size % 20))
  rows = Frame { lead: "  ", indent: 4, width }.fill(words)
  expect rows.join(" ").words().map(word => Text(word)) == words
  expect rows.all(row => row.size <= width or row.words().count() == 1)
}

test "an accent or a joined emoji is never cut from its character" {
  family = "👨\u{200d}👩\u{200d}👧"
  expect Frame { lead: "", indent: 0, width: each(1, 2) }.prose("か\u{3099}{family}荷")
    == ["か\u{3099}", family, "荷"]
}

test "an option or a link beside wide characters stays whole" {
  frame = Frame { lead: "", indent: 0, width: 12 }
  expect frame.prose("確認には--dry-runを使う") == ["確認には", "--dry-runを", "使う"]
  expect frame.prose("👉https://example.com/docs") == ["👉", "https://example.com/docs"]
}

const wide_samples: List<Text> = ["荷", "。", "한", "👉"]
const narrow_samples: List<Text> = [" ", "a", "é", "e\u{301}", "--dry-run", "https://example.com/a"]

// Returns what a reader takes for words, if each wide character is one by itself.
fn words_seen(text: Str) -> List<Text> {
  var spaced: Text = text
  for wide in wide_samples { spaced = spaced.replace(wide, " {wide} ") }
  spaced.words().map(word => Text(word))
}

test "in any mix of scripts, the rows have the same words, and overflow with just one" (
  choices: List<u8>,
  width: u8,
) {
  samples = wide_samples + narrow_samples
  text =
    choices.map(choice => samples[Int(choice) % samples.size]).join("").words().list().join(" ")
  frame = Frame { lead: "  ", indent: 2, width: width % 40 }
  rows = frame.prose(text)
  expect words_seen(rows.join("\n")) == words_seen(text)
  for row in rows {
    expect text.contains(row.trim())
    expect display_width(row) <= frame.width or words_seen(row).size == 1 or text.is_empty()
  }
}
