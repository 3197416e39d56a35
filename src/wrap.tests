const narrow = Frame { lead: "-a  ", indent: 2, width: 12 }

test "rows are filled right up to the width" {
  expect narrow.prose("one four  and then some") == ["-a  one four", "  and then", "  some"]
  expect narrow.prose("") == ["-a"]
}

test "a word that's too wide stays whole" {
  expect narrow.prose("use --dry-run-first ok") == ["-a  use", "  --dry-run-first", "  ok"]
}

test "width is counted in columns, and Japanese breaks without spaces" {
  expect narrow.prose("déjà été") == ["-a  déjà été"]
  expect Frame { lead: "", indent: 0, width: 8 }.prose("荷物を送る命令です")
    == ["荷物を送", "る命令で", "す"]
}

test "no word is lost, and a row only overflows with a single word" (sizes: List<u8>, width: u8) {
  words = sizes.map(size => "x".repeat(1 + size % 20))
  rows = Frame { lead: "  ", indent: 4, width }.fill(words)
  expect rows.join(" ").words().map(word => Text(word)) == words
  expect rows.all(row => row.size <= width or row.words().count() == 1)
}

test "an accent or a joined emoji is never cut from its character" {
  family = "👨\u{200d}👩\u{200d}👧"
  expect Frame { lead: "", indent: 0, width: each(1, 2) }.prose("か\u{3099}{family}荷")
    == ["か\u{3099}", family, "荷"]
}

test "an option or a link beside wide characters stays whole" {
  frame = Frame { lead: "", indent: 0, width: 12 }
  expect frame.prose("確認には--dry-runを使う") == ["確認には", "--dry-runを", "使う"]
  expect frame.prose("👉https://example.com/docs") == ["👉", "https://example.com/docs"]
}
