import ./problem { Problem }

test "a word keeps its quotes for printing, and loses them for checking" {
  words = split(1, `send  --to='Ann "B" $5' "it's" a\ b '' é#1`)
  expect words.map(word => word.written)
    == ["send", `--to='Ann "B" $5'`, `"it's"`, `a\ b`, "''", "é#1"]
  expect words.map(word => word.received()) == ["send", `--to=Ann "B" $5`, "it's", "a b", "", "é#1"]
}

test "what a shell would expand or run is refused" {
  text = each("a | b", "a >b", "a;b", "a *.txt", "a $X", `a "$X"`, "a `b`", "a #b", "a \{b,c}")
  expect split(7, text) fails Problem { line: 7, .. }
}

// The module lists what a shell acts on. This lists the rest, so that the two can't share a slip.
const plain_punctuation = "#%+,-./:=@]^_}~"

test "each printable character is either plain, or refused until it's quoted" {
  char = Char(u8(each(33..127)))
  if char is '\'' | '"' | '\\' { return }

  text = "a{char}b"
  if char is 'a'..='z' | 'A'..='Z' | '0'..='9' or plain_punctuation.contains("{char}") {
    expect split(7, text) == [Word { written: text, unquoted: text }]
  } else {
    expect split(7, each(text, "{char}", "'a'{char}", "\\a{char}")) fails Problem { line: 7, .. }
  }

  expect split(7, each("'{text}'", "a\\{char}b")).map(word => word.received()) == [text]
  if char is '$' | '`' | '!' {
    expect split(7, each("\"{text}\"", "\"'{text}'\"")) fails Problem { line: 7, .. }
  } else {
    expect split(7, "\"{text}\"").map(word => word.received()) == [text]
  }
}

test "a shell replaces a ~ that begins a word, or a part of an assignment" {
  text = each("~", "~/a", "~ann", "a=~", "a=b:~", "A_1=~", "k=a:~/b")
  expect split(1, text) == [Word { written: text, unquoted: text, has_home_folder: true }]
  expect split(1, "~/a")[0].received() == "<home folder>/a"
}

test "any other ~ is plain text" {
  text = each("'~'", `\~/a`, "'a=~'", "a~", "--dir=~", "=~", "~=", "k='a:~/b'")
  [word] = split(1, text) else panic("expected one word")
  expect not word.has_home_folder and word.received() == shlex.split(text)?.first()
}

test "an open quote is refused" {
  expect split(7, each("a 'b", `a "b\"`, `a b\`)) fails Problem { line: 7, .. }
}

test "any words can be written with quotes" (values: List<Text>) {
  text = shlex.join(values.map(value => value[..]))
  expect split(1, text).map(word => word.received()) == values
}
