import ./problem { Problem }

test "a word keeps its quotes for printing, and loses them for checking" {
  words = split(1, `send  --to='Ann "B" $5' "it's" a\ b '' é#1`)
  expect words.map(word => word.written)
    == ["send", `--to='Ann "B" $5'`, `"it's"`, `a\ b`, "''", "é#1"]
  expect words.map(word => word.value) == ["send", `--to=Ann "B" $5`, "it's", "a b", "", "é#1"]
}

test "what a shell would expand or run is refused" {
  text = each("a | b", "a >b", "a;b", "a *.txt", "a $X", `a "$X"`, "a `b`", "a #b", "a \{b,c}")
  expect split(7, text) fails Problem { line: 7, .. }
}

test "an open quote is refused" {
  expect split(7, each("a 'b", `a "b\"`, `a b\`)) fails Problem { line: 7, .. }
}

test "any words can be written with quotes" (values: List<Text>) {
  text = shlex.join(values.map(value => value[..]))
  expect split(1, text).map(word => word.value) == values
}
