import ./description

fn options_named(names: [Str]) -> List<Option> {
  description.parse("command t\n{names.map(name => " option {name}\n").join("")}").options
}

fn abbreviations(names: [Str]) -> List<Text> {
  options = options_named(names)
  List.filled_by(options.size, at => shortest(options, at) else "none")
}

test "an abbreviation stops at the first letter that sets it apart" {
  expect abbreviations(["--verbose", "--version", "--all", "-v"])
    == ["--verb", "--vers", "--a", "none"]
}

test "a name that begins another has no abbreviation" {
  expect abbreviations(["--color", "--color-mode", "--x"]) == ["none", "--color-m", "none"]
}

test "a hidden option lengthens an abbreviation" {
  expect abbreviations(["--delete", "--debug hidden"])[0] == "--del"
}

test "another option's old name lengthens an abbreviation, and its own never do" {
  expect abbreviations(["--color --colour --col", "--verbose --all"]) == ["--c", "--v"]
  expect abbreviations(["--size", "--quiet --hush --silent {each("", "hidden")}"])
    == ["--siz", "--q"]
  expect abbreviations(["--color", "--paint --color-mode"]) == ["none", "--p"]
  expect abbreviations(["--color", "--width --col"]) == ["--colo", "--w"]
}

test "an abbreviation is never of an old name" {
  expect abbreviations(["--all --every", "--allow"]) == ["none", "--allo"]
}

test "the abbreviation is the first beginning that works" (spellings: List<List<Bool>>) {
  names = Set.of(
    spellings.map(bits => "--a{bits.map(bit => if bit { "a" } else { "b" }).join("")}")
  ).keys()
  found = abbreviations(names.map(name => name[..]))
  for at, name in names {
    var expected: Text = "none"
    for size in reverse 3..name.size {
      if names.count(other => other.starts_with(name[..size])) == 1 { expected = name[..size] }
    }

    expect found[at] == expected
  }
}
