import shlex
import ./command { Mark, Value }
import ./fixtures { pages_from, refusal }
import ./page
import ./problem { Problem }

fn Command.option_names(self) -> Text { @options.map(option => option.name()).join(" ") }

// Returns the value of the option or the argument that ends with this word.
fn value_of(declaration: Str, word: Str) -> Value? {
  tool = parse("command t\n {declaration} {word}")
  if tool.arguments is [argument] { argument.value } else { tool.options[0].value }
}

test "an option's names, value and traits come in any order" {
  [option] = parse("command t\n option required --via MODE=air|sea -m repeatable: How.").options
    else panic("expected one option")
  expect option.all_names() == ["-m", "--via"]
  expect option.value == Value { name: "MODE", choices: ["air", "sea"] }
  expect option.is_required and option.is_repeatable and option.summary == "How."
  expect not option.is_hidden and not option.is_inherited
}

test "a value is one placeholder if it's all names in capitals, and else lists its choices" {
  names: List<Text> = ["A", "KEY", "HOST:PORT", "X_1-2/3@4,5"]
  parts = names + ["json", "Get", "1", "_A", "A.B", "É"]
  first = each("A", "HOST:PORT")
  declaration = each("option -a", "argument")
  for second in parts {
    expect value_of(declaration, "{first}={second}")
      == if names.has(second) {
        Value { name: "{first}={second}", choices: [] }
      } else {
        Value { name: first, choices: [second] }
      }

    expect value_of(declaration, "{first}={second}=")
      == Value { name: first, choices: ["{second}="] }
    expect value_of(declaration, "{first}=={second}")
      == Value { name: first, choices: ["={second}"] }
    for third in parts {
      word = "{first}={second}={third}"
      expect value_of(declaration, word)
        == if names.has(second) and names.has(third) {
          Value { name: word, choices: [] }
        } else {
          Value { name: first, choices: ["{second}={third}"] }
        }

      expect value_of(declaration, "{word}|{third}")
        == Value { name: first, choices: ["{second}={third}", third] }
    }
  }
}

test "a value can't end at its first =" {
  expect refusal(["option -e KEY="]) == "2: KEY has an empty or repeated choice"
}

test "a mark may stand anywhere among an entry's traits" {
  mark = each(Mark.all)
  declaration = each("option -a A {mark.name}", "option {mark.name} A -a", "argument A {mark.name}")
  expect value_of(declaration, each("", "repeatable", mark.name))
    == Value { name: "A", choices: [], mark }
}

test "a mark is refused on a flag, on choices and with the other mark" {
  mark = each("file", "folder")
  expect refusal(["option -a {mark}"]) == "2: an option needs a VALUE to be marked file or folder"

  keyword = each("option -a", "argument")
  expect refusal(["{keyword} A=x|y {mark}"]) == "2: A has choices, so it can't be marked {mark}"
  expect refusal(["option -o OUT file", "option -m MODE=a|b file"])
    == "3: MODE has choices, so it can't be marked file"
  expect refusal(["{keyword} A {mark} folder file"]) == "2: A can't be marked both file and folder"
}

test "an inherited option reaches every level below, wherever it's declared" {
  tool = parse("""
    command git
      command remote
        command add
        option --name inherited
      option -v inherited
      option --version
    """)
  expect tool.option_names() == "-v --version"
  add = tool.subcommands[0].subcommands[0]
  expect add.title() == "git remote add" and add.option_names() == "--name -v"
  expect add.options.map(option => option.owner) == ["git remote", "git"]
}

test "a group's options belong to its commands" {
  pages = page.pages_of(parse("group mkfs.ext4\n  option -v\n  command make"))
  expect pages[0].options.is_empty()
  expect pages[1].options.map(listing => listing.option.name()) == ["-v"]
}

test "a name means one thing" {
  expect refusal(["option -a --all", "option -a"]) == "3: -a is already declared on line 2"
  expect refusal(["option --all inherited", "command sub", "  option --all"])
    == "4: --all is already declared on line 2"
  expect refusal(["option --all", "command sub", "  option --all"]) == "accepted"
  expect refusal(["command add", "command Add"]) == "3: Add is already declared on line 2"
}

test "an option's first long name is its main one, and the others are its old names" {
  names = each("-q --quiet --silent --hush", "--quiet hidden --silent V -q --hush")
  option = parse("command t\n option {names}").options[0]
  expect option.short == "-q" and option.main_name() == "--quiet"
  expect option.old_names() == ["--silent", "--hush"]
}

test "an old name is declared once, like any other" {
  expect refusal([each("option --a --a", "option --b --a --a", "option --a --b --a")])
    == "2: --a is already declared on line 2"

  first = each("--a", "--b --a")
  second = each("--a", "--c --a")
  expect refusal(["option {first}", "option {second}"]) == "3: --a is already declared on line 2"
  expect refusal(["option {first} inherited", "command sub", "  option {second}"])
    == "4: --a is already declared on line 2"
  expect refusal(["group g", "  option {first}", "  command sub", "    option {second}"])
    == "5: --a is already declared on line 3"
  expect refusal(["option {first}", "command sub", "  option {second}"]) == "accepted"
}

test "each word on a command line has one place" {
  expect refusal(["argument A", "argument B optional", "argument C optional repeatable"])
    == "accepted"
  expect refusal(["argument A optional", "argument B"]).starts_with("3: a required argument")
  expect refusal(["argument A repeatable", "argument B"]).starts_with("3: no argument can follow")
  expect refusal(["argument A", "command sub"]).starts_with("2: an argument here")
}

test "a malformed entry is refused at its line" {
  line = each(
    "option",
    "option -ab",
    "option -é",
    "option --",
    "option -a -b",
    "option --a --b -a -b",
    "option --a --",
    "option --a ---b",
    "option --a --b.c",
    "option --a --é",
    "option -a file",
    "option -a A B",
    "option -a [A]",
    "option -a A=x||y",
    "option -a A=x|x",
    "argument",
    "argument file",
    "argument A...",
    "argument A hidden",
    "argument A=-x",
    "argument A=-X",
    "argument A=",
    "argument =A",
    "argument a=B",
    "command",
    "command a b",
    "command a.b",
    "command ../a",
    "group empty",
    "about text",
    "about:",
    "flag -a",
  )
  expect refusal([line]).starts_with("2: ")
}

test "the tool's name may have dots, but nothing else that would change a page's path or a link" {
  expect parse("command mkfs.ext4").path == ["mkfs.ext4"]
  expect parse(
    "command {each("../a", "a./b", "a.b c", "a.b#c", ".a", "a.", "a..b")}"
  ) fails Problem { line: 1, .. }
}

test "only commands have lines under them" {
  expect refusal(["option -a", "  option -b"]).starts_with("3: only a command")
  expect parse("option -a") fails _
}

// Returns each rule as its options' names, with a ! if one of them is required.
fn Command.rule_texts(self) -> List<Text> {
  @rules.map(rule => {
    names = rule.options.map(at => @options[at].name()).join(" ")
    if rule.is_required { "{names}!" } else { names }
  })
}

test "a subcommand keeps the rules that are about its inherited options" {
  tool = parse("""
    command tool
      one-of -a -b
      one-of -b -c -d
      exclusive -a -d
      option -d
      option -a --all inherited
      option -b inherited
      option -c inherited
      option -r required inherited
      option -s required
      command sub
        option -x
        exclusive -x --all
        command deep
          option -y
    """)
  expect tool.rule_texts() == ["-r!", "-s!", "--all -b!", "-b -c -d!", "--all -d"]
  expect tool.subcommands[0].rule_texts() == ["-r!", "--all -b!", "-b -c", "-x --all"]
  expect tool.subcommands[0].subcommands[0].rule_texts() == ["-r!", "--all -b!", "-b -c"]
}

test "an exclusion of three inherited options stays whole at every level" {
  pages = pages_from([
    "option -a inherited",
    "option -b inherited",
    "option -c inherited",
    "exclusive -a -b -c",
    "group s",
    "  command u",
  ])
  expect pages[2].usage.map(line => line.text("u")) == ["u [-a | -b | -c]"]
}

test "a rule names two or more different options" {
  rule = each("exclusive -a", "one-of -a --all", "one-of -a -z", "exclusive -a -b: Why.")
  expect refusal(["option -a --all", "option -b", rule]).starts_with("4: ")
}

test "an old name means its option in a rule, wherever that's inherited" {
  tool = parse("""
    command tool
      option --quiet --silent --hush inherited
      option -v
      exclusive --silent -v
      command sub
        option -x
        one-of -x --hush
    """)
  expect tool.rule_texts() == ["--quiet -v"]
  expect tool.subcommands[0].rule_texts() == ["-x --quiet!"]
  expect refusal(["option --quiet --silent", "exclusive --quiet --silent"])
    == "3: --silent is in this rule twice"
}

test "an example has a caption and words" {
  example = parse("command t\n  example Greet Ann: t 'hello: Ann'").examples[0]
  expect example.caption == "Greet Ann"
    and example.words.map(word => word.received()) == ["t", "hello: Ann"]
  expect refusal([each("example:", "example tool")]).starts_with("2: write an example as")
  expect refusal(["group g", "  example: tool g", "  command c"]).starts_with("3: a group can't")
}

// Returns every text of up to this many characters from the alphabet.
fn all_texts(alphabet: Str, longest: Int) -> List<Text> {
  if longest == 0 { return [""] }
  [""]
    + all_texts(alphabet, longest - 1).flat_map(rest => alphabet.chars.map(char => "{char}{rest}"))
}

// The one difference from a shell is that a line break inside quotes counts as a space.
test "an example on several lines has the words that a shell reads from those lines" {
  for text in all_texts("a \\'\"\n", 5) {
    lines = "t {text}".split('\n').map(line => line.trim())
    expected = shlex.split(lines.join("\n "))
    tool = parse("command t\n example: {lines.join("\n | ")}") catch _ {
      expect expected is none or lines.any(line => line.ends_with(`\`))
      continue
    }

    expect expected.map(words => words.map(word => word.replace("\n ", " ")))
      == tool.examples[0].words.map(word => word.received())
  }
}

test "a continued line may end in a backslash that's escaped, or that's in prose" {
  tool = parse("command t\n about: In C:\\\n | only.\n example: t C:\\\\\n | b")
  expect tool.about == [`In C:\ only.`]
  expect tool.examples[0].words.map(word => word.received()) == ["t", `C:\`, "b"]
}

test "a backslash at the end of a line can't slip a forbidden option into an example" {
  expect refusal([
    "argument FILE repeatable",
    "option --air",
    "option --sea",
    "exclusive --air --sea",
    `example: tool --air a.txt \`,
    "  | --sea b.txt",
  ]) == `6: leave out the \ at the end of a line, since | continues it`
  expect refusal(["argument FILE repeatable", `example: tool a.txt \`, "  | b.txt"])
    .starts_with("3: leave out the")
}
