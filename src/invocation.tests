import ./fixtures { refusal }

// Returns what's wrong with `tool send` followed by these words.
fn verdict(words: Str) -> Text {
  refusal([
    "option -v --verbose inherited repeatable",
    "option --version",
    "command send",
    "  option -t --to ADDRESS required",
    "  option --total",
    "  option --via MODE=air|sea",
    "  option -f --fast",
    "  option -s --slow",
    "  option --secret hidden",
    "  one-of -f -s",
    "  argument FILE",
    "  argument SIZE=s|m optional repeatable",
    "  example: tool send {words}",
  ]).trim_prefix("14: this example ")
}

test "options can be bundled, attached, abbreviated and mixed with arguments" {
  words = each(
    "--to ann -f a",
    "a --to=ann --slow",
    "-vvftann a",
    "-ft ann a s m s",
    "-ft - -",
    "-f --to= a",
    "--to=-5 --fa --vi air --ver a",
    "-ft ann -- --secret m",
    "-ft 'Ann Lee' 'a b'",
  )
  expect verdict(words) == "accepted"
}

test "an example has to follow the rules" {
  expect verdict("-f a") == "needs --to"
  expect verdict("-t ann a") == "needs --fast or --slow"
  expect verdict("-t ann -fs a") == "has both --fast and --slow"
  expect verdict("-t ann -f --fast a") == "repeats --fast"
  expect verdict("-t ann -f --secret a") == "would reveal the hidden option --secret"
}

test "an example's options have to be the command's own or inherited" {
  expect verdict("-ft ann --version a") == "has the unknown option --version"
  expect verdict("-fé") == "has the unknown option -é"
  expect verdict("--=x") == "has the unknown option --"
  expect verdict("--t ann -f a") == "has --t, which could be --to or --total"
  expect verdict("-t ann --s a") == "has --s, which could be --slow or --secret"
}

test "an example's values and arguments have to fit" {
  expect verdict("-f a --to") == "needs a value for --to"
  expect verdict("--to -f a") == "needs a value for --to"
  expect verdict("-t ann --fast=yes a") == "gives a value to --fast, which takes none"
  expect verdict("-ft ann --via rail a") == "has 'rail' for MODE, which is one of air, sea"
  expect verdict("-ft ann") == "needs FILE"
  expect verdict("-ft ann a s xl") == "has 'xl' for SIZE, which is one of s, m"
  expect refusal(["argument A", "example: tool a b"])
    == "3: this example has the extra argument 'b'"
}

// Returns what's wrong with these words, for a command that inherits options with old names.
fn renamed_verdict(words: Str) -> Text {
  refusal([
    "option -q --quiet --silent --hush inherited",
    "option --color --colour WHEN=always|never inherited",
    "command send",
    "  option --silent-run",
    "  option --verbose --hush-not",
    "  option --debug --log hidden",
    "  exclusive --quiet --verbose",
    "  example: tool send {words}",
  ]).trim_prefix("9: this example ")
}

test "an old name is read as the main one is, whole or cut short" {
  words = each("--silent", "--hush", "--hush-", "--colour never", "--colour=never", "--colou=never")
  expect renamed_verdict(words) == "accepted"
  expect renamed_verdict(each("--quiet --silent", "--hush --silent", "--hush -q"))
    == "repeats --quiet"
  expect renamed_verdict("--silent --hush-n") == "has both --quiet and --verbose"
  expect renamed_verdict("--silent=yes") == "gives a value to --quiet, which takes none"
  expect renamed_verdict("--colour") == "needs a value for --color"
  expect renamed_verdict(each("--log", "--l")) == "would reveal the hidden option --debug"
}

test "a word is only ambiguous if it begins the names of two options" {
  expect renamed_verdict("--col never") == "accepted"
  expect renamed_verdict("--sil") == "has --sil, which could be --silent-run or --quiet"
  expect renamed_verdict("--hus") == "has --hus, which could be --verbose or --quiet"
}

test "a hidden option's old name can make a word ambiguous" {
  expect refusal(["option --size", "option --quiet --silent hidden", "example: tool --si"])
    == "4: this example has --si, which could be --size or --quiet"
}

test "a ~ that a shell would replace is any value, but never one of the choices" {
  argument = "argument DIR=~|~/a|a=~|a=b:~|A_1=~|a~"
  expect refusal([argument, "example: tool ~/a"])
    .starts_with("3: this example has '<home folder>/a'")
  expect refusal([argument, "example: tool {each("~", "a=~", "a=b:~", "A_1=~")}"])
    .starts_with("3: ")
  expect refusal([argument, "example: tool {each("'~'", `\~/a`, "'a=~'", "a~")}"]) == "accepted"
  expect refusal(["option --dir DIR=~|.", "example: tool --dir=~"]) == "accepted"
  expect refusal(["argument DIR", "example: tool ~/a"]) == "accepted"
}

test "an example has to run its own command" {
  expect refusal(["example: other"]) == "2: this example has to begin with `tool`"
  expect refusal(["command a", "  example: tool"]) == "3: this example has to begin with `tool a`"
  expect refusal(["command a", "example: tool a"])
    == "3: this example belongs under the subcommand a"
}

test "a backslash at the end of a line can't slip a forbidden option into an example" {
  expect refusal([
    "argument FILE repeatable",
    "option --air",
    "option --sea",
    "exclusive --air --sea",
    `example: tool --air a.txt \`,
    "  | --sea b.txt",
  ]) == `6: leave out the \ at the end of a line, since | continues it`
  expect refusal(["argument FILE repeatable", `example: tool a.txt \`, "  | b.txt"])
    .starts_with("3: leave out the")
}
