import ./fixtures { first_line, refusal }

// Each of these ends with the entries of `tool send`.
const delivery: [Str] = [
  "option -v --verbose inherited repeatable",
  "option --version",
  "command send",
  "  option -t --to ADDRESS required",
  "  option --total",
  "  option --via MODE=air|sea",
  "  option -f --fast",
  "  option -s --slow",
  "  option --secret hidden",
  "  one-of -f -s",
  "  argument FILE",
  "  argument SIZE=s|m optional repeatable",
]

const renamed: [Str] = [
  "option -q --quiet --silent --hush inherited",
  "option --color --colour WHEN=always|never inherited",
  "command send",
  "  option --silent-run",
  "  option --verbose --hush-not",
  "  option --debug --log hidden",
  "  exclusive --quiet --verbose",
]

// Returns what's wrong with `tool send` followed by these words, as an example after these entries.
fn verdict(entries: [Str], words: Str) -> Text {
  example = "  example: tool send {words}"
  lines = entries + [example[..]]
  refusal(lines).trim_prefix("{first_line + entries.size}: this example ")
}

test "options can be bundled, attached, abbreviated and mixed with arguments" {
  words = each(
    "--to ann -f a",
    "a --to=ann --slow",
    "-vvftann a",
    "-ft ann a s m s",
    "-ft - -",
    "-f --to= a",
    "--to=-5 --fa --vi air --ver a",
    "-ft ann -- --secret m",
    "-ft 'Ann Lee' 'a b'",
  )
  expect verdict(delivery, words) == "accepted"
}

test "an example has to follow the rules" {
  expect verdict(delivery, "-f a") == "needs --to"
  expect verdict(delivery, "-t ann a") == "needs --fast or --slow"
  expect verdict(delivery, "-t ann -fs a") == "has both --fast and --slow"
  expect verdict(delivery, "-t ann -f --fast a") == "repeats --fast"
  expect verdict(delivery, "-t ann -f --secret a") == "would reveal the hidden option --secret"
}

test "an example's options have to be the command's own or inherited" {
  expect verdict(delivery, "-ft ann --version a") == "has the unknown option --version"
  expect verdict(delivery, "-fé") == "has the unknown option -é"
  expect verdict(delivery, "--=x") == "has the unknown option --"
  expect verdict(delivery, "--t ann -f a") == "has --t, which could be --to or --total"
  expect verdict(delivery, "-t ann --s a") == "has --s, which could be --slow or --secret"
}

test "an example's values and arguments have to fit" {
  expect verdict(delivery, "-f a --to") == "needs a value for --to"
  expect verdict(delivery, "--to -f a") == "needs a value for --to"
  expect verdict(delivery, "-t ann --fast=yes a") == "gives a value to --fast, which takes none"
  expect verdict(delivery, "-ft ann --via rail a")
    == "has 'rail' for MODE, which is one of air, sea"
  expect verdict(delivery, "-ft ann") == "needs FILE"
  expect verdict(delivery, "-ft ann a s xl") == "has 'xl' for SIZE, which is one of s, m"
  expect refusal(["argument A", "example: tool a b"])
    == "3: this example has the extra argument 'b'"
}

test "an old name is read as the main one is, whole or cut short" {
  words = each("--silent", "--hush", "--hush-", "--colour never", "--colour=never", "--colou=never")
  expect verdict(renamed, words) == "accepted"
  expect verdict(renamed, each("--quiet --silent", "--hush --silent", "--hush -q"))
    == "repeats --quiet"
  expect verdict(renamed, "--silent --hush-n") == "has both --quiet and --verbose"
  expect verdict(renamed, "--silent=yes") == "gives a value to --quiet, which takes none"
  expect verdict(renamed, "--colour") == "needs a value for --color"
  expect verdict(renamed, each("--log", "--l")) == "would reveal the hidden option --debug"
}

test "a word is only ambiguous if it begins the names of two options" {
  expect verdict(renamed, "--col never") == "accepted"
  expect verdict(renamed, "--sil") == "has --sil, which could be --silent-run or --quiet"
  expect verdict(renamed, "--hus") == "has --hus, which could be --verbose or --quiet"
}

test "a hidden option's old name can make a word ambiguous" {
  expect refusal(["option --size", "option --quiet --silent hidden", "example: tool --si"])
    == "4: this example has --si, which could be --size or --quiet"
}

test "a ~ that a shell would replace is any value, but never one of the choices" {
  argument = "argument DIR=~|~/a|a=~|a=b:~|A_1=~|a~"
  expect refusal([argument, "example: tool ~/a"])
    .starts_with("3: this example has '<home folder>/a'")
  expect refusal([argument, "example: tool {each("~", "a=~", "a=b:~", "A_1=~")}"])
    .starts_with("3: ")
  expect refusal([argument, "example: tool {each("'~'", `\~/a`, "'a=~'", "a~")}"]) == "accepted"
  expect refusal(["option --dir DIR=~|.", "example: tool --dir=~"]) == "accepted"
  expect refusal(["argument DIR", "example: tool ~/a"]) == "accepted"
  expect refusal(["option --p P=k=a:~/b|x", "example: tool --p k='a:~/b'"]) == "accepted"
}

test "a choice whose ~ a shell would replace is refused, with advice to quote it" {
  expect refusal([
    "option --cache DIR=~/.cache|/var/cache",
    "example: tool --cache '~/.cache'",
    "example: tool --cache=~/.cache",
    "example: tool --cache ~/.cache",
  ])
    == "5: this example has '<home folder>/.cache' for DIR, which is one of ~/.cache, /var/cache; "
      + "quote the word, so that a shell leaves its ~ alone"

  word = each("k=a:~/b", "~ann")
  message = refusal(["option --p P={word}|x", "example: tool --p {word}"])
  expect message.starts_with("3: ") and message.contains("quote the word")
}

test "an example has to run its own command" {
  expect refusal(["example: other"]) == "2: this example has to begin with `tool`"
  expect refusal(["command a", "  example: tool"]) == "3: this example has to begin with `tool a`"
  expect refusal(["command a", "example: tool a"])
    == "3: this example belongs under the subcommand a"
}
