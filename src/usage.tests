import ./fixtures { pages_from }

fn usage_of(lines: [Str]) -> List<Text> {
  pages_from(lines).flat_map(page => page.usage.map(line => line.text(page.title())))
}

test "an option goes by its shorter name, with its value" {
  expect usage_of(["option -o --out FILE required", "option --via MODE=air|sea"])
    == ["tool -o FILE [--via MODE]"]
}

test "a placeholder may have several = signs, and be inherited or an argument" {
  expect usage_of([
    "group g",
    "  option -c SECTION=KEY=VALUE",
    "  command set",
    "    argument NAME=VALUE repeatable",
    "    example: tool g set -c a=b=c x=1 y=2",
  ])[2..] == ["tool g COMMAND ...", "tool g set [-c SECTION=KEY=VALUE] NAME=VALUE..."]
}

test "dots repeat one whole option, and never a choice" {
  expect usage_of(["option -v repeatable", "option -I DIR repeatable"])
    == ["tool [-v]... [-I DIR]..."]
  expect usage_of(["option -v repeatable", "option -I DIR repeatable", "exclusive -v -I"])
    == ["tool [-v... | (-I DIR)...]"]
}

test "optional arguments nest" {
  expect usage_of(["argument A", "argument B optional", "argument C optional repeatable"])
    == ["tool A [B [C...]]"]
}

test "every line of a split has the other options and the arguments" {
  expect usage_of([
    "option -a", "option -b", "option -c", "option -d", "option -v", "argument FILE",
    "exclusive -a -b", "exclusive -b -c", "exclusive -c -d",
  ]) == ["tool [-a] [-c | -d] [-v] FILE", "tool -b [-d] [-v] FILE"]
}

test "a split keeps values and optional arguments" {
  expect usage_of([
    "argument ID optional repeatable",
    "option --json",
    "option --watch",
    "option --since DATE",
    "option --last",
    "exclusive --json --watch",
    "exclusive --watch --since",
    "exclusive --since --last",
  ]) == ["tool [--json] [--since DATE | --last] [ID...]", "tool --watch [--last] [ID...]"]
}

test "a subcommand that inherits part of a choice needs none of it" {
  expect usage_of([
    "option -a inherited",
    "option -b",
    "one-of -a -b",
    "command go",
    "  argument FROM optional",
    "  argument TO optional",
  ]) == ["tool (-a | -b)", "tool COMMAND ...", "tool go [-a] [FROM [TO]]"]
}

test "a command can be run by itself, and a group can't" {
  expect usage_of(["option -v inherited", "group remote", "  command add"])
    == ["tool [-v]", "tool COMMAND ...", "tool remote COMMAND ...", "tool remote add [-v]"]
}

test "a choice with one visible option left requires that one" {
  expect usage_of(["option --new", "option --old hidden", "one-of --new --old"]) == ["tool --new"]
}
