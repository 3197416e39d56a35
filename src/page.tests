import ./fixtures { refusal }

test "a command that can't be run is refused" {
  expect refusal(["option -a required", "option -b required", "exclusive -a -b"])
    == "1: there's no way to run `tool` under its rules"
  expect refusal(["option -a required hidden"])
    == "1: there's no way to run `tool` without a hidden option"
}

test "an option that no usage line could show is refused" {
  expect refusal([
    "option -q inherited",
    "command sub",
    "  option -v required",
    "  exclusive -q -v",
  ]) == "2: there's no way to give -q to `tool sub` under its rules"
  expect refusal(["option -a", "option -b", "option -h hidden", "one-of -b -h", "exclusive -a -b"])
    == "2: there's no way to give -a to `tool` without a hidden option"
}
