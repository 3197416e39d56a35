import ./fixtures { pages_from, refusal }

test "a command that can't be run is refused" {
  expect refusal(["option -a required", "option -b required", "exclusive -a -b"])
    == "1: there's no way to run `tool` under its rules"
  expect refusal(["option -a required hidden"])
    == "1: there's no way to run `tool` without a hidden option"
}

test "an option that no usage line could show is refused" {
  expect refusal([
    "option -q inherited",
    "command sub",
    "  option -v required",
    "  exclusive -q -v",
  ]) == "2: there's no way to give -q to `tool sub` under its rules"
  expect refusal(["option -a", "option -b", "option -h hidden", "one-of -b -h", "exclusive -a -b"])
    == "2: there's no way to give -a to `tool` without a hidden option"
}

test "a hidden option isn't listed, even as something to avoid" {
  options = pages_from([
    "option --debug hidden",
    "option --delete",
    "exclusive --debug --delete",
  ])[0].options
  expect options.map(listing => listing.option.name()) == ["--delete"]
  expect options[0].excludes.is_empty() and options[0].abbreviation == "--del"
}

test "an abbreviation is worked out again for each command" {
  pages = pages_from(["option --verbose inherited", "command sub", "  option --verify"])
  expect pages[0].options[0].abbreviation == "--v" and pages[1].options[1].abbreviation == "--verb"
}

test "old names are the first note, in the order written" {
  listing = pages_from(["option --to required repeatable --whom --for"])[0].options[0]
  expect listing.notes() == ["also --whom, --for", "required", "repeatable", "abbreviation --t"]
}

test "a listing says what the rules imply" {
  options = pages_from([
    "option -a", "option -b", "option -x", "option -y", "option -n", "option -o hidden",
    "one-of -a -b", "exclusive -a -x", "exclusive -b -y", "one-of -n -o",
  ])[0].options
  expect options[2].excludes == ["-a", "-y"]
  expect options.map(listing => listing.is_always_needed) == [false, false, false, false, true]
}
