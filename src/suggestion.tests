import ./description
import ./page { pages_of }

const delivery = """
  group t
    option -v --verbose: Say more.
    command send: Book a delivery.
      argument LIST file repeatable: What to send.
      option -t --to ADDRESS required: Who gets it.
      option --air: By air.
      option --sea: By sea.
      option --battery: Has a battery.
      option --size SIZE=small|medium|mini: The box.
      option --secret KEY hidden
      one-of --air --sea
      exclusive --air --battery
    command track: Follow it.
    command search
  """

// A line that ends in a space ends in an empty word, and a _ is a space inside a word.
fn printed(text: Str, line: Str) -> Text {
  tool = description.parse(text)
  lines_for(tool, pages_of(tool), line.split(' ').map(word => word.replace("_", " ")))
}

fn offered(text: Str, line: Str) -> Text {
  printed(text, line).lines().map(row => Text(row.split('\t').list()[1])).join(" ")
}

test "a row gives its kind, its word and its summary" {
  expect printed(delivery, "se") == "command\tsend\tBook a delivery.\ncommand\tsearch\t\n"
  expect printed(delivery, "send --sec k -vt Ann_Lee --b -")
    == "option\t--sea\tBy sea.\noption\t--size\tThe box.\n"
  expect printed(delivery, "send a.txt --si=m")
    == "choice\tmedium\tThe box.\nchoice\tmini\tThe box.\n"
  expect printed(delivery, "send --air -tbob -- --s") == "file\tLIST\tWhat to send.\n"
}

test "an option that awaits its value comes before anything else" {
  expect offered(delivery, "send --size ") == "small medium mini"
  expect offered(delivery, "send -vt {each("", "x", "-", "--size=")}") == "ADDRESS"
}

test "options are offered unasked only where there's nothing else" {
  text = "command t\n option -a\n option -b\n command go\n  option -c\n  argument A=x|y"
  expect offered(text, "") == "go"
  expect offered(text, "-") == "-a -b"
  expect offered(text, "-a ") == "-b"
  expect offered(text, "go ") == "x y"
  expect offered(text, "go z") == ""
  expect offered(text, "go x ") == "-c"
  expect offered(text, each("-a go ", "go z ", "go x y ", "-- ", "go x -- ")) == ""
}

test "nothing fits after a mistake" {
  mistake = each("--air --battery", "--nope", "--s", "-vv", "--size=xl", "--air=1", "--to --air")
  expect printed(delivery, "send {mistake} {each("", "-", "--size ", "--size=")}") == ""
  expect printed(delivery, each("-", "-v ", "nope ", "send --sea --to -- ")) == ""
}

test "an option that can't be added has no values" {
  expect offered(delivery, "send --size=mini {each("--size ", "--size=", "--air=", "--=")}") == ""
}

test "after -- it's too late to give a required option" {
  expect offered(delivery, "send --air -- ") == ""
}

test "a dead end of three options isn't offered" {
  text = """
    command t
      option -a
      option -b
      option -c: The last way.
      option -x
      option -y
      option -z
      option -v repeatable: Say more.
      one-of -a -b -c
      exclusive -x -a
      exclusive -y -b
      exclusive -z -c
    """
  expect printed(text, "-xv -y ") == "option\t-c\tThe last way.\noption\t-v\tSay more.\n"
}

test "a hidden option counts once it's typed, but is never offered or relied on" {
  text = """
    command t
      option -a
      option -b
      option -x
      option -y
      option --key K=on|off hidden repeatable
      one-of -a -b --key
      exclusive -x -a
      exclusive -y -b
    """
  expect offered(text, "-x ") == "-b"
  expect offered(text, "--key on -x ") == "-y"
  expect offered(text, each("--k", "--key ", "--key=", "--key no ", "-xy ")) == ""
}

test "a choice that looks like an option is offered only after =" {
  text = "command t\n option --level N=-1|-|1\n option --down N=-1|-2"
  expect offered(text, "--level ") == "- 1"
  expect offered(text, "--level=") == "-1 - 1"
  expect offered(text, "--") == "--level"
  expect offered(text, "--down=") == "-1 -2"
  expect printed("command t\n option --level N=-1|-2: How deep.", "--level=")
    == "choice\t-1\tHow deep.\nchoice\t-2\tHow deep.\n"
}

test "an old name is read, but never offered" {
  text = """
    group t
      option --quiet --silent: Say less.
      command send
        option --to --recipient NAME=ann|bob required: Who gets it.
        option -v --verbose: Say more.
        option --debug --log hidden
        exclusive --silent --verbose
    """
  expect printed(text, "send --log --silent -") == "option\t--to\tWho gets it.\n"
  expect printed(text, each("send --rec=b", "send --recipient b")) == "choice\tbob\tWho gets it.\n"
  expect printed(text, each("send --sil", "send --silent", "send --quiet --silent -")) == ""
  expect offered(text, "send -") == "--to --verbose --quiet"
}
