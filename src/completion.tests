import ./fixtures { page_with_old_names, pages_from }

// Returns the table with a bar for each tab.
fn barred_table(pages: [Page]) -> Text {
  text = table_of(pages)
  expect not text.has('|')
  text.replace("\t", "|")
}

test "the table has each command, option, value and argument, and nothing hidden" {
  pages = pages_from([
    "option -v --verbose inherited repeatable: Say more.",
    "option --debug inherited hidden",
    "command send: Send it.",
    "  option --via MODE=air|sea: How.",
    "  option -o FILE",
    "  exclusive -o -v --debug",
    "  argument TO: Who.",
    "  argument SIZE=s|m optional repeatable",
  ])
  expect barred_table(pages) == """
    command|when|kind|word|letter|abbreviation|unless|summary
    tool|first|command|send||||Send it.
    tool|any|option|--verbose|-v|--v||Say more.
    tool send|any|option|--via||--vi|--via|How.
    tool send|--via|choice|air||||How.
    tool send|--via|choice|sea||||How.
    tool send|any|option|-o|-o||-o --verbose|
    tool send|-o|placeholder|FILE||||
    tool send|any|option|--verbose|-v|--ve|-o|Say more.
    tool send|1|placeholder|TO||||Who.
    tool send|2+|choice|s||||
    tool send|2+|choice|m||||

    """
}

test "a choice may end in a colon, even the last one" {
  pages = pages_from(["option --drive D=C:|D:: The drive.", "option folder -o DIR: Where."])
  expect barred_table(pages) == """
    command|when|kind|word|letter|abbreviation|unless|summary
    tool|any|option|--drive||--d|--drive|The drive.
    tool|--drive|choice|C:||||The drive.
    tool|--drive|choice|D:||||The drive.
    tool|any|option|-o|-o||-o|Where.
    tool|-o|folder|DIR||||Where.

    """
}

test "the table tells a placeholder that has a = from a list of choices" {
  pages = pages_from([
    "option -r NAME=HOST:PORT: Route.",
    "option -m METHOD=GET|POST: Method.",
    "option -f FORMAT=json: Format.",
    "argument VAR=TEXT optional repeatable: Set.",
  ])
  expect barred_table(pages) == """
    command|when|kind|word|letter|abbreviation|unless|summary
    tool|any|option|-r|-r||-r|Route.
    tool|-r|placeholder|NAME=HOST:PORT||||Route.
    tool|any|option|-m|-m||-m|Method.
    tool|-m|choice|GET||||Method.
    tool|-m|choice|POST||||Method.
    tool|any|option|-f|-f||-f|Format.
    tool|-f|choice|json||||Format.
    tool|1+|placeholder|VAR=TEXT||||Set.

    """
}

test "the table says which values are files and folders" {
  pages = pages_from([
    "option -o --out DIR folder: Where.",
    "option -n NAME: Who.",
    "argument FILE optional file repeatable: What.",
  ])
  expect barred_table(pages) == """
    command|when|kind|word|letter|abbreviation|unless|summary
    tool|any|option|--out|-o|--o|--out|Where.
    tool|--out|folder|DIR||||Where.
    tool|any|option|-n|-n||-n|Who.
    tool|-n|placeholder|NAME||||Who.
    tool|1+|file|FILE||||What.

    """
}

test "the table has no old names" {
  expect barred_table([page_with_old_names()]) == """
    command|when|kind|word|letter|abbreviation|unless|summary
    tool|any|option|--quiet|-q|--q|--quiet --verbose|Say less.
    tool|any|option|--verbose|-v|--v|--verbose --quiet|Say more.
    tool|any|option|--color||--c|--color|When to use color.
    tool|--color|choice|always||||When to use color.
    tool|--color|choice|never||||When to use color.
    tool|1|placeholder|FILE||||What to copy.

    """
}
