import ./fixtures { pages_from }

test "the table has each command, option, value and argument, and nothing hidden" {
  pages = pages_from([
    "option -v --verbose inherited repeatable: Say more.",
    "option --debug inherited hidden",
    "command send: Send it.",
    "  option --via MODE=air|sea: How.",
    "  option -o FILE",
    "  exclusive -o -v --debug",
    "  argument TO: Who.",
    "  argument SIZE=s|m optional repeatable",
  ])
  expect table_of(pages).replace("\t", "|") == """
    command|when|kind|word|letter|abbreviation|unless|summary
    tool|first|command|send||||Send it.
    tool|any|option|--verbose|-v|--v||Say more.
    tool send|any|option|--via||--vi|--via|How.
    tool send|--via|choice|air||||How.
    tool send|--via|choice|sea||||How.
    tool send|any|option|-o|-o||-o --verbose|
    tool send|-o|placeholder|FILE||||
    tool send|any|option|--verbose|-v|--ve|-o|Say more.
    tool send|1|placeholder|TO||||Who.
    tool send|2+|choice|s||||
    tool send|2+|choice|m||||

    """
}

test "a choice may end in a colon, even the last one" {
  pages = pages_from(["option --drive D=C:|D:: The drive.", "option folder -o DIR: Where."])
  expect table_of(pages).replace("\t", "|") == """
    command|when|kind|word|letter|abbreviation|unless|summary
    tool|any|option|--drive||--d|--drive|The drive.
    tool|--drive|choice|C:||||The drive.
    tool|--drive|choice|D:||||The drive.
    tool|any|option|-o|-o||-o|Where.
    tool|-o|folder|DIR||||Where.

    """
}
