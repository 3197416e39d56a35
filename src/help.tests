import ./fixtures { page_with_old_names, pages_from, parcel_pages }

test "a command's screen" {
  expect screen(parcel_pages()[1], 80) == """
    parcel send - Book a delivery.

    Usage:
      parcel send -t ADDRESS (--air | --sea [--battery]) [--depot NAME]
                  [--size SIZE] [-v... | -q] FILE...

    Arguments:
      FILE...           The packing lists, one for each parcel.

    Options:
      -t, --to ADDRESS  Who gets the parcels. (required; abbreviation --t)
          --air         Send by air. (abbreviation --a; not with --sea, --battery)
          --sea         Send by sea, which takes weeks. (abbreviation --se; not with
                        --air)
          --battery     Declare a lithium battery, which airlines won't carry.
                        (abbreviation --b; not with --air)
          --depot NAME  Hold the parcels at a depot. (abbreviation --dep)
          --size SIZE   The box to use. (one of small, medium, large; abbreviation
                        --si)

    Options from parcel:
      -v, --verbose     Say more about each step. (repeatable; abbreviation --v; not
                        with --quiet)
      -q, --quiet       Print nothing but errors. (abbreviation --q; not with
                        --verbose)

    Examples:
      # Send two parcels by air
      parcel send --to 'Ann Lee, 4 Mill Lane, Leeds' --air --size small books.txt \\
          games.txt

      parcel send -t bob --sea --battery laptop.txt

    """
}

test "a group's screen lists only its commands" {
  expect screen(parcel_pages()[3], 80) == """
    parcel carrier - Manage your accounts with carriers.

    Usage:
      parcel carrier COMMAND ...

    Commands:
      add     Add an account.
      remove  Forget an account.

    """
}

test "a long label gets its own row, and a long choice breaks before a bar" {
  page = pages_from([
    "option --first-of-two: One.",
    "option -s",
    "option --third-one DIR",
    "one-of --first-of-two -s --third-one",
  ])[0]
  expect screen(page, 30) == """
    tool

    Usage:
      tool (--first-of-two | -s
           | --third-one DIR)

    Options:
          --first-of-two
          One. (abbreviation --f;
          not with -s,
          --third-one)
      -s  (not with
          --first-of-two,
          --third-one)
          --third-one DIR
          (abbreviation --t; not
          with --first-of-two, -s)

    """
}

test "an entry is shown as one text, whatever blank lines and lone bars are inside it" {
  page = pages_from([
    "about: Open",
    "  |",
    "  | a link.",
    "# The safe way.",
    "option -k: Keep a copy",
    "",
    "  | of each file.",
    "# option --purge: Delete each file",
    "#   | for good, with no copy.",
    "option -m MODE=off|on",
    "  | required: The mode.",
  ])[0]
  expect screen(page, 80) == """
    tool

    Usage:
      tool [-k] -m MODE

    Open a link.

    Options:
      -k       Keep a copy of each file.
      -m MODE  The mode. (required; one of off, on)

    """
  expect screen(pages_from(["| : Open", "|", "| a link."])[0], 80)
    .starts_with("tool - Open a link.\n")
}

test "KEY=VALUE is shown whole, and an example may give it any word" {
  page = pages_from([
    "option -e --env KEY=VALUE repeatable: Set a variable.",
    "example: tool -e A=1 --env=B=2 -e HOME",
  ])[0]
  expect screen(page, 80) == """
    tool

    Usage:
      tool [-e KEY=VALUE]...

    Options:
      -e, --env KEY=VALUE  Set a variable. (repeatable; abbreviation --e)

    Examples:
      tool -e A=1 --env=B=2 -e HOME

    """
}

test "choices and examples that have a ~ are shown as they were written" {
  page = pages_from([
    "option -o OP=eq|=~|~=: The test.",
    "example: tool -o =~",
    "example: tool -o ~=",
  ])[0]
  expect screen(page, 80) == """
    tool

    Usage:
      tool [-o OP]

    Options:
      -o OP  The test. (one of eq, =~, ~=)

    Examples:
      tool -o =~

      tool -o ~=

    """
}

test "old names are shown in a note, and nowhere else but an example" {
  expect screen(page_with_old_names(), 120) == """
    tool

    Usage:
      tool [-q | -v] [--color WHEN] FILE

    Arguments:
      FILE              What to copy.

    Options:
      -q, --quiet       Say less. (also --silent, --hush; abbreviation --q; not with --verbose)
      -v, --verbose     Say more. (abbreviation --v; not with --quiet)
          --color WHEN  When to use color. (also --colour; one of always, never; abbreviation --c)

    Examples:
      tool --sil --col=never a.txt

    """
}

test "long names line up only when some option has a letter" {
  expect screen(pages_from(["option --x"])[0], 80).ends_with("Options:\n  --x\n")
  expect screen(pages_from(["option --x", "option -y"])[0], 80).ends_with("\n      --x\n  -y\n")
}

test "an example or a choice that just fits isn't broken" {
  page = pages_from(["argument A", "example: tool abcde"])[0]
  expect screen(page, 12).ends_with("\n  tool abcde\n")
  expect screen(page, 11).ends_with("\n  tool \\\n      abcde\n")

  choice = pages_from(["option -a", "option -b", "one-of -a -b"])[0]
  expect screen(choice, 15).contains("\n  tool\n      (-a | -b)\n")
}

test "a quoted word in an example stays whole on a narrow screen" {
  page = pages_from([
    "option -v inherited: Say more about each step.",
    "command send: Send it.",
    "  argument FILE",
    "  example Send one: tool send -v 'my long file name.txt'",
  ])[1]
  expect screen(page, 30) == """
    tool send - Send it.

    Usage:
      tool send [-v] FILE

    Arguments:
      FILE

    Options from tool:
      -v    Say more about each
            step.

    Examples:
      # Send one
      tool send -v \\
          'my long file name.txt'

    """
}

fn bare_words(text: Str) -> List<Text> {
  text.words().filter(word => word != "#" and word != `\`).map(word => Text(word))
}

test "every width shows the same words, and fits once the longest piece does" {
  for page in parcel_pages() {
    unwrapped = bare_words(screen(page, 1000))
    for width in 1..=100 {
      text = screen(page, width)
      expect bare_words(text) == unwrapped
      expect text.lines().all(row => row == row.trim_end())
      if width >= 37 { expect text.lines().all(row => display_width(row) <= width) }
    }
  }
}

test "wide characters are kept at any width" {
  page =
    pages_from(["about: 荷物を送る。", "option -a: 航空便で送る", "example 例です: tool -a"])[0]
  expect bare_words(screen(page, each(1..20))).join("") == bare_words(screen(page, 1000)).join("")
}
