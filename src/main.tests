// These tests run the real main on a simulated machine.
import server/scenarios { CommandResult, read_file, run_command, start_command, write_file }
import ./fixtures { parcel }

// Runs a test's commands on a machine where the file `tool` holds this description.
fn with_description(text: Str, scene: fn()) {
  scenarios.run(main, autostart: false, files: [("tool", text)], scene)
}

test "a good description passes in silence" with scenarios {
  with_description("command tool\n", () => {
    expect run_command("validate tool") == CommandResult {}
  })
}

test "a mistake exits with 1, and a missing file with 2" with scenarios {
  with_description("command tool\n  | more\n\tabout", () => {
    expect run_command("validate tool") == CommandResult {
      exit_code: 1,
      stderr: "helpgen: line 3: this line has a tab or another control character\n",
    }

    expect run_command("validate x")
      == CommandResult { exit_code: 2, stderr: "helpgen: \"x\": no such file or folder\n" }
  })
}

test "the rest of an entry whose first line is commented out is refused" with scenarios {
  text = """
    command t: Tidy files.
      option --keep: Keep a copy of each file.
      # option --purge: Delete each file
        | for good, with no copy.
    """
  with_description(text, () => {
    action = each(
      "screen tool",
      "validate tool",
      "usage tool",
      "completions tool",
      "pages tool -o out",
      "suggest tool -- -",
      "bash tool",
    )
    expect run_command(action) == CommandResult {
      exit_code: 1,
      stderr: "helpgen: line 4: a | line can't continue an entry across a comment, so comment this "
        + "line out too, or move the comment\n",
    }

    expect read_file("out/t.html") is none
  })
}

test "KEY=VALUE is shown whole, and an example may give it any word" with scenarios {
  text = """
    command t: Run a job.
      option -e --env KEY=VALUE repeatable: Set a variable.
      example: t -e A=1 --env=B=2 -e HOME
    """
  screen = """
    t - Run a job.

    Usage:
      t [-e KEY=VALUE]...

    Options:
      -e, --env KEY=VALUE  Set a variable. (repeatable; abbreviation --e)

    Examples:
      t -e A=1 --env=B=2 -e HOME

    """
  with_description(text, () => {
    expect run_command("screen tool") == CommandResult { stdout: screen }
    expect run_command("pages tool -o out") == CommandResult {}
    expect read_file("out/t.html") is some(page)
      and page.contains("<code>t [-e KEY=VALUE]...</code>")
      and page.contains("<code>-e, --env KEY=VALUE</code>")
  })
}

test "the table tells a placeholder that has a = from a list of choices" with scenarios {
  text = """
    command t
      option -r NAME=HOST:PORT: Route.
      option -m METHOD=GET|POST: Method.
      option -f FORMAT=json: Format.
      argument VAR=TEXT optional repeatable: Set.
    """
  rows = """
    command|when|kind|word|letter|abbreviation|unless|summary
    t|any|option|-r|-r||-r|Route.
    t|-r|placeholder|NAME=HOST:PORT||||Route.
    t|any|option|-m|-m||-m|Method.
    t|-m|choice|GET||||Method.
    t|-m|choice|POST||||Method.
    t|any|option|-f|-f||-f|Format.
    t|-f|choice|json||||Format.
    t|1+|placeholder|VAR=TEXT||||Set.

    """
  with_description(text, () => {
    expect run_command("completions tool") == CommandResult { stdout: rows.replace("|", "\t") }
  })
}

test "the table says which values are files and folders" with scenarios {
  text = """
    command t
      option -o --out DIR folder: Where.
      option -n NAME: Who.
      argument FILE optional file repeatable: What.
    """
  rows = """
    command|when|kind|word|letter|abbreviation|unless|summary
    t|any|option|--out|-o|--o|--out|Where.
    t|--out|folder|DIR||||Where.
    t|any|option|-n|-n||-n|Who.
    t|-n|placeholder|NAME||||Who.
    t|1+|file|FILE||||What.

    """
  with_description(text, () => {
    expect run_command("completions tool") == CommandResult { stdout: rows.replace("|", "\t") }
  })
}

test "a placeholder may have several = signs, and be inherited or an argument" with scenarios {
  text = """
    group t
      option -c SECTION=KEY=VALUE
      command set
        argument NAME=VALUE repeatable
        example: t set -c a=b=c x=1 y=2
    """
  with_description(text, () => {
    expect run_command("usage tool")
      == CommandResult { stdout: "t COMMAND ...\nt set [-c SECTION=KEY=VALUE] NAME=VALUE...\n" }
  })
}

test "usage covers a command and all those under it" with scenarios {
  with_description(
    "group git\n  option -v\n  command remote\n    command add\n  command log",
    () => {
      expect run_command("usage tool remote") == CommandResult {
        stdout: "git remote [-v]\ngit remote COMMAND ...\ngit remote add [-v]\n",
      }

      expect run_command("usage tool").stdout.lines().size == 5
      expect run_command("usage tool remote rm")
        == CommandResult { exit_code: 2, stderr: "helpgen: git has no command 'remote rm'\n" }
    },
  )
}

test "a screen is wrapped to the width that's asked for" with scenarios {
  with_description("group git\n  command log: Show what happened.", () => {
    expect run_command("screen tool log --width 20")
      == CommandResult { stdout: "git log - Show what\nhappened.\n\nUsage:\n  git log\n" }
    expect run_command("screen tool --width 0").exit_code == 2
  })
}

test "there's no screen for a command that's misspelled" with scenarios {
  with_description("group t\n  command send\n", () => {
    expect run_command("screen tool sned")
      == CommandResult { exit_code: 2, stderr: "helpgen: t has no command 'sned'\n" }
  })
}

test "pages are written for every command, or for none" with scenarios {
  with_description("group git\n  command log\n    example: git log -p", () => {
    expect run_command("pages tool -o out").exit_code == 1
    expect read_file("out/git.html") is none

    write_file("tool", "group git\n  command log")
    expect run_command("pages tool -o out") == CommandResult {}
    expect read_file("out/git.html") is some(page) and page.contains("./git.log.html")
    expect read_file("out/git.log.html") is some(log) and log.contains("<title>git log</title>")
  })
}

test "a page never replaces the description" with scenarios {
  with_description("", () => {
    write_file("git.html", "command git")
    expect run_command("pages git.html -o .").exit_code == 2
    expect read_file("git.html") == "command git"
  })
}

test "the completion table goes to standard output" with scenarios {
  with_description("group git\n  command log", () => {
    result = run_command("completions tool")
    expect result.exit_code == 0
      and result.stdout.lines()[1..] == ["git\tfirst\tcommand\tlog\t\t\t\t"]
  })
}

test "every word after the first -- is the described tool's" with scenarios {
  with_description("command t\n  option --help: Explain.\n  argument A file", () => {
    expect run_command("suggest tool -- --help")
      == CommandResult { stdout: "option\t--help\tExplain.\n" }
    expect run_command(each("suggest tool", "suggest tool --", "suggest tool -- -- --help"))
      == CommandResult { stdout: "file\tA\t\n" }
    expect run_command("suggest tool -- -h -") == CommandResult {}
  })
}

test "old names are shown in a note, and nowhere else but an example" with scenarios {
  text = """
    command t: Copy a file.
      argument FILE: What to copy.
      option -q --quiet --silent --hush: Say less.
      option -v --verbose: Say more.
      option --color --colour WHEN=always|never: When to use color.
      exclusive --silent --verbose
      example: t --sil --col=never a.txt
    """
  screen = """
    t - Copy a file.

    Usage:
      t [-q | -v] [--color WHEN] FILE

    Arguments:
      FILE              What to copy.

    Options:
      -q, --quiet       Say less. (also --silent, --hush; abbreviation --q; not with --verbose)
      -v, --verbose     Say more. (abbreviation --v; not with --quiet)
          --color WHEN  When to use color. (also --colour; one of always, never; abbreviation --c)

    Examples:
      t --sil --col=never a.txt

    """
  rows = """
    command|when|kind|word|letter|abbreviation|unless|summary
    t|any|option|--quiet|-q|--q|--quiet --verbose|Say less.
    t|any|option|--verbose|-v|--v|--verbose --quiet|Say more.
    t|any|option|--color||--c|--color|When to use color.
    t|--color|choice|always||||When to use color.
    t|--color|choice|never||||When to use color.
    t|1|placeholder|FILE||||What to copy.

    """
  with_description(text, () => {
    expect run_command("screen tool --width 120") == CommandResult { stdout: screen }
    expect run_command("completions tool") == CommandResult { stdout: rows.replace("|", "\t") }
    expect run_command("pages tool -o out") == CommandResult {}
    expect read_file("out/t.html") is some(page)
      and page.contains(">also --silent, --hush; abbreviation --q<")
      and page.count("--silent") == 1
  })
}

// Each edit replaces one word of the sample with another of its words, or with any text.
test "a damaged description is refused at one of its lines, or gives every output" (
  edits: List<(u16, u16, Text?)>,
) {
  var words = parcel.split(' ').map(word => copy word)
  for (target, source, text) in edits.first_items(3) {
    word = if text is some(noise) { copy noise.bytes } else { words[Int(source) % words.size] }
    words[Int(target) % words.size] = word
  }

  damaged = words.join(" ".bytes)
  pages = page.pages_of(description.parse(damaged)) catch problem {
    expect 1 <= problem.line <= damaged.split('\n').count()
    return
  }

  expect completion.table_of(pages).lines().all(row => row.count("\t") == 7)
  for page in pages {
    expect help.screen(page, 80).contains("Usage:\n")
    expect reference.document(page).text().ends_with("</html>\n")
  }
}

test "a reader that goes away ends the tool with 141" with scenarios {
  with_description("command git", () => {
    process = start_command(each("usage tool", "screen tool", "completions tool"))
    process.close_output()
    expect process.wait_for_exit(1m) == 141
  })
}
