// These tests run the real main on a simulated machine.
import server/scenarios { CommandResult, read_file, run_command, start_command, write_file }
import ./fixtures { parcel }

// Runs a test's commands on a machine where the file `tool` holds this description.
fn with_description(text: Str, scene: fn()) {
  scenarios.run(main, autostart: false, files: [("tool", text)], scene)
}

// ---- What every action does.

test "a good description passes in silence" with scenarios {
  with_description("command tool\n", () => {
    expect run_command("validate tool") == CommandResult {}
  })
}

test "a mistake exits with 1, and a missing file with 2" with scenarios {
  with_description("command tool\n  | more\n\tabout", () => {
    expect run_command("validate tool") == CommandResult {
      exit_code: 1,
      stderr: "helpgen: line 3: this line has a tab or another control character\n",
    }

    expect run_command("validate x")
      == CommandResult { exit_code: 2, stderr: "helpgen: \"x\": no such file or folder\n" }
  })
}

test "every action refuses a description that has a mistake, and writes nothing" with scenarios {
  text = """
    command t: Tidy files.
      option --keep: Keep a copy of each file.
      # option --purge: Delete each file
        | for good, with no copy.
    """
  with_description(text, () => {
    action = each(
      "screen tool",
      "validate tool",
      "usage tool",
      "completions tool",
      "pages tool -o out",
      "suggest tool -- -",
      "bash tool",
    )
    expect run_command(action) == CommandResult {
      exit_code: 1,
      stderr: "helpgen: line 4: a | line can't continue an entry across a comment, so comment this "
        + "line out too, or move the comment\n",
    }

    expect read_file("out/t.html") is none
  })
}

test "a reader that goes away ends the tool with 141" with scenarios {
  with_description("command git", () => {
    process = start_command(each("usage tool", "screen tool", "completions tool"))
    process.close_output()
    expect process.wait_for_exit(1m) == 141
  })
}

// ---- Each action, in the order of helpgen's help.

test "usage covers a command and all those under it" with scenarios {
  with_description(
    "group git\n  option -v\n  command remote\n    command add\n  command log",
    () => {
      expect run_command("usage tool remote") == CommandResult {
        stdout: "git remote [-v]\ngit remote COMMAND ...\ngit remote add [-v]\n",
      }

      expect run_command("usage tool").stdout.lines().size == 5
      expect run_command("usage tool remote rm")
        == CommandResult { exit_code: 2, stderr: "helpgen: git has no command 'remote rm'\n" }
    },
  )
}

const readme: Str = embed "../README.md"

test "README.md's first command prints the screen that it shows" with scenarios {
  [_, text, _, command, _, screen, ..] = readme.split_text("```\n").list()
    else panic("README.md begins with a description, a command and a screen")
  with_description("", () => {
    write_file("ship.txt", text)
    expect run_command(command.trim().trim_prefix("helpgen ")) == CommandResult { stdout: screen }
  })
}

test "a screen is wrapped to the width that's asked for" with scenarios {
  with_description("group git\n  command log: Show what happened.", () => {
    expect run_command("screen tool log --width 20")
      == CommandResult { stdout: "git log - Show what\nhappened.\n\nUsage:\n  git log\n" }
    expect run_command("screen tool --width 0").exit_code == 2
  })
}

test "a screen is 80 columns wide unless a width is asked for" with scenarios {
  row = "a".repeat(78) + " b"
  with_description("command t\n  about: {row} {"c".repeat(79)} d", () => {
    expect run_command("screen tool")
      == CommandResult { stdout: "t\n\nUsage:\n  t\n\n{row}\n{"c".repeat(79)}\nd\n" }
  })
}

test "there's no screen for a command that's misspelled" with scenarios {
  with_description("group t\n  command send\n", () => {
    expect run_command("screen tool sned")
      == CommandResult { exit_code: 2, stderr: "helpgen: t has no command 'sned'\n" }
  })
}

test "pages are written for every command, or for none" with scenarios {
  with_description("group git\n  command log\n    example: git log -p", () => {
    expect run_command("pages tool -o out").exit_code == 1
    expect read_file("out/git.html") is none

    write_file("tool", "group git\n  command log")
    expect run_command("pages tool -o out") == CommandResult {}
    expect read_file("out/git.html") is some(page) and page.contains("./git.log.html")
    expect read_file("out/git.log.html") is some(log) and log.contains("<title>git log</title>")
  })
}

test "a page never replaces the description" with scenarios {
  with_description("", () => {
    write_file("git.html", "command git")
    expect run_command("pages git.html -o .").exit_code == 2
    expect read_file("git.html") == "command git"
  })
}

test "the completion table goes to standard output" with scenarios {
  with_description("group git\n  command log", () => {
    expect run_command("completions tool") == CommandResult {
      stdout: "command\twhen\tkind\tword\tletter\tabbreviation\tunless\tsummary\n"
        + "git\tfirst\tcommand\tlog\t\t\t\t\n",
    }
  })
}

test "every word after the first -- is the described tool's" with scenarios {
  with_description("command t\n  option --help: Explain.\n  argument A file", () => {
    expect run_command("suggest tool -- --help")
      == CommandResult { stdout: "option\t--help\tExplain.\n" }
    expect run_command(each("suggest tool", "suggest tool --", "suggest tool -- -- --help"))
      == CommandResult { stdout: "file\tA\t\n" }
    expect run_command("suggest tool -- -h -") == CommandResult {}
  })
}

// ---- All of the modules together.

// Each edit replaces one word of the sample with another of its words, or with any text.
test "a damaged description is refused at one of its lines, or gives every output" (
  edits: List<(u16, u16, Text?)>,
) {
  var words = parcel.split(' ').map(word => copy word)
  for (target, source, text) in edits.first_items(3) {
    word = if text is some(noise) { copy noise.bytes } else { words[Int(source) % words.size] }
    words[Int(target) % words.size] = word
  }

  damaged = words.join(" ".bytes)
  pages = page.pages_of(description.parse(damaged)) catch problem {
    expect 1 <= problem.line <= damaged.split('\n').count()
    return
  }

  expect completion.table_of(pages).lines().all(row => row.count("\t") == 7)
  for page in pages {
    expect help.screen(page, 80).contains("Usage:\n")
    expect reference.document(page).text().ends_with("</html>\n")
  }
}
