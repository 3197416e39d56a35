// helpgen turns one description of a tool into its help. This is the only module that uses files.
import cli
import io
import system
import ./bash_script
import ./command { Command, tree }
import ./completion
import ./description
import ./help
import ./links { has_every_target, no_target_is_missing }
import ./page { Page, are_pages_of }
import ./problem { Problem }
import ./reference
import ./suggestion

// Turns one description of a tool into its help screens, reference pages, usage lines and
// completion table.
type Action =
  | validate(description: cli.File)  // report the first mistake in a description
  // print the usage lines of a command and those under it
  | usage(description: cli.File, command: List<Text>)
  | screen(description: cli.File, command: List<Text>, Layout)  // print a command's help screen
  | pages(description: cli.File, Destination)  // write an HTML reference page for each command
  | completions(description: cli.File)  // print the table of what may be typed next
  // print what fits the last of the words, which go after --
  | suggest(description: cli.File, word: List<Text>)
  | bash(description: cli.File)  // print a script that gives the tool Tab completion in bash

data Layout {
  width: Width = 80,  // wrap at this many columns
}

data Destination {
  out: cli.File,  // the folder for the pages, which is made if it's missing
}

type Width = Int where it >= 1, "has to be 1 or more"

Action is cli.Cli
Destination is cli.Cli { out as "-o --out FOLDER" }
Layout is cli.Cli { width as "-w --width COLUMNS" }

type Misuse { message: Text }

data Loaded { tool: Command, pages: List<Page> }

// The whole description is checked before anything is written, whichever part is asked for.
fn load(file: cli.File) -> Loaded {
  claim if succeeds {
    any description.parse(_) returned tool {
      result.tool == tool and are_pages_of(result.pages, tree(tool))
    }
  }

  claim if succeeds { has_every_target(result.pages) }

  tool = description.parse(io.read(file.path()))
  pages = page.pages_of(tool)
  proof no_target_is_missing(tool, pages)
  Loaded { tool, pages }
}

// The words name a command without the tool's own name, so no words name the tool itself. Its
// own page comes first.
fn pages_under(pages: [Page], words: [Text]) -> List<Page> {
  found = pages.filter(page => page.path[1..].first_items(words.size) == words)
  if found.is_empty() {
    fail Misuse { message: "{pages[0].title()} has no command '{words.join(" ")}'" }
  }

  found
}

fn save_pages(source: cli.File, folder: Path) {
  pages = load(source).pages
  for page in pages {
    name = reference.file_name(page.title())
    if io.is_same_file(source.path(), "{folder}/{name}") {
      fail Misuse { message: "the page {name} would replace the description" }
    }
  }

  // The pages can be made again, so they aren't worth a sync each.
  io.make_folders(folder)
  for page in pages {
    name = reference.file_name(page.title())
    io.save("{folder}/{name}", reference.document(page).text(), durable: false)
  }
}

// Unlike io.write_stdout, this ends the program quietly if the reader goes away, as `head` does.
fn print(text: Str) { io.with_stdout(add => add(text)) }

fn run(action: Action) {
  // `print` fails if its output is lost, so that main can say why and choose the exit code.
  claim never uses Console except [print]

  match action {
    :validate(file) => _ = load(file)
    :usage(file, words) => for page in pages_under(load(file).pages, words) {
      for line in page.usage { print("{line.text(page.title())}\n") }
    }
    :screen(file, words, layout) =>
      print(help.screen(pages_under(load(file).pages, words)[0], layout.width))
    :pages(file, destination) => save_pages(file, destination.out.path())
    :completions(file) => print(completion.table_of(load(file).pages))
    :bash(file) => print(bash_script.script_for(load(file).tool))
    :suggest(file, words) => {
      Loaded { tool, pages } = load(file)
      print(suggestion.lines_for(tool, pages, words))
    }
  }
}

fn report(exit_code: u8, message: Str) -> u8 {
  io.report(exit_code, "helpgen: {system.unquoted_line(message)}")
}

fn main() -> u8 {
  action = cli.read<Action>("helpgen") catch e { return cli.report(e) }
  run(action) catch failure {
    return match failure {
      Problem(problem) => report(1, "line {problem.line}: {problem.message}")
      Misuse(misuse) => report(2, misuse.message)
      io.Error(error) => report(2, "{error}")
    }
  }

  0
}
