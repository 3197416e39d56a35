// helpgen turns one description of a tool into its help. This is the only module that uses files.
import cli
import io
import system
import ./description
import ./problem { Problem }

// Turns one description of a tool into its help screens, reference pages, usage lines and
// completion table.
type Action =
  | validate(description: cli.File)  // report the first mistake in a description

Action is cli.Cli

fn run(action: Action) {
  match action {
    :validate(file) => _ = description.parse(io.read(file.path()))
  }
}

fn report(exit_code: u8, message: Str) -> u8 {
  io.report(exit_code, "helpgen: {system.unquoted_line(message)}")
}

fn main() -> u8 {
  action = cli.read<Action>("helpgen") catch e { return cli.report(e) }
  run(action) catch failure {
    return match failure {
      Problem(problem) => report(1, "line {problem.line}: {problem.message}")
      io.Error(error) => report(2, "{error}")
    }
  }

  0
}
