// The command line of blindcheck. Only this module touches files or prints.
import cli
import io
import printf
import system
import ./syntax

// Checks a bundle from a round of blind peer review.
data Options { command: Command }

type Command =
  | check(bundle: cli.File)  // report the bundle's problems

Options is cli.Cli { command as "COMMAND" }

// The bundle's problems have been printed.
type Refused { problem_count: Int }

fn load(file: cli.File) -> syntax.Draft {
  draft = syntax.parse(io.read(file.path()))
  for problem in draft.problems {
    io.print_error(printf.replace_control_chars("line {problem.line}: {problem.message}"))
  }

  if not draft.problems.is_empty() { fail Refused { problem_count: draft.problems.size } }
  draft
}

fn run(command: Command) {
  match command {
    :check(file) => {
      draft = load(file)
      Console.print("No problems in {draft.entries.size.with_noun("entry", "entries")}.")
    }
  }
}

fn stop(exit_code: u8, message: Str) -> u8 {
  io.report(exit_code, "blindcheck: {system.unquoted_line(message)}")
}

fn main() -> u8 {
  options = cli.read<Options>("blindcheck") catch e { return cli.report(e) }
  run(options.command) catch failure {
    return match failure {
      Refused(refused) => stop(1, "{refused.problem_count.with_noun("problem", "problems")} found")
      io.Error(e) => stop(2, "{e}")
    }
  }

  0
}
