// The command line of blindcheck. Only this module touches files or prints.
import cli
import io
import printf
import system
import ./bundle { Bundle }
import ./problem { Problem }
import ./syntax

// Checks a bundle from a round of blind peer review.
data Options { command: Command }

type Command =
  | check(bundle: cli.File)  // report the bundle's problems

Options is cli.Cli { command as "COMMAND" }

fn load(file: cli.File) -> Bundle { bundle.resolve(syntax.parse(io.read(file.path()))) }

fn run(command: Command) {
  match command {
    :check(file) => {
      round = load(file)
      Console.print("No problems in {round.entries.size.with_noun("entry", "entries")}.")
    }
  }
}

fn refuse(problems: [Problem]) -> u8 {
  for problem in problems {
    io.print_error(printf.replace_control_chars("line {problem.line}: {problem.message}"))
  }

  stop(1, "{problems.size.with_noun("problem", "problems")} found")
}

fn stop(exit_code: u8, message: Str) -> u8 {
  io.report(exit_code, "blindcheck: {system.unquoted_line(message)}")
}

fn main() -> u8 {
  options = cli.read<Options>("blindcheck") catch e { return cli.report(e) }
  run(options.command) catch failure {
    return match failure {
      bundle.Refused(refused) => refuse(refused.problems)
      io.Error(e) => stop(2, "{e}")
    }
  }

  0
}
