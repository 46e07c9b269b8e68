// The command line of blindcheck. Only this module touches files or prints.
import cli
import io
import printf
import system
import ./audience { Audience }
import ./bundle { Bundle }
import ./problem { Problem }
import ./reports { Reports }
import ./syntax

// No file is touched until the bundle has been found free of problems.
claim before save_reports(_, _) { bundle.resolve returned _ }
claim never uses files except [io.read, io.is_same_file, save_reports]

// Checks a bundle from a round of blind peer review, and exports a report for each audience.
data Options { command: Command }

type Command =
  | check(bundle: cli.File)                     // report problems, or what an export would withhold
  | export(bundle: cli.File, folder: cli.File)  // write editors.txt, reviewers.txt and authors.txt

Options is cli.Cli { command as "COMMAND" }

type WouldOverwriteBundle {}

fn load(path: Path) -> Bundle { bundle.resolve(syntax.parse(io.read(path))) }

fn report_path(folder: Path, reader: Audience) -> Path { "{folder}/{reader.name}.txt" }

// The old reports go first, so an export that's cut short can't leave one of them among the new
// ones. The editors' report is saved first, since it says what the others withhold.
fn save_reports(folder: Path, reports: Reports) {
  // Each file gets the report of the audience that it's named for.
  claim before io.save_private(path, bytes) {
    (path == report_path(folder, :editors) and bytes == reports.editors)
      or (path == report_path(folder, :reviewers) and bytes == reports.reviewers)
      or (path == report_path(folder, :authors) and bytes == reports.authors)
  }

  claim never uses files except [io.make_folders, io.lock, io.remove, io.save_private]
  claim if succeeds {
    every reader: Audience {
      any io.save_private(path, _) returned _ { path == report_path(folder, reader) }
    }
  }

  io.make_folders(folder)
  _lock = io.lock("{folder}/")
  for reader in Audience.all.reversed() { io.remove(report_path(folder, reader)) }
  for reader in Audience.all {
    io.save_private(report_path(folder, reader), reports.text_for(reader))
  }
}

fn print_notices(reports: Reports) {
  for line in reports.notices.lines() { Console.print(printf.replace_control_chars(line)) }
}

fn check_bundle(path: Path) {
  round = load(path)
  Console.print("No problems in {round.entries.size.with_noun("entry", "entries")}.\n")
  print_notices(Reports(round))
}

fn export_bundle(path: Path, folder: Path) {
  // What's saved is the reports of the bundle that was read.
  claim before save_reports(_, saved) {
    any io.read(from, _) returned input {
      from == path and bundle.resolve(syntax.parse(input)) returns round and saved == Reports(round)
    }
  }

  claim if succeeds { save_reports returned _ }

  reports = Reports(load(path))
  for reader in Audience.all {
    if io.is_same_file(path, report_path(folder, reader)) { fail WouldOverwriteBundle {} }
  }

  save_reports(folder, reports)
  Console.print("Wrote editors.txt, reviewers.txt and authors.txt.\n")
  print_notices(reports)
}

fn run(command: Command) {
  match command {
    :check(file) => check_bundle(file.path())
    :export(file, folder) => export_bundle(file.path(), folder.path())
  }
}

fn refuse(problems: [Problem]) -> u8 {
  for problem in problems {
    io.print_error(printf.replace_control_chars("line {problem.line}: {problem.message}"))
  }

  stop(1, "nothing is exported from a bundle with {problems.size.with_noun("problem", "problems")}")
}

fn stop(exit_code: u8, message: Str) -> u8 {
  io.report(exit_code, "blindcheck: {system.unquoted_line(message)}")
}

fn main() -> u8 {
  options = cli.read<Options>("blindcheck") catch e { return cli.report(e) }
  run(options.command) catch failure {
    return match failure {
      bundle.Refused(refused) => refuse(refused.problems)
      WouldOverwriteBundle(_) => stop(2, "a report would overwrite the bundle")
      io.Error(e) => stop(2, "{e}")
    }
  }

  0
}
