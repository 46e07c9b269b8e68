// The examples in README.md run as it shows them.
import server/scenarios { CommandResult, read_file, run_command }
import ../main { with_bundle }

const readme: [u8] = embed "../../README.md"
const round_example: [u8] = embed "../../examples/round.txt"
const mended_example: [u8] = embed "../../examples/mended.txt"

// Returns whether README.md has just these lines as one of its examples.
fn is_in_readme(text: Str) -> Bool {
  indented = text.lines().map(line => if line.is_empty() { Text("") } else { "    {line}" })
  readme.contains("\n\n{indented.join("\n")}\n\n")
}

test "the editor's routine prints and saves what README.md shows" with scenarios {
  text = round_example.utf8() else panic("the example is text")
  expect is_in_readme(text)
  with_bundle(text, () => {
    CommandResult { exit_code, stdout, .. } = run_command("check in")
    expect exit_code == 0 and is_in_readme(stdout)
    expect run_command("export in out").exit_code == 0
    expect read_file("out/authors.txt") is some(report) and is_in_readme(report)
  })
}

test "the round in README.md is mended by its rulings" with scenarios {
  with_bundle(mended_example.utf8() else panic("the example is text"), () => {
    expect run_command("export in out").exit_code == 0
    expect read_file("out/authors.txt") == """
      Report for the authors

      Review #1 by Reviewer 1, for authors
          Field work in [withheld] agrees. Signed, [withheld]

      Comment #2 by Editor 1, for authors
          My decision: accept with minor revisions.

      """
  })
}
