// The examples in README.md.
import server/scenarios { read_file, run_command }
import ../main { with_bundle }

const mended_example: [u8] = embed "../../examples/mended.txt"

test "the round in README.md is mended by its rulings" with scenarios {
  with_bundle(mended_example.utf8() else panic("the example is text"), () => {
    expect run_command("export in out").exit_code == 0
    expect read_file("out/authors.txt") == """
      Report for the authors

      Review #1 by Reviewer 1, for authors
          Field work in [withheld] agrees. Signed, [withheld]

      Comment #2 by Editor 1, for authors
          My decision: accept with minor revisions.

      """
  })
}
