// Runs each example in README.md, and expects what's shown in the fenced block below it.
import server/scenarios { CommandResult, run_command }
import ../main { with_files }

const readme: [u8] = embed "../../README.md"
const example_files = embed "../../example/"

test "each of the README's four examples prints what it shows" with scenarios {
  text = readme.utf8() else panic("the README is UTF-8")
  examples = text.split_text("\n    tmp/benchvol ").list()
  expect examples.size == 1 + 4

  with_files("", "", "", () => {
    for (name, contents) in example_files { scenarios.write_file("example/{name}", contents) }
    for example in examples[1..] {
      [command, shown, ..] = example.split_text("```\n").list() else panic("it shows its output")
      expected = if shown.ends_with("the volumes are withheld\n") {
        CommandResult { exit_code: 1, stderr: shown }
      } else {
        CommandResult { stdout: shown }
      }

      expect run_command(command.trim()) == expected
    }
  })
}
