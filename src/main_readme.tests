// Runs the examples in README.md.
import server/scenarios { run_command, write_file }
import ./main { with_tool }

const readme: [u8] = embed "../README.md"
const samples = embed "../sample/"

// An indented block is either commands to run, or part of what the last one printed.
test "each example in the README prints what it shows" with scenarios {
  with_tool(() => {
    for (name, contents) in samples { write_file("sample/{name}", contents) }

    var printed = ""
    page = readme.utf8_lossy()
    for block in page.split_text("\n\n") {
      if not block.starts_with("    ") { continue }
      shown = block.lines().map(line => "{line.trim_prefix("    ")}\n").join("")
      if shown.cut_text("tmp/main ").1 is some(arguments) {
        printed = run_command(arguments.trim()).stdout
      } else {
        expect printed.contains(shown)
      }
    }

    expect not printed.is_empty()
  })
}
