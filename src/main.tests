// These tests run the real main on a simulated machine.
import server/scenarios { CommandResult, run_command }

const example: [u8] = embed "../examples/officina.json"
const example_sheet: [u8] = embed "../examples/officina.txt"

fn with_tool(scene: fn()) {
  scenarios.run(main, autostart: false, files: [("in", example.utf8_lossy())], scene)
}

test "the example is planned from a file or from standard input" with scenarios {
  expected = CommandResult { stdout: example_sheet.utf8_lossy() }
  with_tool(() => {
    expect run_command("in") == expected
    expect run_command(each("", "-"), input: example) == expected
  })
}

test "a mistake in the workshop exits with 1, and a missing file with 2" with scenarios {
  with_tool(() => {
    expect run_command("", input: `{"catalog": [], "repairs": [], "spares": [{"number": "X"}]}`)
      == CommandResult { exit_code: 1, stderr: "donors: part X isn't in the catalog\n" }
    expect run_command("", input: `{"catalog": [], "repairs": [{"id": 3}]}`)
      == CommandResult { exit_code: 1, stderr: "donors: \"repairs[0].id\": must be a string\n" }
    expect run_command("x")
      == CommandResult { exit_code: 2, stderr: "donors: \"x\": no such file or folder\n" }
  })
}

test "a line break in a name can't add a line to the sheet" {
  sheet = work_sheet(example.replace("Rossi", `Rossi\nBREAK UP`))
  expect sheet.count("\n") == work_sheet(example).count("\n")
}

test "damaged input is planned or refused, and never panics" (position: u16, new_byte: u8?) {
  var input = copy example
  index = Int(position) % input.size
  if new_byte is some(byte) { input[index] = byte } else { input.truncate(index) }
  _ = work_sheet(input) catch _ { return }
}
