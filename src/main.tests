// These tests run the real main on a simulated machine.
import server/scenarios { CommandResult, run_command }

const example: [u8] = embed "../examples/sensor.zero"

fn with_tool(scene: fn()) {
  scenarios.run(main, autostart: false, files: [("sensor.zero", example.utf8_lossy())], scene)
}

test "the budget comes from the command line, or else from the file" with scenarios {
  with_tool(() => {
    expect run_command("sensor.zero").stdout.contains("out of a budget of 5,000.")
    expect run_command("sensor.zero --budget 0").stdout
      .contains("for 0 extra cycles, out of a budget of 0.")
    expect run_command("--budget 0", input: "\u{feff}").stdout.contains("Saves 0 bytes")
  })
}

test "each way to fail has its message and exit code" with scenarios {
  with_tool(() => {
    expect run_command("", input: "record R \{\n  a: u8 = 300;\n}") == CommandResult {
      exit_code: 1,
      stderr: "allzero: line 2, column 11: 300 isn't from 0 to 255\n",
    }

    expect run_command("", input: "") == CommandResult {
      exit_code: 1,
      stderr: "allzero: there's no budget: add `set budget = CYCLES;` or use --budget\n",
    }

    expect run_command("x")
      == CommandResult { exit_code: 2, stderr: "allzero: \"x\": no such file or folder\n" }
    expect run_command("sensor.zero --budget -1").exit_code == 2
  })
}

test "names that clash in C are refused, but only for a header" with scenarios {
  with_tool(() => {
    input = "set budget = 0; choice A: u8 \{ b_c } choice A_b: u8 \{ c }"
    expect run_command("", input: input).exit_code == 0
    expect run_command("--header", input: input) == CommandResult {
      exit_code: 1,
      stderr: "allzero: in C, A_b_c would be both option b_c of A and option c of A_b\n",
    }
  })
}

// Changes one byte of the example, or cuts it short there.
test "damaged declarations are refused, or get a plan that passes" (position: u16, byte: u8?) {
  var input = copy example
  index = Int(position) % input.size
  if byte is some(new_byte) { input[index] = new_byte } else { input.truncate(index) }
  firmware = reader.read(input.utf8_lossy()) catch _ { return }
  outcome = search.best_plan(firmware, 5000)
  _ = report.describe(firmware, outcome, 5000, check.verify(firmware, outcome.plan, 5000))
  _ = c_header.generate(firmware, outcome.plan)
}
