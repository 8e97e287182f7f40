// Tests the command itself, by running the real main on a simulated machine. The whole reports and
// headers that it has to print are in answers/, by subject.
import server/scenarios { CommandResult, run_command, write_file }

const example: [u8] = embed "../examples/sensor.zero"

fn with_tool(scene: fn()) {
  scenarios.run(main, autostart: false, files: [("sensor.zero", example.utf8_lossy())], scene)
}

pub fn expect_output(declarations: Str, options: Str, expected: Str) {
  with_tool(() => {
    write_file("in.zero", declarations)
    expect run_command("in.zero {options}") == CommandResult { stdout: expected }
  })
}

fn expect_refusal(declarations: Str, options: Str, message: Str) {
  with_tool(() => {
    expect run_command(options, input: declarations)
      == CommandResult { exit_code: 1, stderr: "allzero: {message}\n" }
  })
}

test "the budget comes from the command line, or else from the file" with scenarios {
  with_tool(() => {
    expect run_command("sensor.zero").stdout.contains("out of a budget of 5,000.")
    expect run_command("sensor.zero --budget 0").stdout
      .contains("for 0 extra cycles, out of a budget of 0.")
    expect run_command("--budget 0", input: "\u{feff}").stdout.contains("Saves 0 bytes")
  })
}

test "each way to fail has its message and exit code" with scenarios {
  with_tool(() => {
    expect run_command("", input: "record R \{\n  a: u8 = 300;\n}") == CommandResult {
      exit_code: 1,
      stderr: "allzero: line 2, column 11: 300 isn't from 0 to 255\n",
    }

    expect run_command("", input: "") == CommandResult {
      exit_code: 1,
      stderr: "allzero: there's no budget: add `set budget = CYCLES;` or use --budget\n",
    }

    expect run_command("x")
      == CommandResult { exit_code: 2, stderr: "allzero: \"x\": no such file or folder\n" }
    expect run_command("sensor.zero --budget -1").exit_code == 2
  })
}

test "declarations with no budget are refused" with scenarios {
  expect_refusal(
    "record Timer \{ id: u8; }\ninstance tick: Timer;\n",
    "",
    "there's no budget: add `set budget = CYCLES;` or use --budget",
  )
}

test "mistakes in nesting are refused with their place" with scenarios {
  (declarations, message) = each(
    (
      "record A \{ b: B; }\nrecord B \{ n: u8; a: A[2]; }\n" + "instance a: A;",
      "line 3, column 22: A contains itself, through B.a",
    ),
    (
      "record Timer \{ period: u16; }\nrecord Task \{ timers: Timer[3]; }\n"
        + "instance idle: Task \{ timers.period = 20; timers[1].period = 5; }",
      "line 4, column 53: period is set twice",
    ),
    (
      "record Timer \{ period: u16; }\nrecord Task \{ timer: Timer reads 5 writes 1 sites 1; }\n"
        + "instance idle: Task;",
      "line 3, column 15: timer is a record, so it can't have counts",
    ),
  )

  expect_refusal("set budget = 0;\n{declarations}\n", "", message)
}

test "a pointer whose path goes through a plain field is refused with its place" with scenarios {
  expect_refusal(
    "set budget = 0;\nrecord Timer \{ period: u16; }\nrecord Task \{ watched: ptr = &self.timer.period.low; timer: Timer; }\n",
    "",
    "line 3, column 49: period isn't a record, so it has no field low",
  )
}

test "const on a field is refused with its place" with scenarios {
  expect_refusal(
    "set budget = 0;\nrecord Uart \{ baud: u32 = 9600 const; }\ninstance console: Uart;\n",
    "",
    "line 2, column 32: expected `;`",
  )
}

test "names that clash in C are refused, but only for a header" with scenarios {
  with_tool(() => {
    input = "set budget = 0; choice A: u8 \{ b_c } choice A_b: u8 \{ c }"
    expect run_command("", input: input).exit_code == 0
    expect run_command("--header", input: input) == CommandResult {
      exit_code: 1,
      stderr: "allzero: in C, A_b_c would be both option b_c of A and option c of A_b\n",
    }
  })
}

test "a header is refused if an instance has a getter's name" with scenarios {
  expect_refusal(
    "set budget = 0;\nrecord Timer \{ id: u8; }\ninstance Timer_get_id: Timer;\n",
    "--header",
    "in C, Timer_get_id would be both an instance and the getter of Timer.id",
  )
}

// Changes one byte of the example, or cuts it short there.
test "damaged declarations are refused, or get a plan that passes" (position: u16, byte: u8?) {
  var input = copy example
  index = Int(position) % input.size
  if byte is some(new_byte) { input[index] = new_byte } else { input.truncate(index) }
  firmware = reader.read(input.utf8_lossy()) catch _ { return }
  outcome = search.best_plan(firmware, 5000)
  _ = report.describe(firmware, outcome, 5000, check.verify(firmware, outcome.plan, 5000))
  _ = c_header.generate(firmware, outcome.plan)
}
