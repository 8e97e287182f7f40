// allzero [FILE] [--budget CYCLES] [--header]
import cli
import io
import system
import ./c_header
import ./check
import ./guarantees  // This keeps its proofs in the program, whether or not other modules use them.
import ./reader
import ./report
import ./search

// Changes how fields are stored, so that a record's default state is all zero bytes.
data Options {
  file: cli.File?,  // the declarations, which are otherwise read from standard input
  budget: Size?,    // the most extra cycles to spend, in place of the file's budget
  header: Bool,     // print a C header that carries out the plan, in place of the report
}

Options is cli.Cli { file as "FILE", budget as "--budget CYCLES" }

type Failure { exit_code: u8, message: Text }

fn read_declarations(file: cli.File?) -> Text {
  bytes = io.reader_or_stdin(file?.path()).read_all() catch e {
    fail Failure { exit_code: 2, message: "{e}" }
  }

  bytes.into_text() else fail Failure { exit_code: 1, message: "the declarations aren't UTF-8" }
}

fn run(options: Options) {
  // Only a plan that has passed the check is described or printed.
  claim before io.write_stdout(_) { check.verify returned _ }
  claim before report.describe(declared, shown, limit, _) {
    check.verify(declared, shown.plan, limit) returned _
  }

  claim before c_header.generate(declared, shown) { check.verify(declared, shown, _) returned _ }

  // It's checked against the user's own budget.
  claim before check.verify(declared, _, limit) {
    if options.budget is some(given) { limit == given } else { declared.budget == limit }
  }

  text = read_declarations(options.file)
  firmware = reader.read(text.trim_prefix("\u{feff}")) catch e {
    fail Failure { exit_code: 1, message: "line {e.line}, column {e.column}: {e.message}" }
  }

  budget = options.budget else firmware.budget else fail Failure {
    exit_code: 1,
    message: "there's no budget: add `set budget = CYCLES;` or use --budget",
  }

  outcome = search.best_plan(firmware, budget)
  compared = check.verify(firmware, outcome.plan, budget) catch fault {
    fail Failure { exit_code: 4, message: "the plan failed its check, which is a bug: {fault}" }
  }

  output = if options.header {
    c_header.generate(firmware, outcome.plan) catch clash {
      fail Failure {
        exit_code: 1,
        message: "in C, {clash.name} would be both {clash.first} and {clash.second}",
      }
    }
  } else {
    report.describe(firmware, outcome, budget, compared)
  }

  io.write_stdout(output) catch e {
    fail Failure { exit_code: 3, message: "the output is incomplete: {e}" }
  }
}

fn main() -> u8 {
  options = cli.read<Options>("allzero") catch e { return cli.report(e) }
  run(options) catch failure {
    return io.report(failure.exit_code, "allzero: {system.unquoted_line(failure.message)}")
  }

  0
}
