// These tests run the real main on a simulated machine.
import server/scenarios { CommandResult, run_command, write_file }

const example: [u8] = embed "../examples/sensor.zero"

fn with_tool(scene: fn()) {
  scenarios.run(main, autostart: false, files: [("sensor.zero", example.utf8_lossy())], scene)
}

test "the budget comes from the command line, or else from the file" with scenarios {
  with_tool(() => {
    expect run_command("sensor.zero").stdout.contains("out of a budget of 5,000.")
    expect run_command("sensor.zero --budget 0").stdout
      .contains("for 0 extra cycles, out of a budget of 0.")
    expect run_command("--budget 0", input: "\u{feff}").stdout.contains("Saves 0 bytes")
  })
}

test "each way to fail has its message and exit code" with scenarios {
  with_tool(() => {
    expect run_command("", input: "record R \{\n  a: u8 = 300;\n}") == CommandResult {
      exit_code: 1,
      stderr: "allzero: line 2, column 11: 300 isn't from 0 to 255\n",
    }

    expect run_command("", input: "") == CommandResult {
      exit_code: 1,
      stderr: "allzero: there's no budget: add `set budget = CYCLES;` or use --budget\n",
    }

    expect run_command("x")
      == CommandResult { exit_code: 2, stderr: "allzero: \"x\": no such file or folder\n" }
    expect run_command("sensor.zero --budget -1").exit_code == 2
  })
}

test "names that clash in C are refused, but only for a header" with scenarios {
  with_tool(() => {
    input = "set budget = 0; choice A: u8 \{ b_c } choice A_b: u8 \{ c }"
    expect run_command("", input: input).exit_code == 0
    expect run_command("--header", input: input) == CommandResult {
      exit_code: 1,
      stderr: "allzero: in C, A_b_c would be both option b_c of A and option c of A_b\n",
    }
  })
}

// Changes one byte of the example, or cuts it short there.
test "damaged declarations are refused, or get a plan that passes" (position: u16, byte: u8?) {
  var input = copy example
  index = Int(position) % input.size
  if byte is some(new_byte) { input[index] = new_byte } else { input.truncate(index) }
  firmware = reader.read(input.utf8_lossy()) catch _ { return }
  outcome = search.best_plan(firmware, 5000)
  _ = report.describe(firmware, outcome, 5000, check.verify(firmware, outcome.plan, 5000))
  _ = c_header.generate(firmware, outcome.plan)
}

fn expect_report(declarations: Str, options: Str, expected: Str) {
  with_tool(() => {
    write_file("in.zero", declarations)
    expect run_command("in.zero {options}") == CommandResult { stdout: expected }
  })
}

const tasks = """
  set budget = 2000;
  record Task \{
    priority: u8 = 5 reads 100 writes 2 sites 1;
    ready: Link;
    timers: Timer[3];
    stack: u32[16];
  }
  record Timer \{
    link: Link;
    period: u16 = 1000 reads 50 writes 0 sites 1;
  }
  record Link \{
    next: ptr = &self reads 300 writes 100 sites 2;
    prev: ptr = &self reads 100 writes 100 sites 2;
  }
  instance run_queue: Link \{ next = &idle.ready; prev = &idle.ready; }
  instance idle: Task \{ priority = 0; ready.next = &run_queue; ready.prev = &run_queue; }
  instance shell: Task \{ ready.next = &self.ready; ready.prev = &shell.ready; timers[1].period = 20; }
  instance pool[4]: Task;
  """

test "tasks that hold links and timers" with scenarios {
  expect_report(
    tasks,
    "",
    """
      STORAGE RULES (arithmetic wraps at the field's width, and self is the record's address)

      Task, 112 bytes: the default state is all zero
        field      default  cycles  code  stored as
        priority   5           102     4  value - 5
        ready                             see Link
        timers[3]                         see Timer
        stack[16]  0                      unchanged: its default is already zero
        A byte-for-byte copy of this record would move its relative pointers, even null ones.

      Timer, 12 bytes: the default state is all zero
        field   default  cycles  code  stored as
        link                           see Link
        period  1000         50     4  value - 1000
        A byte-for-byte copy of this record would move its relative pointers, even null ones.

      Link, 8 bytes: the default state is all zero
        field  default  cycles  code  stored as
        next   self        800    12  value - self
        prev   self        400    12  value - self
        A byte-for-byte copy of this record would move its relative pointers, even null ones.

      STARTUP WRITES (after memory is zeroed)

      run_queue: 16 bytes of flash
        +0    next = 0x00000004 + &idle - self, which loads as &idle + 4
        +4    prev = 0x00000004 + &idle - self, which loads as &idle + 4
      idle: 24 bytes of flash
        +0    priority = 0xfb, which loads as 0
        +4    ready.next = 0x00000000 + &run_queue - self, which loads as &run_queue
        +8    ready.prev = 0x00000000 + &run_queue - self, which loads as &run_queue
      shell: 8 bytes of flash
        +32   timers[1].period = 0xfc2c, which loads as 20
      pool[4]: nothing to write

      COST

      bytes of flash      today  planned
        initial copies      680        0
        startup writes        0       48
        code at accesses      0       32
        total               680       80
      Saves 600 bytes for 1,352 extra cycles, out of a budget of 2,000.
      No other set of changes within the budget saves more.

      CHECK (zeroed memory, then the writes, then each value loaded by its rule)

      run_queue: 2 values as declared
      idle: 28 values as declared
      shell: 28 values as declared
      pool[4]: 112 values as declared
      Passed, with 0 visible fields in the original encoding.

      """,
  )
}

test "the same tasks, with a budget that leaves the links alone" with scenarios {
  expect_report(
    tasks,
    "--budget 400",
    """
      STORAGE RULES (arithmetic wraps at the field's width, and self is the record's address)

      Task, 112 bytes: the default state is all zero except for ready, timers
        field      default  cycles  code  stored as
        priority   5           102     4  value - 5
        ready                             see Link
        timers[3]                         see Timer
        stack[16]  0                      unchanged: its default is already zero

      Timer, 12 bytes: the default state is all zero except for link
        field   default  cycles  code  stored as
        link                           see Link
        period  1000         50     4  value - 1000

      Link, 8 bytes: the default state is all zero except for next, prev
        field  default  cycles  code  stored as
        next   self                   unchanged: saving 60 bytes would take 800 more cycles
        prev   self                   unchanged: saving 60 bytes would take 400 more cycles

      STARTUP WRITES (after memory is zeroed)

      run_queue: an initial copy is smallest, at 8 bytes of flash
        +0    next = 0x00000004 + &idle, which loads as &idle + 4
        +4    prev = 0x00000004 + &idle, which loads as &idle + 4
      idle: 56 bytes of flash
        +0    priority = 0xfb, which loads as 0
        +4    ready.next = 0x00000000 + &run_queue, which loads as &run_queue
        +8    ready.prev = 0x00000000 + &run_queue, which loads as &run_queue
        +12   timers[0 to 2].link.next = 0x00000000 + self, which loads as self
        +16   timers[0 to 2].link.prev = 0x00000000 + self, which loads as self
      shell: 56 bytes of flash
        +4    ready.next = 0x00000000 + self, which loads as self
        +8    ready.prev = 0x00000000 + self, which loads as self
        +12   timers[0 to 2].link.next = 0x00000000 + self, which loads as self
        +16   timers[0 to 2].link.prev = 0x00000000 + self, which loads as self
        +32   timers[1].period = 0xfc2c, which loads as 20
      pool[4]: 80 bytes of flash, to write in each element
        +4    ready.next = 0x00000000 + self, which loads as self
        +8    ready.prev = 0x00000000 + self, which loads as self
        +12   timers[0 to 2].link.next = 0x00000000 + self, which loads as self
        +16   timers[0 to 2].link.prev = 0x00000000 + self, which loads as self

      COST

      bytes of flash      today  planned
        initial copies      680        8
        startup writes        0      192
        code at accesses      0        8
        total               680      208
      Saves 472 bytes for 152 extra cycles, out of a budget of 400.
      No other set of changes within the budget saves more.

      CHECK (zeroed memory, then the writes, then each value loaded by its rule)

      run_queue: 2 values as declared
      idle: 28 values as declared
      shell: 28 values as declared
      pool[4]: 112 values as declared
      Passed, with 0 visible fields in the original encoding.

      """,
  )
}

test "arrays of records inside arrays of records" with scenarios {
  declarations = """
    set budget = 0;
    record Filter \{
      shift: u8;
      total: u64;
      owner: ptr;
    }
    record Axis \{
      on: bool;
      filters: Filter[3];
    }
    record Imu \{
      id: u8;
      axes: Axis[2];
      last: ptr;
    }
    instance imu: Imu \{ axes.filters.shift = 4; axes[1].filters[2].owner = &self; last = &spare[1].axes[1].filters[2]; }
    instance spare[2]: Imu \{ axes[0].filters.shift = 1; axes[1].filters[0].shift = 2; axes.on = true; }
    """

  expect_report(
    declarations,
    "",
    """
      STORAGE RULES (arithmetic wraps at the field's width, and self is the record's address)

      Filter, 24 bytes: the default state is all zero
        field  default  cycles  code  stored as
        shift  0                      unchanged: its default is already zero
        total  0                      unchanged: its default is already zero
        owner  null                   unchanged: its default is already zero

      Axis, 80 bytes: the default state is all zero
        field       default  cycles  code  stored as
        on          false                  unchanged: its default is already zero
        filters[3]                         see Filter

      Imu, 176 bytes: the default state is all zero
        field    default  cycles  code  stored as
        id       0                      unchanged: its default is already zero
        axes[2]                         see Axis
        last     null                   unchanged: its default is already zero

      STARTUP WRITES (after memory is zeroed)

      imu: 40 bytes of flash
        +16   axes[0 to 1].filters[0 to 2].shift = 0x04, which loads as 4
        +160  axes[1].filters[2].owner = 0xffffff70 + self, which loads as self - 144
        +168  last = 0x00000140 + &spare, which loads as &spare + 320
      spare[2]: 64 bytes of flash, to write in each element
        +8    axes[0 to 1].on = 0x01, which loads as true
        +16   axes[0].filters[0 to 2].shift = 0x01, which loads as 1
        +96   axes[1].filters[0].shift = 0x02, which loads as 2

      COST

      bytes of flash      today  planned
        initial copies      528        0
        startup writes        0      104
        code at accesses      0        0
        total               528      104
      Saves 424 bytes for 0 extra cycles, out of a budget of 0.
      No other set of changes within the budget saves more.

      CHECK (zeroed memory, then the writes, then each value loaded by its rule)

      imu: 22 values as declared
      spare[2]: 44 values as declared
      Passed, with 0 visible fields in the original encoding.

      """,
  )
}

test "a visible field reaches every place where its records are used" with scenarios {
  declarations = """
    set budget = 100000;
    record Link \{
      next: ptr = &self reads 300 writes 100 sites 2;
      prev: ptr = &self reads 100 writes 100 sites 2;
    }
    record Timer \{
      link: Link;
      period: u32 = 1000 reads 50 writes 0 sites 1;
    }
    record Dma \{
      timer: Timer visible;
      burst: u8 = 4 reads 10 writes 0 sites 1;
      buffer: u8[32];
    }
    record Waiter \{
      link: Link;
      tries: u8 = 3 reads 10 writes 1 sites 1;
    }
    instance dma: Dma;
    instance waiters[20]: Waiter;
    """

  expect_report(
    declarations,
    "",
    """
      STORAGE RULES (arithmetic wraps at the field's width, and self is the record's address)

      Link, 8 bytes: the default state is all zero except for next, prev
        field  default  cycles  code  stored as
        next   self                   unchanged: visible in Dma.timer
        prev   self                   unchanged: visible in Dma.timer

      Timer, 12 bytes: the default state is all zero except for link, period
        field   default  cycles  code  stored as
        link                           see Link
        period  1000                   unchanged: visible in Dma.timer

      Dma, 48 bytes: the default state is all zero except for timer
        field       default  cycles  code  stored as
        timer                              see Timer
        burst       4            10     4  value - 4
        buffer[32]  0                      unchanged: its default is already zero

      Waiter, 12 bytes: the default state is all zero except for link
        field  default  cycles  code  stored as
        link                          see Link
        tries  3            11     4  value - 3

      STARTUP WRITES (after memory is zeroed)

      dma: 24 bytes of flash
        +0    timer.link.next = 0x00000000 + self, which loads as self
        +4    timer.link.prev = 0x00000000 + self, which loads as self
        +8    timer.period = 0x000003e8, which loads as 1000
      waiters[20]: 32 bytes of flash, to write in each element
        +0    link.next = 0x00000000 + self, which loads as self
        +4    link.prev = 0x00000000 + self, which loads as self

      COST

      bytes of flash      today  planned
        initial copies      288        0
        startup writes        0       56
        code at accesses      0        8
        total               288       64
      Saves 224 bytes for 21 extra cycles, out of a budget of 100,000.
      No other set of changes within the budget saves more.

      CHECK (zeroed memory, then the writes, then each value loaded by its rule)

      dma: 36 values as declared
      waiters[20]: 60 values as declared
      Passed, with 3 visible fields in the original encoding.

      """,
  )
}

test "a pointer to an inner field holds it back everywhere" with scenarios {
  declarations = """
    set budget = 100;
    record Limits \{
      low: i16 = -40 reads 30 writes 0 sites 3;
      high: i16 = 125 reads 30 writes 0 sites 1;
    }
    record Heater \{
      limits: Limits;
      history: u8[20];
    }
    record Fan \{
      history: u8[20];
      limits: Limits;
      watched: ptr;
    }
    instance heater: Heater;
    instance fan: Fan \{ watched = &heater.limits.high; }
    """

  expect_report(
    declarations,
    "",
    """
      STORAGE RULES (arithmetic wraps at the field's width, and self is the record's address)

      Limits, 4 bytes: the default state is all zero except for high
        field  default  cycles  code  stored as
        low    -40          30    12  value + 40
        high   125                    unchanged: a declared pointer points at it

      Heater, 24 bytes: the default state is all zero except for limits
        field        default  cycles  code  stored as
        limits                              see Limits
        history[20]  0                      unchanged: its default is already zero

      Fan, 28 bytes: the default state is all zero except for limits
        field        default  cycles  code  stored as
        history[20]  0                      unchanged: its default is already zero
        limits                              see Limits
        watched      null                   unchanged: its default is already zero

      STARTUP WRITES (after memory is zeroed)

      heater: 8 bytes of flash
        +2    limits.high = 0x007d, which loads as 125
      fan: 16 bytes of flash
        +22   limits.high = 0x007d, which loads as 125
        +24   watched = 0x00000002 + &heater, which loads as &heater + 2

      COST

      bytes of flash      today  planned
        initial copies       52        0
        startup writes        0       24
        code at accesses      0       12
        total                52       36
      Saves 16 bytes for 30 extra cycles, out of a budget of 100.
      No other set of changes within the budget saves more.

      CHECK (zeroed memory, then the writes, then each value loaded by its rule)

      heater: 22 values as declared
      fan: 23 values as declared
      Passed, with 0 visible fields in the original encoding.

      """,
  )
}

test "mistakes in nesting are refused with their place" with scenarios {
  (declarations, message) = each(
    (
      "record A \{ b: B; }\nrecord B \{ n: u8; a: A[2]; }\n" + "instance a: A;",
      "line 3, column 22: A contains itself, through B.a",
    ),
    (
      "record Timer \{ period: u16; }\nrecord Task \{ timers: Timer[3]; }\n"
        + "instance idle: Task \{ timers.period = 20; timers[1].period = 5; }",
      "line 4, column 53: period is set twice",
    ),
    (
      "record Timer \{ period: u16; }\nrecord Task \{ timer: Timer reads 5 writes 1 sites 1; }\n"
        + "instance idle: Task;",
      "line 3, column 15: timer is a record, so it can't have counts",
    ),
  )

  with_tool(() => {
    expect run_command("", input: "set budget = 0;\n{declarations}\n")
      == CommandResult { exit_code: 1, stderr: "allzero: {message}\n" }
  })
}

const uarts = """
  set budget = 1000;
  extern drop_byte;
  record Uart \{
    baud: u32 = 115200 reads 20 writes 1 sites 1;
    on_byte: ptr = &drop_byte reads 200 writes 1 sites 1;
    echo: bool = true reads 50 writes 1 sites 1;
    buffer: u8[15];
  }
  instance console: Uart;
  instance modem: Uart \{ baud = 57600; }
  instance debug: Uart;
  instance factory: Uart const \{ baud = 9600; echo = false; }
  instance presets[3]: Uart const;
  """

test "const instances beside live ones" with scenarios {
  expect_report(
    uarts,
    "",
    """
      STORAGE RULES (arithmetic wraps at the field's width, and self is the record's address)

      Uart, 24 bytes: the default state is all zero
        field       default     cycles  code  stored as
        baud        115200          21     4  value - 115200
        on_byte     &drop_byte     402     6  value - &drop_byte
        echo        true            51     4  value xor 1: false=1 true=0
        buffer[15]  0                         unchanged: its default is already zero

      STARTUP WRITES (after memory is zeroed)

      console: nothing to write
      modem: 8 bytes of flash
        +0    baud = 0xffff1f00, which loads as 57600
      debug: nothing to write
      factory: constant, at 24 bytes of flash
        +0    baud = 0xfffe6380, which loads as 9600
        +8    echo = 0x01, which loads as false
      presets[3]: constant, at 72 bytes of flash

      COST

      bytes of flash      today  planned
        constants            96       96
        initial copies       72        0
        startup writes        0        8
        code at accesses      0       14
        total               168      118
      Saves 50 bytes for 474 extra cycles, out of a budget of 1,000.
      No other set of changes within the budget saves more.

      CHECK (zeroed memory, then the writes, then each value loaded by its rule)

      console: 18 values as declared
      modem: 18 values as declared
      debug: 18 values as declared
      factory: 18 values as declared
      presets[3]: 54 values as declared
      Passed, with 0 visible fields in the original encoding.

      """,
  )
}

test "the same const instances, with no budget" with scenarios {
  expect_report(
    uarts,
    "--budget 0",
    """
      STORAGE RULES (arithmetic wraps at the field's width, and self is the record's address)

      Uart, 24 bytes: the default state is all zero except for baud, on_byte, echo
        field       default     cycles  code  stored as
        baud        115200                    unchanged: saving 12 bytes would take 21 more cycles
        on_byte     &drop_byte                unchanged: saving 18 bytes would take 402 more cycles
        echo        true                      unchanged: saving 20 bytes would take 51 more cycles
        buffer[15]  0                         unchanged: its default is already zero

      STARTUP WRITES (after memory is zeroed)

      console: an initial copy is smallest, at 24 bytes of flash
        +0    baud = 0x0001c200, which loads as 115200
        +4    on_byte = 0x00000000 + &drop_byte, which loads as &drop_byte
        +8    echo = 0x01, which loads as true
      modem: an initial copy is smallest, at 24 bytes of flash
        +0    baud = 0x0000e100, which loads as 57600
        +4    on_byte = 0x00000000 + &drop_byte, which loads as &drop_byte
        +8    echo = 0x01, which loads as true
      debug: an initial copy is smallest, at 24 bytes of flash
        +0    baud = 0x0001c200, which loads as 115200
        +4    on_byte = 0x00000000 + &drop_byte, which loads as &drop_byte
        +8    echo = 0x01, which loads as true
      factory: constant, at 24 bytes of flash
        +0    baud = 0x00002580, which loads as 9600
        +4    on_byte = 0x00000000 + &drop_byte, which loads as &drop_byte
      presets[3]: constant, at 72 bytes of flash
        +0    baud = 0x0001c200, which loads as 115200
        +4    on_byte = 0x00000000 + &drop_byte, which loads as &drop_byte
        +8    echo = 0x01, which loads as true

      COST

      bytes of flash      today  planned
        constants            96       96
        initial copies       72       72
        startup writes        0        0
        code at accesses      0        0
        total               168      168
      Saves 0 bytes for 0 extra cycles, out of a budget of 0.
      No other set of changes within the budget saves more.

      CHECK (zeroed memory, then the writes, then each value loaded by its rule)

      console: 18 values as declared
      modem: 18 values as declared
      debug: 18 values as declared
      factory: 18 values as declared
      presets[3]: 54 values as declared
      Passed, with 0 visible fields in the original encoding.

      """,
  )
}

test "const instances alone give no reason to change a field" with scenarios {
  declarations = """
    set budget = 100000;
    record Limits \{
      low: i16 = -40 reads 30 writes 0 sites 1;
      high: i16 = 125 reads 30 writes 0 sites 1;
      spare: u32[10];
    }
    instance table[8]: Limits const;
    instance off: Limits const \{ low = 0; high = 0; }
    """

  expect_report(
    declarations,
    "",
    """
      STORAGE RULES (arithmetic wraps at the field's width, and self is the record's address)

      Limits, 44 bytes: the default state is all zero except for low, high
        field      default  cycles  code  stored as
        low        -40                    unchanged: changing it alone saves no flash
        high       125                    unchanged: changing it alone saves no flash
        spare[10]  0                      unchanged: its default is already zero

      STARTUP WRITES (after memory is zeroed)

      table[8]: constant, at 352 bytes of flash
        +0    low = 0xffd8, which loads as -40
        +2    high = 0x007d, which loads as 125
      off: constant, at 44 bytes of flash

      COST

      bytes of flash      today  planned
        constants           396      396
        initial copies        0        0
        startup writes        0        0
        code at accesses      0        0
        total               396      396
      Saves 0 bytes for 0 extra cycles, out of a budget of 100,000.
      No other set of changes within the budget saves more.

      CHECK (zeroed memory, then the writes, then each value loaded by its rule)

      table[8]: 96 values as declared
      off: 12 values as declared
      Passed, with 0 visible fields in the original encoding.

      """,
  )
}

test "a const instance that holds records and is pointed at" with scenarios {
  declarations = """
    set budget = 5000;
    record Link \{ next: ptr = &self reads 300 writes 100 sites 1; }
    record Timer \{
      link: Link;
      period: u16 = 1000 reads 50 writes 0 sites 1;
    }
    record Task \{
      timers: Timer[3];
      profile: ptr;
      stack: u32[8];
    }
    instance template: Task const \{ timers.period = 50; }
    instance idle: Task \{ profile = &template; }
    instance pool[4]: Task \{ profile = &template.timers[1]; }
    instance alarm: Timer;
    """

  expect_report(
    declarations,
    "",
    """
      STORAGE RULES (arithmetic wraps at the field's width, and self is the record's address)

      Link, 4 bytes: the default state is all zero
        field  default  cycles  code  stored as
        next   self        800     6  value - self
        A byte-for-byte copy of this record would move its relative pointers, even null ones.

      Timer, 8 bytes: the default state is all zero
        field   default  cycles  code  stored as
        link                           see Link
        period  1000         50     4  value - 1000
        A byte-for-byte copy of this record would move its relative pointers, even null ones.

      Task, 60 bytes: the default state is all zero
        field      default  cycles  code  stored as
        timers[3]                         see Timer
        profile    null                   unchanged: its default is already zero
        stack[8]   0                      unchanged: its default is already zero
        A byte-for-byte copy of this record would move its relative pointers, even null ones.

      STARTUP WRITES (after memory is zeroed)

      template: constant, at 60 bytes of flash
        +4    timers[0 to 2].period = 0xfc4a, which loads as 50
      idle: 8 bytes of flash
        +24   profile = 0x00000000 + &template, which loads as &template
      pool[4]: 16 bytes of flash, to write in each element
        +24   profile = 0x00000008 + &template, which loads as &template + 8
      alarm: nothing to write

      COST

      bytes of flash      today  planned
        constants            60       60
        initial copies      308        0
        startup writes        0       24
        code at accesses      0       10
        total               368       94
      Saves 274 bytes for 850 extra cycles, out of a budget of 5,000.
      No other set of changes within the budget saves more.

      CHECK (zeroed memory, then the writes, then each value loaded by its rule)

      template: 15 values as declared
      idle: 15 values as declared
      pool[4]: 60 values as declared
      alarm: 2 values as declared
      Passed, with 0 visible fields in the original encoding.

      """,
  )
}

test "const as a name" with scenarios {
  declarations = """
    set budget = 0;
    record Flag \{ const: u8 = 1; }
    instance const: Flag const \{ const = 2; }
    instance live: Flag;
    """

  expect_report(
    declarations,
    "",
    """
      STORAGE RULES (arithmetic wraps at the field's width, and self is the record's address)

      Flag, 1 byte: the default state is all zero except for const
        field  default  cycles  code  stored as
        const  1                      unchanged: it has no access counts

      STARTUP WRITES (after memory is zeroed)

      const: constant, at 1 byte of flash
        +0    const = 0x02, which loads as 2
      live: an initial copy is smallest, at 1 byte of flash
        +0    const = 0x01, which loads as 1

      COST

      bytes of flash      today  planned
        constants             1        1
        initial copies        1        1
        startup writes        0        0
        code at accesses      0        0
        total                 2        2
      Saves 0 bytes for 0 extra cycles, out of a budget of 0.
      No other set of changes within the budget saves more.

      CHECK (zeroed memory, then the writes, then each value loaded by its rule)

      const: 1 value as declared
      live: 1 value as declared
      Passed, with 0 visible fields in the original encoding.

      """,
  )
}

test "self is the default that names its instance" with scenarios {
  declarations = """
    set budget = 100;
    record Node \{
      head: ptr = &root reads 10 writes 0 sites 1;
      data: u8[28];
    }
    instance root: Node \{ head = &self; }
    instance leaf: Node;
    """

  expect_report(
    declarations,
    "",
    """
      STORAGE RULES (arithmetic wraps at the field's width, and self is the record's address)

      Node, 32 bytes: the default state is all zero
        field     default  cycles  code  stored as
        head      &root        20     6  value - &root
        data[28]  0                      unchanged: its default is already zero

      STARTUP WRITES (after memory is zeroed)

      root: nothing to write
      leaf: nothing to write

      COST

      bytes of flash      today  planned
        initial copies       64        0
        startup writes        0        0
        code at accesses      0        6
        total                64        6
      Saves 58 bytes for 20 extra cycles, out of a budget of 100.
      No other set of changes within the budget saves more.

      CHECK (zeroed memory, then the writes, then each value loaded by its rule)

      root: 29 values as declared
      leaf: 29 values as declared
      Passed, with 0 visible fields in the original encoding.

      """,
  )
}

test "const on a field is refused with its place" with scenarios {
  with_tool(() => {
    input = "set budget = 0;\nrecord Uart \{ baud: u32 = 9600 const; }\ninstance console: Uart;\n"
    expect run_command("", input: input)
      == CommandResult { exit_code: 1, stderr: "allzero: line 2, column 32: expected `;`\n" }
  })
}

test "inner elements that name their instance share a write" with scenarios {
  expect_report(
    """
      set budget = 0;
      record Node \{ next: ptr = &self; }
      record Pool \{ nodes: Node[100]; }
      instance pool: Pool \{ nodes.next = &pool; }
      """,
    "",
    """
      STORAGE RULES (arithmetic wraps at the field's width, and self is the record's address)

      Node, 4 bytes: the default state is all zero except for next
        field  default  cycles  code  stored as
        next   self                   unchanged: it has no access counts

      Pool, 400 bytes: the default state is all zero except for nodes
        field       default  cycles  code  stored as
        nodes[100]                         see Node

      STARTUP WRITES (after memory is zeroed)

      pool: 16 bytes of flash
        +0    nodes[0 to 99].next = 0x00000000 + &pool, which loads as &pool

      COST

      bytes of flash      today  planned
        initial copies      400        0
        startup writes        0       16
        code at accesses      0        0
        total               400       16
      Saves 384 bytes for 0 extra cycles, out of a budget of 0.
      No other set of changes within the budget saves more.

      CHECK (zeroed memory, then the writes, then each value loaded by its rule)

      pool: 100 values as declared
      Passed, with 0 visible fields in the original encoding.

      """,
  )
}

test "so do inner elements that point at self" with scenarios {
  expect_report(
    """
      set budget = 0;
      record Node \{ next: ptr; data: u8[28]; }
      record Pool \{ nodes: Node[100]; }
      instance pool: Pool \{ nodes.next = &self; }
      """,
    "",
    """
      STORAGE RULES (arithmetic wraps at the field's width, and self is the record's address)

      Node, 32 bytes: the default state is all zero
        field     default  cycles  code  stored as
        next      null                   unchanged: its default is already zero
        data[28]  0                      unchanged: its default is already zero

      Pool, 3,200 bytes: the default state is all zero
        field       default  cycles  code  stored as
        nodes[100]                         see Node

      STARTUP WRITES (after memory is zeroed)

      pool: 16 bytes of flash
        +0    nodes[0 to 99].next = 0x00000000 + &pool, which loads as &pool

      COST

      bytes of flash      today  planned
        initial copies    3,200        0
        startup writes        0       16
        code at accesses      0        0
        total             3,200       16
      Saves 3,184 bytes for 0 extra cycles, out of a budget of 0.
      No other set of changes within the budget saves more.

      CHECK (zeroed memory, then the writes, then each value loaded by its rule)

      pool: 2,900 values as declared
      Passed, with 0 visible fields in the original encoding.

      """,
  )
}

test "they share a changed field's write, even where it gives the default" with scenarios {
  expect_report(
    """
      set budget = 100;
      record Node \{
        next: ptr = &self reads 10 writes 0 sites 1;
        data: u8[28];
      }
      record Pool \{ count: u32; nodes: Node[10]; }
      instance pool: Pool \{ nodes.next = &self.nodes; }
      instance spare[4]: Node;
      """,
    "",
    """
      STORAGE RULES (arithmetic wraps at the field's width, and self is the record's address)

      Node, 32 bytes: the default state is all zero
        field     default  cycles  code  stored as
        next      self         20     6  value - self
        data[28]  0                      unchanged: its default is already zero
        A byte-for-byte copy of this record would move its relative pointers, even null ones.

      Pool, 324 bytes: the default state is all zero
        field      default  cycles  code  stored as
        count      0                      unchanged: its default is already zero
        nodes[10]                         see Node
        A byte-for-byte copy of this record would move its relative pointers, even null ones.

      STARTUP WRITES (after memory is zeroed)

      pool: 16 bytes of flash
        +4    nodes[0 to 9].next = 0x00000004 + &pool - self, which loads as &pool + 4
      spare[4]: nothing to write

      COST

      bytes of flash      today  planned
        initial copies      452        0
        startup writes        0       16
        code at accesses      0        6
        total               452       22
      Saves 430 bytes for 20 extra cycles, out of a budget of 100.
      No other set of changes within the budget saves more.

      CHECK (zeroed memory, then the writes, then each value loaded by its rule)

      pool: 291 values as declared
      spare[4]: 116 values as declared
      Passed, with 0 visible fields in the original encoding.

      """,
  )
}

test "one element, an array of instances and a const one don't name their instance" with scenarios {
  expect_report(
    """
      set budget = 0;
      record Node \{ next: ptr = &self; data: u8[28]; }
      record Pool \{ nodes: Node[3]; }
      instance one: Pool \{ nodes[2].next = &one; }
      instance many[2]: Pool \{ nodes.next = &self; }
      instance fixed: Pool const \{ nodes.next = &fixed; }
      """,
    "",
    """
      STORAGE RULES (arithmetic wraps at the field's width, and self is the record's address)

      Node, 32 bytes: the default state is all zero except for next
        field     default  cycles  code  stored as
        next      self                   unchanged: it has no access counts
        data[28]  0                      unchanged: its default is already zero

      Pool, 96 bytes: the default state is all zero except for nodes
        field     default  cycles  code  stored as
        nodes[3]                         see Node

      STARTUP WRITES (after memory is zeroed)

      one: 24 bytes of flash
        +0    nodes[0 to 1].next = 0x00000000 + self, which loads as self
        +64   nodes[2].next = 0xffffffc0 + self, which loads as self - 64
      many[2]: 48 bytes of flash, to write in each element
        +0    nodes[0].next = 0x00000000 + self, which loads as self
        +32   nodes[1].next = 0xffffffe0 + self, which loads as self - 32
        +64   nodes[2].next = 0xffffffc0 + self, which loads as self - 64
      fixed: constant, at 96 bytes of flash
        +0    nodes[0].next = 0x00000000 + self, which loads as self
        +32   nodes[1].next = 0xffffffe0 + self, which loads as self - 32
        +64   nodes[2].next = 0xffffffc0 + self, which loads as self - 64

      COST

      bytes of flash      today  planned
        constants            96       96
        initial copies      288        0
        startup writes        0       72
        code at accesses      0        0
        total               384      168
      Saves 216 bytes for 0 extra cycles, out of a budget of 0.
      No other set of changes within the budget saves more.

      CHECK (zeroed memory, then the writes, then each value loaded by its rule)

      one: 87 values as declared
      many[2]: 174 values as declared
      fixed: 87 values as declared
      Passed, with 0 visible fields in the original encoding.

      """,
  )
}

test "a float is listed by its bits" with scenarios {
  expect_report(
    """
      set budget = 0;
      record Cal \{ gain: f64 = 0.002877; }
      instance cal: Cal;
      """,
    "",
    """
      STORAGE RULES (arithmetic wraps at the field's width, and self is the record's address)

      Cal, 8 bytes: the default state is all zero except for gain
        field  default   cycles  code  stored as
        gain   0.002877                unchanged: it has no access counts

      STARTUP WRITES (after memory is zeroed)

      cal: an initial copy is smallest, at 8 bytes of flash
        +0    gain = 0x3f6791819d2391d5, which loads as 0.002877

      COST

      bytes of flash      today  planned
        initial copies        8        8
        startup writes        0        0
        code at accesses      0        0
        total                 8        8
      Saves 0 bytes for 0 extra cycles, out of a budget of 0.
      No other set of changes within the budget saves more.

      CHECK (zeroed memory, then the writes, then each value loaded by its rule)

      cal: 1 value as declared
      Passed, with 0 visible fields in the original encoding.

      """,
  )
}

test "two records that hold a link, which is best left alone" with scenarios {
  expect_report(
    """
      set budget = 210;
      record Link \{ next: ptr = &self reads 50 writes 0 sites 1; }
      record A \{ link: Link;
        a: u32 = 1 reads 90 writes 0 sites 1; b: u32 = 1 reads 70 writes 0 sites 1;
        c: u32 = 1 reads 20 writes 0 sites 1; d: u32 = 1 reads 40 writes 0 sites 1; }
      record B \{ link: Link;
        a: u32 = 1 reads 50 writes 0 sites 1; b: u32 = 1 reads 10 writes 0 sites 1;
        c: u32 = 1 reads 70 writes 0 sites 1; d: u32 = 1 reads 60 writes 0 sites 1;
        e: u32 = 1 reads 10 writes 0 sites 1; }
      instance a0: A \{ c = 2; } instance a1: A \{ a = 2; } instance a2: A;
      instance a3: A \{ d = 2; } instance a4: A \{ b = 2; }
      instance b0: B \{ a = 2; } instance b1: B \{ b = 2; } instance b2: B \{ d = 2; }
      instance b3: B \{ c = 2; } instance b4: B;
      """,
    "",
    """
      STORAGE RULES (arithmetic wraps at the field's width, and self is the record's address)

      Link, 4 bytes: the default state is all zero except for next
        field  default  cycles  code  stored as
        next   self                   unchanged: saving 34 bytes would take 100 more cycles

      A, 20 bytes: the default state is all zero except for link, a, b, c, d
        field  default  cycles  code  stored as
        link                          see Link
        a      1                      unchanged: changing it alone saves no flash
        b      1                      unchanged: changing it alone saves no flash
        c      1                      unchanged: changing it alone saves no flash
        d      1                      unchanged: changing it alone saves no flash

      B, 24 bytes: the default state is all zero except for link
        field  default  cycles  code  stored as
        link                          see Link
        a      1            50     4  value - 1
        b      1            10     4  value - 1
        c      1            70     4  value - 1
        d      1            60     4  value - 1
        e      1            10     4  value - 1

      STARTUP WRITES (after memory is zeroed)

      a0: an initial copy is smallest, at 20 bytes of flash
        +0    link.next = 0x00000000 + self, which loads as self
        +4    a = 0x00000001, which loads as 1
        +8    b = 0x00000001, which loads as 1
        +12   c = 0x00000002, which loads as 2
        +16   d = 0x00000001, which loads as 1
      a1: an initial copy is smallest, at 20 bytes of flash
        +0    link.next = 0x00000000 + self, which loads as self
        +4    a = 0x00000002, which loads as 2
        +8    b = 0x00000001, which loads as 1
        +12   c = 0x00000001, which loads as 1
        +16   d = 0x00000001, which loads as 1
      a2: an initial copy is smallest, at 20 bytes of flash
        +0    link.next = 0x00000000 + self, which loads as self
        +4    a = 0x00000001, which loads as 1
        +8    b = 0x00000001, which loads as 1
        +12   c = 0x00000001, which loads as 1
        +16   d = 0x00000001, which loads as 1
      a3: an initial copy is smallest, at 20 bytes of flash
        +0    link.next = 0x00000000 + self, which loads as self
        +4    a = 0x00000001, which loads as 1
        +8    b = 0x00000001, which loads as 1
        +12   c = 0x00000001, which loads as 1
        +16   d = 0x00000002, which loads as 2
      a4: an initial copy is smallest, at 20 bytes of flash
        +0    link.next = 0x00000000 + self, which loads as self
        +4    a = 0x00000001, which loads as 1
        +8    b = 0x00000002, which loads as 2
        +12   c = 0x00000001, which loads as 1
        +16   d = 0x00000001, which loads as 1
      b0: 16 bytes of flash
        +0    link.next = 0x00000000 + self, which loads as self
        +4    a = 0x00000001, which loads as 2
      b1: 16 bytes of flash
        +0    link.next = 0x00000000 + self, which loads as self
        +8    b = 0x00000001, which loads as 2
      b2: 16 bytes of flash
        +0    link.next = 0x00000000 + self, which loads as self
        +16   d = 0x00000001, which loads as 2
      b3: 16 bytes of flash
        +0    link.next = 0x00000000 + self, which loads as self
        +12   c = 0x00000001, which loads as 2
      b4: 8 bytes of flash
        +0    link.next = 0x00000000 + self, which loads as self

      COST

      bytes of flash      today  planned
        initial copies      220      100
        startup writes        0       72
        code at accesses      0       20
        total               220      192
      Saves 28 bytes for 200 extra cycles, out of a budget of 210.
      No other set of changes within the budget saves more.

      CHECK (zeroed memory, then the writes, then each value loaded by its rule)

      a0: 5 values as declared
      a1: 5 values as declared
      a2: 5 values as declared
      a3: 5 values as declared
      a4: 5 values as declared
      b0: 6 values as declared
      b1: 6 values as declared
      b2: 6 values as declared
      b3: 6 values as declared
      b4: 6 values as declared
      Passed, with 0 visible fields in the original encoding.

      """,
  )
}

test "three records that hold a link, which is best changed" with scenarios {
  expect_report(
    """
      set budget = 350;
      record Link \{ next: ptr = &self reads 40 writes 0 sites 1; }
      record Uart \{
        link: Link;
        rate: u32 = 1 reads 45 writes 0 sites 1;
        depth: u32 = 100 reads 80 writes 0 sites 1;
        mode: u32 = 8 reads 50 writes 0 sites 1;
      }
      instance uart0: Uart;
      instance uart1: Uart \{ rate = 2; }
      instance uart2: Uart \{ depth = 2; }
      instance uart3: Uart \{ mode = 2; }
      record Spi \{
        link: Link;
        rate: u32 = 8 reads 60 writes 0 sites 1;
        depth: u32 = 100 reads 35 writes 0 sites 1;
        mode: u32 = 100 reads 25 writes 0 sites 1;
      }
      instance spi0: Spi;
      instance spi1: Spi \{ rate = 2; }
      instance spi2: Spi \{ depth = 2; }
      instance spi3: Spi \{ mode = 2; }
      record Adc \{
        link: Link;
        rate: u32 = 8 reads 25 writes 0 sites 1;
        depth: u32 = 1 reads 45 writes 0 sites 1;
        mode: u32 = 100 reads 25 writes 0 sites 1;
      }
      instance adc0: Adc;
      instance adc1: Adc \{ rate = 2; }
      instance adc2: Adc \{ depth = 2; }
      instance adc3: Adc \{ mode = 2; }
      """,
    "",
    """
      STORAGE RULES (arithmetic wraps at the field's width, and self is the record's address)

      Link, 4 bytes: the default state is all zero
        field  default  cycles  code  stored as
        next   self         80     6  value - self
        A byte-for-byte copy of this record would move its relative pointers, even null ones.

      Uart, 16 bytes: the default state is all zero except for rate, depth, mode
        field  default  cycles  code  stored as
        link                          see Link
        rate   1                      unchanged: changing it alone saves no flash
        depth  100                    unchanged: changing it alone saves no flash
        mode   8                      unchanged: changing it alone saves no flash
        A byte-for-byte copy of this record would move its relative pointers, even null ones.

      Spi, 16 bytes: the default state is all zero
        field  default  cycles  code  stored as
        link                          see Link
        rate   8            60     4  value - 8
        depth  100          35     4  value - 100
        mode   100          25     4  value - 100
        A byte-for-byte copy of this record would move its relative pointers, even null ones.

      Adc, 16 bytes: the default state is all zero
        field  default  cycles  code  stored as
        link                          see Link
        rate   8            25     4  value - 8
        depth  1            45     4  value - 1
        mode   100          25     4  value - 100
        A byte-for-byte copy of this record would move its relative pointers, even null ones.

      STARTUP WRITES (after memory is zeroed)

      uart0: an initial copy is smallest, at 16 bytes of flash
        +4    rate = 0x00000001, which loads as 1
        +8    depth = 0x00000064, which loads as 100
        +12   mode = 0x00000008, which loads as 8
      uart1: an initial copy is smallest, at 16 bytes of flash
        +4    rate = 0x00000002, which loads as 2
        +8    depth = 0x00000064, which loads as 100
        +12   mode = 0x00000008, which loads as 8
      uart2: an initial copy is smallest, at 16 bytes of flash
        +4    rate = 0x00000001, which loads as 1
        +8    depth = 0x00000002, which loads as 2
        +12   mode = 0x00000008, which loads as 8
      uart3: an initial copy is smallest, at 16 bytes of flash
        +4    rate = 0x00000001, which loads as 1
        +8    depth = 0x00000064, which loads as 100
        +12   mode = 0x00000002, which loads as 2
      spi0: nothing to write
      spi1: 8 bytes of flash
        +4    rate = 0xfffffffa, which loads as 2
      spi2: 8 bytes of flash
        +8    depth = 0xffffff9e, which loads as 2
      spi3: 8 bytes of flash
        +12   mode = 0xffffff9e, which loads as 2
      adc0: nothing to write
      adc1: 8 bytes of flash
        +4    rate = 0xfffffffa, which loads as 2
      adc2: 8 bytes of flash
        +8    depth = 0x00000001, which loads as 2
      adc3: 8 bytes of flash
        +12   mode = 0xffffff9e, which loads as 2

      COST

      bytes of flash      today  planned
        initial copies      192       64
        startup writes        0       48
        code at accesses      0       30
        total               192      142
      Saves 50 bytes for 295 extra cycles, out of a budget of 350.
      No other set of changes within the budget saves more.

      CHECK (zeroed memory, then the writes, then each value loaded by its rule)

      uart0: 4 values as declared
      uart1: 4 values as declared
      uart2: 4 values as declared
      uart3: 4 values as declared
      spi0: 4 values as declared
      spi1: 4 values as declared
      spi2: 4 values as declared
      spi3: 4 values as declared
      adc0: 4 values as declared
      adc1: 4 values as declared
      adc2: 4 values as declared
      adc3: 4 values as declared
      Passed, with 0 visible fields in the original encoding.

      """,
  )
}
