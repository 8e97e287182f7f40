// Whole reports on instances that stay in flash.
import server/scenarios
import ../main { expect_output }

const uarts = """
  set budget = 1000;
  extern drop_byte;
  record Uart \{
    baud: u32 = 115200 reads 20 writes 1 sites 1;
    on_byte: ptr = &drop_byte reads 200 writes 1 sites 1;
    echo: bool = true reads 50 writes 1 sites 1;
    buffer: u8[15];
  }
  instance console: Uart;
  instance modem: Uart \{ baud = 57600; }
  instance debug: Uart;
  instance factory: Uart const \{ baud = 9600; echo = false; }
  instance presets[3]: Uart const;
  """

test "const instances are stored by the same rules as live ones" with scenarios {
  expect_output(
    uarts,
    "",
    """
      STORAGE RULES (arithmetic wraps at the field's width, and self is the record's address)

      Uart, 24 bytes: the default state is all zero
        field       default     cycles  code  stored as
        baud        115200          21     4  value - 115200
        on_byte     &drop_byte     402     6  value - &drop_byte
        echo        true            51     4  value xor 1: false=1 true=0
        buffer[15]  0                         unchanged: its default is already zero

      STARTUP WRITES (after memory is zeroed)

      console: nothing to write
      modem: 8 bytes of flash
        +0    baud = 0xffff1f00, which loads as 57600
      debug: nothing to write
      factory: constant, at 24 bytes of flash
        +0    baud = 0xfffe6380, which loads as 9600
        +8    echo = 0x01, which loads as false
      presets[3]: constant, at 72 bytes of flash

      COST

      bytes of flash      today  planned
        constants            96       96
        initial copies       72        0
        startup writes        0        8
        code at accesses      0       14
        total               168      118
      Saves 50 bytes for 474 extra cycles, out of a budget of 1,000.
      No other set of changes within the budget saves more.

      CHECK (zeroed memory, then the writes, then each value loaded by its rule)

      console: 18 values as declared
      modem: 18 values as declared
      debug: 18 values as declared
      factory: 18 values as declared
      presets[3]: 54 values as declared
      Passed, with 0 visible fields in the original encoding.

      """,
  )
}

test "with no budget, const instances and live ones all hold the original encoding" with scenarios {
  expect_output(
    uarts,
    "--budget 0",
    """
      STORAGE RULES (arithmetic wraps at the field's width, and self is the record's address)

      Uart, 24 bytes: the default state is all zero except for baud, on_byte, echo
        field       default     cycles  code  stored as
        baud        115200                    unchanged: saving 12 bytes would take 21 more cycles
        on_byte     &drop_byte                unchanged: saving 18 bytes would take 402 more cycles
        echo        true                      unchanged: saving 20 bytes would take 51 more cycles
        buffer[15]  0                         unchanged: its default is already zero

      STARTUP WRITES (after memory is zeroed)

      console: an initial copy is smallest, at 24 bytes of flash
        +0    baud = 0x0001c200, which loads as 115200
        +4    on_byte = 0x00000000 + &drop_byte, which loads as &drop_byte
        +8    echo = 0x01, which loads as true
      modem: an initial copy is smallest, at 24 bytes of flash
        +0    baud = 0x0000e100, which loads as 57600
        +4    on_byte = 0x00000000 + &drop_byte, which loads as &drop_byte
        +8    echo = 0x01, which loads as true
      debug: an initial copy is smallest, at 24 bytes of flash
        +0    baud = 0x0001c200, which loads as 115200
        +4    on_byte = 0x00000000 + &drop_byte, which loads as &drop_byte
        +8    echo = 0x01, which loads as true
      factory: constant, at 24 bytes of flash
        +0    baud = 0x00002580, which loads as 9600
        +4    on_byte = 0x00000000 + &drop_byte, which loads as &drop_byte
      presets[3]: constant, at 72 bytes of flash
        +0    baud = 0x0001c200, which loads as 115200
        +4    on_byte = 0x00000000 + &drop_byte, which loads as &drop_byte
        +8    echo = 0x01, which loads as true

      COST

      bytes of flash      today  planned
        constants            96       96
        initial copies       72       72
        startup writes        0        0
        code at accesses      0        0
        total               168      168
      Saves 0 bytes for 0 extra cycles, out of a budget of 0.
      No other set of changes within the budget saves more.

      CHECK (zeroed memory, then the writes, then each value loaded by its rule)

      console: 18 values as declared
      modem: 18 values as declared
      debug: 18 values as declared
      factory: 18 values as declared
      presets[3]: 54 values as declared
      Passed, with 0 visible fields in the original encoding.

      """,
  )
}

test "const instances alone give no reason to change a field" with scenarios {
  declarations = """
    set budget = 100000;
    record Limits \{
      low: i16 = -40 reads 30 writes 0 sites 1;
      high: i16 = 125 reads 30 writes 0 sites 1;
      spare: u32[10];
    }
    instance table[8]: Limits const;
    instance off: Limits const \{ low = 0; high = 0; }
    """

  expect_output(
    declarations,
    "",
    """
      STORAGE RULES (arithmetic wraps at the field's width, and self is the record's address)

      Limits, 44 bytes: the default state is all zero except for low, high
        field      default  cycles  code  stored as
        low        -40                    unchanged: changing it alone saves no flash
        high       125                    unchanged: changing it alone saves no flash
        spare[10]  0                      unchanged: its default is already zero

      STARTUP WRITES (after memory is zeroed)

      table[8]: constant, at 352 bytes of flash
        +0    low = 0xffd8, which loads as -40
        +2    high = 0x007d, which loads as 125
      off: constant, at 44 bytes of flash

      COST

      bytes of flash      today  planned
        constants           396      396
        initial copies        0        0
        startup writes        0        0
        code at accesses      0        0
        total               396      396
      Saves 0 bytes for 0 extra cycles, out of a budget of 100,000.
      No other set of changes within the budget saves more.

      CHECK (zeroed memory, then the writes, then each value loaded by its rule)

      table[8]: 96 values as declared
      off: 12 values as declared
      Passed, with 0 visible fields in the original encoding.

      """,
  )
}

test "a const instance that holds records and is pointed at" with scenarios {
  declarations = """
    set budget = 5000;
    record Link \{ next: ptr = &self reads 300 writes 100 sites 1; }
    record Timer \{
      link: Link;
      period: u16 = 1000 reads 50 writes 0 sites 1;
    }
    record Task \{
      timers: Timer[3];
      profile: ptr;
      stack: u32[8];
    }
    instance template: Task const \{ timers.period = 50; }
    instance idle: Task \{ profile = &template; }
    instance pool[4]: Task \{ profile = &template.timers[1]; }
    instance alarm: Timer;
    """

  expect_output(
    declarations,
    "",
    """
      STORAGE RULES (arithmetic wraps at the field's width, and self is the record's address)

      Link, 4 bytes: the default state is all zero
        field  default  cycles  code  stored as
        next   self        800     6  value - self
        A byte-for-byte copy of this record would move its relative pointers, even null ones.

      Timer, 8 bytes: the default state is all zero
        field   default  cycles  code  stored as
        link                           see Link
        period  1000         50     4  value - 1000
        A byte-for-byte copy of this record would move its relative pointers, even null ones.

      Task, 60 bytes: the default state is all zero
        field      default  cycles  code  stored as
        timers[3]                         see Timer
        profile    null                   unchanged: its default is already zero
        stack[8]   0                      unchanged: its default is already zero
        A byte-for-byte copy of this record would move its relative pointers, even null ones.

      STARTUP WRITES (after memory is zeroed)

      template: constant, at 60 bytes of flash
        +4    timers[0 to 2].period = 0xfc4a, which loads as 50
      idle: 8 bytes of flash
        +24   profile = 0x00000000 + &template, which loads as &template
      pool[4]: 16 bytes of flash, to write in each element
        +24   profile = 0x00000008 + &template, which loads as &template + 8
      alarm: nothing to write

      COST

      bytes of flash      today  planned
        constants            60       60
        initial copies      308        0
        startup writes        0       24
        code at accesses      0       10
        total               368       94
      Saves 274 bytes for 850 extra cycles, out of a budget of 5,000.
      No other set of changes within the budget saves more.

      CHECK (zeroed memory, then the writes, then each value loaded by its rule)

      template: 15 values as declared
      idle: 15 values as declared
      pool[4]: 60 values as declared
      alarm: 2 values as declared
      Passed, with 0 visible fields in the original encoding.

      """,
  )
}

test "a field and an instance can be named const" with scenarios {
  declarations = """
    set budget = 0;
    record Flag \{ const: u8 = 1; }
    instance const: Flag const \{ const = 2; }
    instance live: Flag;
    """

  expect_output(
    declarations,
    "",
    """
      STORAGE RULES (arithmetic wraps at the field's width, and self is the record's address)

      Flag, 1 byte: the default state is all zero except for const
        field  default  cycles  code  stored as
        const  1                      unchanged: it has no access counts

      STARTUP WRITES (after memory is zeroed)

      const: constant, at 1 byte of flash
        +0    const = 0x02, which loads as 2
      live: an initial copy is smallest, at 1 byte of flash
        +0    const = 0x01, which loads as 1

      COST

      bytes of flash      today  planned
        constants             1        1
        initial copies        1        1
        startup writes        0        0
        code at accesses      0        0
        total                 2        2
      Saves 0 bytes for 0 extra cycles, out of a budget of 0.
      No other set of changes within the budget saves more.

      CHECK (zeroed memory, then the writes, then each value loaded by its rule)

      const: 1 value as declared
      live: 1 value as declared
      Passed, with 0 visible fields in the original encoding.

      """,
  )
}

test "a null in a const instance holds back one pointer, and another still changes" with scenarios {
  expect_output(
    """
      set budget = 100;
      extern ignore;
      record Hook \{
        call: ptr = &ignore reads 10 writes 0 sites 1;
        next: ptr = &self reads 10 writes 0 sites 1;
        level: u32 = 3;
      }
      instance hooks[6]: Hook;
      instance last: Hook \{ next = null; }
      instance first: Hook;
      instance second: Hook;
      instance third: Hook;
      instance plain: Hook const;
      instance quiet: Hook const \{ call = null; next = &quiet; }
      """,
    "",
    """
      STORAGE RULES (arithmetic wraps at the field's width, and self is the record's address)

      Hook, 12 bytes: the default state is all zero except for call, level
        field  default  cycles  code  stored as
        call   &ignore                unchanged: it would take a write to a const instance (quiet)
        next   self         20     6  value - self
        level  3                      unchanged: it has no access counts
        A byte-for-byte copy of this record would move its relative pointers, even null ones.

      STARTUP WRITES (after memory is zeroed)

      hooks[6]: 32 bytes of flash, to write in each element
        +0    call = 0x00000000 + &ignore, which loads as &ignore
        +8    level = 0x00000003, which loads as 3
      last: an initial copy is smallest, at 20 bytes of flash
        +0    call = 0x00000000 + &ignore, which loads as &ignore
        +4    next = 0x00000000 - self, which loads as null, after the copy
        +8    level = 0x00000003, which loads as 3
      first: an initial copy is smallest, at 12 bytes of flash
        +0    call = 0x00000000 + &ignore, which loads as &ignore
        +8    level = 0x00000003, which loads as 3
      second: an initial copy is smallest, at 12 bytes of flash
        +0    call = 0x00000000 + &ignore, which loads as &ignore
        +8    level = 0x00000003, which loads as 3
      third: an initial copy is smallest, at 12 bytes of flash
        +0    call = 0x00000000 + &ignore, which loads as &ignore
        +8    level = 0x00000003, which loads as 3
      plain: constant, at 12 bytes of flash
        +0    call = 0x00000000 + &ignore, which loads as &ignore
        +8    level = 0x00000003, which loads as 3
      quiet: constant, at 12 bytes of flash
        +8    level = 0x00000003, which loads as 3

      COST

      bytes of flash      today  planned
        constants            24       24
        initial copies      120       48
        startup writes        0       40
        code at accesses      0        6
        total               144      118
      Saves 26 bytes for 20 extra cycles, out of a budget of 100.
      No other set of changes within the budget saves more.

      CHECK (zeroed memory, then the writes, then each value loaded by its rule)

      hooks[6]: 18 values as declared
      last: 3 values as declared
      first: 3 values as declared
      second: 3 values as declared
      third: 3 values as declared
      plain: 3 values as declared
      quiet: 3 values as declared
      Passed, with 0 visible fields in the original encoding.

      """,
  )
}
