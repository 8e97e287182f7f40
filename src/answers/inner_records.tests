// Whole reports on records that hold other records.
import server/scenarios
import ../main { expect_output }

const tasks = """
  set budget = 2000;
  record Task \{
    priority: u8 = 5 reads 100 writes 2 sites 1;
    ready: Link;
    timers: Timer[3];
    stack: u32[16];
  }
  record Timer \{
    link: Link;
    period: u16 = 1000 reads 50 writes 0 sites 1;
  }
  record Link \{
    next: ptr = &self reads 300 writes 100 sites 2;
    prev: ptr = &self reads 100 writes 100 sites 2;
  }
  instance run_queue: Link \{ next = &idle.ready; prev = &idle.ready; }
  instance idle: Task \{ priority = 0; ready.next = &run_queue; ready.prev = &run_queue; }
  instance shell: Task \{ ready.next = &self.ready; ready.prev = &shell.ready; timers[1].period = 20; }
  instance pool[4]: Task;
  """

test "a link is stored one way, whether it's alone, in a task or in a timer" with scenarios {
  expect_output(
    tasks,
    "",
    """
      STORAGE RULES (arithmetic wraps at the field's width, and self is the record's address)

      Task, 112 bytes: the default state is all zero
        field      default  cycles  code  stored as
        priority   5           102     4  value - 5
        ready                             see Link
        timers[3]                         see Timer
        stack[16]  0                      unchanged: its default is already zero
        A byte-for-byte copy of this record would move its relative pointers, even null ones.

      Timer, 12 bytes: the default state is all zero
        field   default  cycles  code  stored as
        link                           see Link
        period  1000         50     4  value - 1000
        A byte-for-byte copy of this record would move its relative pointers, even null ones.

      Link, 8 bytes: the default state is all zero
        field  default  cycles  code  stored as
        next   self        800    12  value - self
        prev   self        400    12  value - self
        A byte-for-byte copy of this record would move its relative pointers, even null ones.

      STARTUP WRITES (after memory is zeroed)

      run_queue: 16 bytes of flash
        +0    next = 0x00000004 + &idle - self, which loads as &idle + 4
        +4    prev = 0x00000004 + &idle - self, which loads as &idle + 4
      idle: 24 bytes of flash
        +0    priority = 0xfb, which loads as 0
        +4    ready.next = 0x00000000 + &run_queue - self, which loads as &run_queue
        +8    ready.prev = 0x00000000 + &run_queue - self, which loads as &run_queue
      shell: 8 bytes of flash
        +32   timers[1].period = 0xfc2c, which loads as 20
      pool[4]: nothing to write

      COST

      bytes of flash      today  planned
        initial copies      680        0
        startup writes        0       48
        code at accesses      0       32
        total               680       80
      Saves 600 bytes for 1,352 extra cycles, out of a budget of 2,000.
      No other set of changes within the budget saves more.

      CHECK (zeroed memory, then the writes, then each value loaded by its rule)

      run_queue: 2 values as declared
      idle: 28 values as declared
      shell: 28 values as declared
      pool[4]: 112 values as declared
      Passed, with 0 visible fields in the original encoding.

      """,
  )
}

test "a small budget leaves the links inside tasks and timers alone" with scenarios {
  expect_output(
    tasks,
    "--budget 400",
    """
      STORAGE RULES (arithmetic wraps at the field's width, and self is the record's address)

      Task, 112 bytes: the default state is all zero except for ready, timers
        field      default  cycles  code  stored as
        priority   5           102     4  value - 5
        ready                             see Link
        timers[3]                         see Timer
        stack[16]  0                      unchanged: its default is already zero

      Timer, 12 bytes: the default state is all zero except for link
        field   default  cycles  code  stored as
        link                           see Link
        period  1000         50     4  value - 1000

      Link, 8 bytes: the default state is all zero except for next, prev
        field  default  cycles  code  stored as
        next   self                   unchanged: saving 60 bytes would take 800 more cycles
        prev   self                   unchanged: saving 60 bytes would take 400 more cycles

      STARTUP WRITES (after memory is zeroed)

      run_queue: an initial copy is smallest, at 8 bytes of flash
        +0    next = 0x00000004 + &idle, which loads as &idle + 4
        +4    prev = 0x00000004 + &idle, which loads as &idle + 4
      idle: 56 bytes of flash
        +0    priority = 0xfb, which loads as 0
        +4    ready.next = 0x00000000 + &run_queue, which loads as &run_queue
        +8    ready.prev = 0x00000000 + &run_queue, which loads as &run_queue
        +12   timers[0 to 2].link.next = 0x00000000 + self, which loads as self
        +16   timers[0 to 2].link.prev = 0x00000000 + self, which loads as self
      shell: 56 bytes of flash
        +4    ready.next = 0x00000000 + self, which loads as self
        +8    ready.prev = 0x00000000 + self, which loads as self
        +12   timers[0 to 2].link.next = 0x00000000 + self, which loads as self
        +16   timers[0 to 2].link.prev = 0x00000000 + self, which loads as self
        +32   timers[1].period = 0xfc2c, which loads as 20
      pool[4]: 80 bytes of flash, to write in each element
        +4    ready.next = 0x00000000 + self, which loads as self
        +8    ready.prev = 0x00000000 + self, which loads as self
        +12   timers[0 to 2].link.next = 0x00000000 + self, which loads as self
        +16   timers[0 to 2].link.prev = 0x00000000 + self, which loads as self

      COST

      bytes of flash      today  planned
        initial copies      680        8
        startup writes        0      192
        code at accesses      0        8
        total               680      208
      Saves 472 bytes for 152 extra cycles, out of a budget of 400.
      No other set of changes within the budget saves more.

      CHECK (zeroed memory, then the writes, then each value loaded by its rule)

      run_queue: 2 values as declared
      idle: 28 values as declared
      shell: 28 values as declared
      pool[4]: 112 values as declared
      Passed, with 0 visible fields in the original encoding.

      """,
  )
}

test "arrays of records inside arrays of records" with scenarios {
  declarations = """
    set budget = 0;
    record Filter \{
      shift: u8;
      total: u64;
      owner: ptr;
    }
    record Axis \{
      on: bool;
      filters: Filter[3];
    }
    record Imu \{
      id: u8;
      axes: Axis[2];
      last: ptr;
    }
    instance imu: Imu \{ axes.filters.shift = 4; axes[1].filters[2].owner = &self; last = &spare[1].axes[1].filters[2]; }
    instance spare[2]: Imu \{ axes[0].filters.shift = 1; axes[1].filters[0].shift = 2; axes.on = true; }
    """

  expect_output(
    declarations,
    "",
    """
      STORAGE RULES (arithmetic wraps at the field's width, and self is the record's address)

      Filter, 24 bytes: the default state is all zero
        field  default  cycles  code  stored as
        shift  0                      unchanged: its default is already zero
        total  0                      unchanged: its default is already zero
        owner  null                   unchanged: its default is already zero

      Axis, 80 bytes: the default state is all zero
        field       default  cycles  code  stored as
        on          false                  unchanged: its default is already zero
        filters[3]                         see Filter

      Imu, 176 bytes: the default state is all zero
        field    default  cycles  code  stored as
        id       0                      unchanged: its default is already zero
        axes[2]                         see Axis
        last     null                   unchanged: its default is already zero

      STARTUP WRITES (after memory is zeroed)

      imu: 40 bytes of flash
        +16   axes[0 to 1].filters[0 to 2].shift = 0x04, which loads as 4
        +160  axes[1].filters[2].owner = 0xffffff70 + self, which loads as self - 144
        +168  last = 0x00000140 + &spare, which loads as &spare + 320
      spare[2]: 64 bytes of flash, to write in each element
        +8    axes[0 to 1].on = 0x01, which loads as true
        +16   axes[0].filters[0 to 2].shift = 0x01, which loads as 1
        +96   axes[1].filters[0].shift = 0x02, which loads as 2

      COST

      bytes of flash      today  planned
        initial copies      528        0
        startup writes        0      104
        code at accesses      0        0
        total               528      104
      Saves 424 bytes for 0 extra cycles, out of a budget of 0.
      No other set of changes within the budget saves more.

      CHECK (zeroed memory, then the writes, then each value loaded by its rule)

      imu: 22 values as declared
      spare[2]: 44 values as declared
      Passed, with 0 visible fields in the original encoding.

      """,
  )
}

test "a visible field reaches every place where its records are used" with scenarios {
  declarations = """
    set budget = 100000;
    record Link \{
      next: ptr = &self reads 300 writes 100 sites 2;
      prev: ptr = &self reads 100 writes 100 sites 2;
    }
    record Timer \{
      link: Link;
      period: u32 = 1000 reads 50 writes 0 sites 1;
    }
    record Dma \{
      timer: Timer visible;
      burst: u8 = 4 reads 10 writes 0 sites 1;
      buffer: u8[32];
    }
    record Waiter \{
      link: Link;
      tries: u8 = 3 reads 10 writes 1 sites 1;
    }
    instance dma: Dma;
    instance waiters[20]: Waiter;
    """

  expect_output(
    declarations,
    "",
    """
      STORAGE RULES (arithmetic wraps at the field's width, and self is the record's address)

      Link, 8 bytes: the default state is all zero except for next, prev
        field  default  cycles  code  stored as
        next   self                   unchanged: visible in Dma.timer
        prev   self                   unchanged: visible in Dma.timer

      Timer, 12 bytes: the default state is all zero except for link, period
        field   default  cycles  code  stored as
        link                           see Link
        period  1000                   unchanged: visible in Dma.timer

      Dma, 48 bytes: the default state is all zero except for timer
        field       default  cycles  code  stored as
        timer                              see Timer
        burst       4            10     4  value - 4
        buffer[32]  0                      unchanged: its default is already zero

      Waiter, 12 bytes: the default state is all zero except for link
        field  default  cycles  code  stored as
        link                          see Link
        tries  3            11     4  value - 3

      STARTUP WRITES (after memory is zeroed)

      dma: 24 bytes of flash
        +0    timer.link.next = 0x00000000 + self, which loads as self
        +4    timer.link.prev = 0x00000000 + self, which loads as self
        +8    timer.period = 0x000003e8, which loads as 1000
      waiters[20]: 32 bytes of flash, to write in each element
        +0    link.next = 0x00000000 + self, which loads as self
        +4    link.prev = 0x00000000 + self, which loads as self

      COST

      bytes of flash      today  planned
        initial copies      288        0
        startup writes        0       56
        code at accesses      0        8
        total               288       64
      Saves 224 bytes for 21 extra cycles, out of a budget of 100,000.
      No other set of changes within the budget saves more.

      CHECK (zeroed memory, then the writes, then each value loaded by its rule)

      dma: 36 values as declared
      waiters[20]: 60 values as declared
      Passed, with 3 visible fields in the original encoding.

      """,
  )
}

test "a pointer to an inner field holds it back everywhere" with scenarios {
  declarations = """
    set budget = 100;
    record Limits \{
      low: i16 = -40 reads 30 writes 0 sites 3;
      high: i16 = 125 reads 30 writes 0 sites 1;
    }
    record Heater \{
      limits: Limits;
      history: u8[20];
    }
    record Fan \{
      history: u8[20];
      limits: Limits;
      watched: ptr;
    }
    instance heater: Heater;
    instance fan: Fan \{ watched = &heater.limits.high; }
    """

  expect_output(
    declarations,
    "",
    """
      STORAGE RULES (arithmetic wraps at the field's width, and self is the record's address)

      Limits, 4 bytes: the default state is all zero except for high
        field  default  cycles  code  stored as
        low    -40          30    12  value + 40
        high   125                    unchanged: a declared pointer points at it

      Heater, 24 bytes: the default state is all zero except for limits
        field        default  cycles  code  stored as
        limits                              see Limits
        history[20]  0                      unchanged: its default is already zero

      Fan, 28 bytes: the default state is all zero except for limits
        field        default  cycles  code  stored as
        history[20]  0                      unchanged: its default is already zero
        limits                              see Limits
        watched      null                   unchanged: its default is already zero

      STARTUP WRITES (after memory is zeroed)

      heater: 8 bytes of flash
        +2    limits.high = 0x007d, which loads as 125
      fan: 16 bytes of flash
        +22   limits.high = 0x007d, which loads as 125
        +24   watched = 0x00000002 + &heater, which loads as &heater + 2

      COST

      bytes of flash      today  planned
        initial copies       52        0
        startup writes        0       24
        code at accesses      0       12
        total                52       36
      Saves 16 bytes for 30 extra cycles, out of a budget of 100.
      No other set of changes within the budget saves more.

      CHECK (zeroed memory, then the writes, then each value loaded by its rule)

      heater: 22 values as declared
      fan: 23 values as declared
      Passed, with 0 visible fields in the original encoding.

      """,
  )
}
