// Whole reports on records that hold only plain fields.
import server/scenarios
import ../main { expect_output }

test "a float is listed by its bits" with scenarios {
  expect_output(
    """
      set budget = 0;
      record Cal \{ gain: f64 = 0.002877; }
      instance cal: Cal;
      """,
    "",
    """
      STORAGE RULES (arithmetic wraps at the field's width, and self is the record's address)

      Cal, 8 bytes: the default state is all zero except for gain
        field  default   cycles  code  stored as
        gain   0.002877                unchanged: it has no access counts

      STARTUP WRITES (after memory is zeroed)

      cal: an initial copy is smallest, at 8 bytes of flash
        +0    gain = 0x3f6791819d2391d5, which loads as 0.002877

      COST

      bytes of flash      today  planned
        initial copies        8        8
        startup writes        0        0
        code at accesses      0        0
        total                 8        8
      Saves 0 bytes for 0 extra cycles, out of a budget of 0.
      No other set of changes within the budget saves more.

      CHECK (zeroed memory, then the writes, then each value loaded by its rule)

      cal: 1 value as declared
      Passed, with 0 visible fields in the original encoding.

      """,
  )
}

test "a float and a choice are changed by an xor, where the budget allows" with scenarios {
  expect_output(
    """
      set budget = 400;
      choice State: i8 \{ idle, failed = -1, armed = 5 }
      record Meter \{
        gain: f32 = 1.5 reads 50 writes 0 sites 1;
        offset: f64 = -0.0 reads 90 writes 0 sites 1;
        state: State = failed reads 20 writes 5 sites 1;
        samples: u16[20];
      }
      instance left: Meter;
      instance middle: Meter;
      instance right: Meter \{ state = armed; }
      instance spare: Meter \{ gain = nan; }
      """,
    "",
    """
      STORAGE RULES (arithmetic wraps at the field's width, and self is the record's address)

      Meter, 64 bytes: the default state is all zero except for offset
        field        default  cycles  code  stored as
        gain         1.5         150     8  bits xor 0x3fc00000
        offset       -0.0                   unchanged: saving 48 bytes would take 540 more cycles
        state        failed       25     4  value xor 255: idle=255 failed=0 armed=250
        samples[20]  0                      unchanged: its default is already zero

      STARTUP WRITES (after memory is zeroed)

      left: 16 bytes of flash
        +8    offset = 0x8000000000000000, which loads as -0.0
      middle: 16 bytes of flash
        +8    offset = 0x8000000000000000, which loads as -0.0
      right: 24 bytes of flash
        +8    offset = 0x8000000000000000, which loads as -0.0
        +16   state = 0xfa, which loads as armed
      spare: 24 bytes of flash
        +0    gain = 0x40000000, which loads as nan
        +8    offset = 0x8000000000000000, which loads as -0.0

      COST

      bytes of flash      today  planned
        initial copies      256        0
        startup writes        0       80
        code at accesses      0       12
        total               256       92
      Saves 164 bytes for 175 extra cycles, out of a budget of 400.
      No other set of changes within the budget saves more.

      CHECK (zeroed memory, then the writes, then each value loaded by its rule)

      left: 23 values as declared
      middle: 23 values as declared
      right: 23 values as declared
      spare: 23 values as declared
      Passed, with 0 visible fields in the original encoding.

      """,
  )
}

test "a list is written as a table or as runs, whichever is smaller" with scenarios {
  expect_output(
    """
      set budget = 0;
      record Curve \{ steps: u8[40]; limits: u32[30] = 7; }
      instance dense: Curve \{ steps = [0, 1, 2, 0, 3, 0]; limits = 0; }
      instance sparse: Curve \{ limits = [1, 0, 0, 0, 0, 0, 2, 2, 2]; }
      """,
    "",
    """
      STORAGE RULES (arithmetic wraps at the field's width, and self is the record's address)

      Curve, 160 bytes: the default state is all zero except for limits
        field       default  cycles  code  stored as
        steps[40]   0                      unchanged: its default is already zero
        limits[30]  7                      unchanged: it has no access counts

      STARTUP WRITES (after memory is zeroed)

      dense: 20 bytes of flash
        +1    steps[1 to 4] = [0x01, 0x02, 0x00, 0x03]
      sparse: 40 bytes of flash
        +40   limits[0] = 0x00000001, which loads as 1
        +64   limits[6 to 8] = 0x00000002, which loads as 2
        +76   limits[9 to 29] = 0x00000007, which loads as 7

      COST

      bytes of flash      today  planned
        initial copies      320        0
        startup writes        0       60
        code at accesses      0        0
        total               320       60
      Saves 260 bytes for 0 extra cycles, out of a budget of 0.
      No other set of changes within the budget saves more.

      CHECK (zeroed memory, then the writes, then each value loaded by its rule)

      dense: 70 values as declared
      sparse: 70 values as declared
      Passed, with 0 visible fields in the original encoding.

      """,
  )
}
