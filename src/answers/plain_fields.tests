// Whole reports on records that hold only plain fields.
import server/scenarios
import ../main { expect_output }

test "a float is listed by its bits" with scenarios {
  expect_output(
    """
      set budget = 0;
      record Cal \{ gain: f64 = 0.002877; }
      instance cal: Cal;
      """,
    "",
    """
      STORAGE RULES (arithmetic wraps at the field's width, and self is the record's address)

      Cal, 8 bytes: the default state is all zero except for gain
        field  default   cycles  code  stored as
        gain   0.002877                unchanged: it has no access counts

      STARTUP WRITES (after memory is zeroed)

      cal: an initial copy is smallest, at 8 bytes of flash
        +0    gain = 0x3f6791819d2391d5, which loads as 0.002877

      COST

      bytes of flash      today  planned
        initial copies        8        8
        startup writes        0        0
        code at accesses      0        0
        total                 8        8
      Saves 0 bytes for 0 extra cycles, out of a budget of 0.
      No other set of changes within the budget saves more.

      CHECK (zeroed memory, then the writes, then each value loaded by its rule)

      cal: 1 value as declared
      Passed, with 0 visible fields in the original encoding.

      """,
  )
}
