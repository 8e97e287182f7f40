import ./encoding { Value }
import ./reader

const declarations = """
  record R \{
    count: u64 = 5 reads 10 writes 1 sites 3;
    ready: bool = true reads 100 writes 0 sites 1;
    gain: f32 = 2 reads 1000 writes 0 sites 1;
    next: ptr = &self reads 10000 writes 0 sites 1;
    control: u8 = 1 visible reads 1 writes 1 sites 1;
    errors: u8 reads 1 writes 1 sites 1;
    spare: u8 = 1;
  }
  instance x: R;
  """

test "each kind of field has its rule, and one with an obstacle never changes" {
  expect Plan(reader.read(declarations), [List.filled(7, true)]).rules[0] == [
    :relative(Value { bits: 5 }),
    :xor(1),
    :xor(0x4000_0000),
    :relative(Value { base: :own, bits: 0 }),
    :original,
    :original,
    :original,
  ]
}

test "the totals, worked by hand" {
  firmware = reader.read(declarations)
  expect Plan(firmware, [List.filled(7, false)]).totals(firmware)
    == Totals { today: Flash { copies: 24 }, planned: Flash { copies: 24 } }
  expect Plan(firmware, [List.filled(7, true)]).totals(firmware) == Totals {
    today: Flash { copies: 24 },
    planned: Flash { startup_code: 2 * 8, access_code: 3 * 4 * 2 + 4 + 8 + 6 },
    cycles: 11 * 2 + 100 + 3000 + 20000,
  }
}
