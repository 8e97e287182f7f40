import ./encoding { Value }
import ./reader

// Plans an instance whose first field has the rule. The record's buffer makes a copy costly.
fn start(field: Str, instance: Str, rule: Rule = :original, buffer: Size = 200) -> Startup {
  firmware = reader.read("record R \{ f: {field}; buffer: u8[{buffer}]; } instance {instance}")
  plan(firmware, firmware.instances[0], [[rule, :original]])
}

fn repeat(first: Size, count: Size, bits: u64) -> Write {
  Write { field: FieldId { record: 0, index: 0 }, first, contents: :repeat(count, Stored { bits }) }
}

test "a default needs a write only in its original encoding" {
  expect start("u32 = 9", "x: R;")
    == Startup { is_copied: false, writes: [repeat(0, 1, 9)], copy_flash: 0, code_flash: 8 }
  expect start("u32 = 9", "x: R;", :relative(Value { bits: 9 }))
    == Startup { is_copied: false, writes: [], copy_flash: 0, code_flash: 0 }
}

test "a declared zero needs a write once zero stands for the default" {
  expect start("u8 = 9", "x: R \{ f = 0; }", :relative(Value { bits: 9 })).writes
    == [repeat(0, 1, 247)]
}

test "an array is written by runs or by a table, whichever is smaller" {
  sparse = start("u32[50] = 7", "x: R \{ f = [1, 0, 0, 0, 0, 0, 2, 2, 2]; }")
  expect sparse.writes == [repeat(0, 1, 1), repeat(6, 3, 2), repeat(9, 41, 7)]
  expect sparse.flash() == 8 + 16 + 16

  dense = start("u8[50]", "x: R \{ f = [0, 1, 2, 0, 3, 0]; }")
  expect dense.writes
    == [Write { field: FieldId { record: 0, index: 0 }, first: 1, contents: :table([1, 2, 0, 3]) }]
  expect dense.flash() == 16 + 4
}

test "a wide value takes two stores, and an array of records takes a loop" {
  expect start("u64 = 1", "x: R;").flash() == 16
  expect start("u8 = 1", "x[100]: R;").flash() == 16
}

test "a small instance keeps its initial copy" {
  small = start("u8 = 1", "x: R;", buffer: 2)
  expect small.is_copied and small.flash() == 3 and small.writes_in_code().is_empty()
}

test "a copy can't hold the distance between two addresses" {
  firmware = reader.read("""
    record R \{ next: ptr = &self; a: u8 = 1; b: u8 = 2; }
    instance x: R \{ next = null; }
    """)

  rules = [Rule.relative(Value { base: :own, bits: 0 }), :original, :original]
  startup = plan(firmware, firmware.instances[0], [rules])
  expect startup.is_copied and startup.flash() == 8 + 8
  expect startup.writes_in_code().map(write => write.field.index) == [0]
}

test "today an instance takes flash unless it's all zero" {
  firmware = reader.read("""
    record R \{ a: u16[2] = 1; b: ptr; }
    instance default[3]: R;
    instance zero: R \{ a = [0, 0]; }
    instance half: R \{ a = [0]; }
    instance linked: R \{ a = 0; b = &self; }
    """)

  expect firmware.instances.map(instance => flash_today(firmware, instance)) == [24, 0, 8, 8]
}

test "a write takes one more loop for each inner array that it runs over" {
  firmware = reader.read("""
    record Cell \{ n: u8 = 1; buffer: u8[99]; }
    record Row \{ one: Cell[1]; cells: Cell[3]; }
    record Grid \{ rows: Row[2]; }
    instance row: Row; instance grids[2]: Grid;
    """)

  rules = firmware.records.map(record => record.fields.map(_ => Rule.original))
  expect firmware.instances.map(instance => plan(firmware, instance, rules).flash())
    == [8 + 16, 24 + 32]
  expect firmware.instances.map(instance => flash_today(firmware, instance)) == [400, 1600]
}

test "a const instance takes its whole size, today and planned, even if it's all zero" {
  firmware =
    reader.read("record R \{ a: u8 = {each(0, 1)}; buffer: u8[99]; } instance x[3]: R const;")
  startup = plan(firmware, firmware.instances[0], [[:original, :original]])
  expect flash_today(firmware, firmware.instances[0]) == 300
  expect startup.flash() == 300 and startup.writes_in_code().is_empty()
}
