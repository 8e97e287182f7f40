import ./encoding { Stored }
import ./model { FieldId }
import ./reader
import ./startup { Write }

// Returns firmware with a plan that changes all that it can, at a cost of 30 cycles.
fn sample() -> (Firmware, Plan) {
  firmware = reader.read("""
    record R \{
      control: u8 visible;
      levels: i16[8] = -1 reads 10 writes 0 sites 1;
      next: ptr = &self.control reads 10 writes 0 sites 1;
    }
    instance x: R \{ control = 3; levels = [4, 5, 6]; }
    instance pool[3]: R \{ next = &pool; }
    """)

  (firmware, Plan(firmware, [[true, true, true]]))
}

test "a sound plan passes, and every item of every element is compared" {
  (firmware, plan) = sample()
  expect verify(firmware, plan, 30) == [10, 30]
}

test "a missing write is found" {
  var (firmware, plan) = sample()
  _ = plan.startups[0].writes.remove(each(0, 1))
  expect verify(firmware, plan, 30) fails :wrong_value("x", _)
}

test "a write that's right only for an array's first element is found" {
  var (firmware, plan) = sample()
  plan.startups[1].writes[0].contents = :repeat(1, Stored { bits: 0 })
  expect verify(firmware, plan, 30) fails :wrong_value("pool", "next")
}

test "a write into padding is found" {
  var (firmware, plan) = sample()
  plan.startups[0].writes.push(Write {
    field: FieldId { record: 0, index: 0 },
    first: 1,
    contents: :table([1]),
  })

  expect verify(firmware, plan, 30) fails :stray_write("x", "control")
}

test "fields that overlap are found, even if their bytes are equal" {
  var firmware = reader.read("record R \{ a: u16 = 0x0101; b: u16 = 0x0101; } instance x: R;")
  plan = Plan(firmware, [[false, false]])
  expect verify(firmware, plan, 0) == [2]

  // At 3 it overlaps whatever follows the record.
  firmware.records[0].fields[1].offset = each(0, 1, 3)
  expect verify(firmware, plan, 0) fails :misplaced_field("R", "b")
}

test "the code's writes are made after the copy, wherever they're listed" {
  firmware = reader.read("""
    record R \{ next: ptr = &self reads 0 writes 0 sites 0; a: u8 = 1; b: u8 = 2; }
    instance x: R \{ next = null; } instance y[9]: R;
    """)

  var plan = Plan(firmware, [[true, false, false]])
  expect plan.startups[0].is_copied
  expect verify(firmware, plan, 0) == [3, 27]

  // The right write comes later in the list, but it's in the copy, so this one replaces it.
  plan.startups[0].writes.insert(0, Write {
    field: FieldId { record: 0, index: 1 },
    first: 0,
    contents: :repeat(1, Stored { bits: 1, minus: :own, is_distance: true }),
  })

  expect verify(firmware, plan, 0) fails :wrong_value("x", "a")
}

test "a changed visible field is found" {
  var (firmware, plan) = sample()
  firmware.records[0].fields[1].is_visible = true
  expect verify(firmware, plan, 30) fails :visible_field_changed("R", "levels")
}

test "a plan that costs too much is found" {
  var (firmware, plan) = sample()
  expect verify(firmware, plan, 29) fails :over_budget
  firmware.target.number.bytes = 100
  expect verify(firmware, plan, 30) fails :more_flash
}

test "every inner value is compared, and a write to too few or too many elements is found" {
  firmware = reader.read("""
    record Link \{ next: ptr = &self; marks: u8[2]; } record Task \{ id: u8; links: Link[3]; }
    instance pool[2]: Task;
    """)

  var plan = Plan(firmware, [[false, false], [false, false]])
  expect verify(firmware, plan, 0) == [20]
  plan.startups[0].writes[0].within[0].count = 2
  expect verify(firmware, plan, 0) fails :wrong_value("pool", "next")
  plan.startups[0].writes[0].within[0].count = 4
  expect verify(firmware, plan, 0) fails :stray_write("pool", "links")
}

test "a const instance's values are compared, and a write to it by code is found" {
  firmware = reader.read("record R \{ a: u8 = 1; b: u8[99]; } instance x[2]: R const;")
  var plan = Plan(firmware, [[false, false]])
  expect verify(firmware, plan, 0) == [200]
  plan.startups[0].is_copied = false
  expect verify(firmware, plan, 0) fails :const_written("x")
  plan.startups[0].writes.clear()
  expect verify(firmware, plan, 0) fails :wrong_value("x", "a")
}
