import ./check
import ./reader
import ./samples

fn changed_fields(declarations: Str, budget: Size) -> List<Text> {
  firmware = reader.read(declarations)
  rules = best_plan(firmware, budget).plan.rules
  var names = List<Text>()
  for r, record in firmware.records {
    for f, field in record.fields {
      if rules[r][f] is not :original { names.push(field.name) }
    }
  }

  names
}

test "records share the budget, down to its last cycle" {
  declarations = """
    record A \{ hot: u32 = 1 reads 90 writes 10 sites 1; buffer: u8[64]; }
    record B \{ cold: u32 = 1 reads 9 writes 1 sites 1; buffer: u8[64]; }
    instance a1: A; instance a2: A; instance b: B;
    """

  expect [9, 10, 99, 100, 109, 110].map(budget => changed_fields(declarations, budget).join(" "))
    == ["", "cold", "cold", "hot", "hot", "hot cold"]
}

test "changes that pay only together are made together, or not at all" {
  declarations = """
    record R \{ a: u32 = 1 reads 1 writes 0 sites 1; b: u32 = 2 reads 1 writes 0 sites 1; }
    instance x: R; instance y: R;
    """

  expect changed_fields(declarations, 1) == []
  expect changed_fields(declarations, 2) == ["a", "b"]
}

test "a field isn't changed if its code would outweigh its data, or nothing starts at its default" {
  expect changed_fields("record R \{ a: u32 = 1 reads 1 writes 0 sites 9; } instance x: R;", 99)
    == []
  expect changed_fields("record R \{ a: u32 = 1 reads 0 writes 0 sites 0; }", 99) == []
  expect changed_fields(
    "record R \{ a: u32 = 1 reads 0 writes 0 sites 0; } instance x: R \{ a = 2; }",
    99,
  ) == []
}

test "a field that a declared pointer points at isn't changed" {
  expect changed_fields(
    """
      record R \{
        cursor: ptr = &self.buffer reads 1 writes 1 sites 1;
        buffer: u8[64] = 0xff reads 1 writes 1 sites 1;
      }
      instance x: R; instance y: R;
      """,
    99,
  ) == ["cursor"]
}

test "the largest counts and costs don't overflow" {
  most = 1 << 56
  expect changed_fields(
    """
      set number_cycles = 65535; set number_bytes = 65535; set pointer_size = 2;
      record R \{ a: u64[99] = 1 reads {most} writes {most} sites 0xffffffff; } instance x: R;
      """,
    most,
  ) == []
}

// The plain version: builds the plan for every set of fields, and returns the least flash within
// the budget, with the fewest cycles that give it. It ignores which fields the reader pinned, and
// throws out each plan that writes to a const instance.
fn plain_best(take firmware: Firmware, budget: Size) -> (Int, i128) {
  for edit record in firmware.records {
    for edit field in record.fields { field.pinned_by = none }
  }

  var results = List<(Int, i128)>()
  for set in 0
      ..1 << firmware.records.sum(record => record.fields.count(field => field.is_plain())) {
    var bits = set, changes = firmware.records.map(record => record.fields.map(_ => false))
    for r, record in firmware.records {
      for f, field in record.fields {
        if not field.is_plain() { continue }
        changes[r][f] = bits & 1 == 1
        bits >>= 1
      }
    }

    tried = Plan(firmware, changes)
    if writes_to_a_constant(firmware, tried) { continue }
    totals = tried.totals(firmware)
    if totals.cycles <= budget { results.push((totals.planned.total(), totals.cycles)) }
  }

  results.min() else panic("changing nothing fits")
}

fn writes_to_a_constant(firmware: Firmware, tried: Plan) -> Bool {
  for at, instance in firmware.instances {
    if instance.is_const and not tried.startups[at].writes_in_code().is_empty() { return true }
  }

  false
}

fn expect_best_plan(declarations: Str, budget: Size) {
  firmware = reader.read(declarations)
  outcome = best_plan(firmware, budget)
  totals = outcome.plan.totals(firmware)
  _ = check.verify(firmware, outcome.plan, budget)
  expect outcome.is_best
  expect (totals.planned.total(), totals.cycles) == plain_best(firmware, budget)
}

test "no other set of changes does better" (seed: u32, budget: u8, is_one_record: Bool) {
  declarations = if is_one_record {
    samples.declarations(seed, 1, max_fields: 7, max_instances: 12)
  } else {
    samples.declarations(seed, 2, max_fields: 4, max_instances: 4)
  }

  expect_best_plan(declarations, budget)
}

test "no other set of changes does better where records hold records" (seed: u32, budget: u8) {
  set_time_limit(120s)
  expect_best_plan(samples.nested(seed, 3, max_instances: 5), budget)
}

test "no other set of changes does better where some instances are const" (
  seed: u32,
  budget: u8,
  is_nested: Bool,
) {
  set_time_limit(120s)
  declarations = if is_nested {
    samples.nested(seed, 3, max_instances: 5)
  } else {
    samples.declarations(seed, 2, max_fields: 4, max_instances: 6)
  }

  expect_best_plan(samples.with_constants(declarations, seed), budget)
}

test "no other set of changes does better where many instances share inner records" (
  seed: u32,
  budget: u8,
) {
  set_time_limit(120s)
  shapes: List<(Size, List<Size>)> = [
    (1, [4, 4]),
    (2, [3, 2, 2]),
    (3, [0, 3, 3]),
    (6, [2, 1]),
    (1, [8]),
    (1, [9, 0]),
  ]
  (inner_fields, own_fields) = shapes[Int(seed) % shapes.size]
  expect_best_plan(samples.linked(seed, inner_fields, own_fields), budget)
}

test "every plan passes the check, even where the search can't try everything" (
  seed: u32,
  budget: u16,
) {
  firmware = reader.read(samples.declarations(seed, 3, max_fields: 24, max_instances: 20))
  _ = check.verify(firmware, best_plan(firmware, budget).plan, budget)
}

test "a search that only samples still makes a change that fits the budget and saves flash" {
  declarations = """
    record R \{
      f0: u32 = 1 reads 1 writes 0 sites 7; f1: u32 = 1 reads 2 writes 0 sites 2;
      f2: u32 = 1 reads 2 writes 0 sites 3; f3: u32 = 1 reads 10 writes 0 sites 4;
      f4: u32 = 1 reads 10 writes 0 sites 5; f5: u32 = 1 reads 10 writes 0 sites 5;
      f6: u32 = 1 reads 5 writes 0 sites 8; f7: u32 = 1 reads 5 writes 0 sites 8;
      f8: u32 = 1 reads 2 writes 0 sites 8; buffer: u8[28];
    }
    instance x0: R \{ f0 = 0; } instance x1: R \{ f1 = 2; } instance x2: R \{ f2 = 2; }
    instance x3: R \{ f3 = 2; } instance x4: R \{ f4 = 2; } instance x5: R \{ f5 = 2; }
    instance x6: R \{ f6 = 2; } instance x7: R \{ f7 = 2; } instance x8: R \{ f8 = 0; }
    """

  expect not best_plan(reader.read(declarations), 2).is_best
  expect changed_fields(declarations, 2) == ["f1"]
}

fn expect_no_single_change_is_better(firmware: Firmware) {
  for budget in [10, 100, 1000] {
    chosen = best_plan(firmware, budget).plan
    _ = check.verify(firmware, chosen, budget)
    flash = chosen.totals(firmware).planned.total()
    for r, record in firmware.records {
      for f in 0..record.fields.size {
        var changes = chosen.rules.map(rules => rules.map(rule => rule is not :original))
        changes[r][f] = true
        other = Plan(firmware, changes).totals(firmware)
        expect other.cycles > budget or other.planned.total() >= flash
      }
    }
  }
}

test "no plan could save more by changing one more field within the budget" (
  seed: u32,
  is_one_record: Bool,
) {
  expect_no_single_change_is_better(
    reader.read(samples.crowded(seed, if is_one_record { 1 } else { 2 }))
  )
}

test "no plan for records that hold records could save more by changing one more field" (
  seed: u32,
) {
  set_time_limit(120s)
  expect_no_single_change_is_better(reader.read(samples.nested(seed, 5, max_instances: 5)))
}

// Ten records that each hold a Link with so many fields, with one instance apiece.
fn linked_records(link_fields: Size, spare_bytes: Size) -> Firmware {
  fields = List.filled_by(link_fields, at => "p{at}: ptr = &self reads 1 writes 0 sites 1;")
  var text = "record Link \{ {fields.join(" ")} }"
  for at in 0..10 {
    text.add(
      " record R{at} \{ link: Link; n: u32 = 1 reads 1 writes 0 sites 1; b: u8[{spare_bytes}]; }"
    )
    text.add(" instance x{at}: R{at};")
  }

  reader.read(text)
}

test "a shared inner record only makes the search sample if the copies depend on seven fields" {
  expect best_plan(linked_records(link_fields: each(1, 7), spare_bytes: 64), 5).is_best
  expect best_plan(linked_records(link_fields: each(1, 6), spare_bytes: 4), 5).is_best
  expect not best_plan(linked_records(link_fields: 7, spare_bytes: 4), 5).is_best
}

test "a record that shares an inner one and is too large to search is sampled" (seed: u32) {
  set_time_limit(120s)
  counts = "reads 9 writes 0 sites 1"
  fields = List.filled_by(9, at => "f{at}: u32 = 1 {counts};").join(" ")
  var text = "record Link \{ n: u32 = 1 {counts}; } record Wide \{ link: Link; {fields} }"
  for at in 0..9 { text.add(" instance wide{at}: Wide \{ f{at} = 2; }") }
  firmware = reader.read(text + samples.crowded(seed, 1).replace("buffer:", "link: Link; buffer:"))
  expect not best_plan(firmware, 1000).is_best
  expect_no_single_change_is_better(firmware)
}

test "a shared field isn't changed if that saves nothing, even for free" {
  var text = """
    record Link \{
      used: u32 = 1 reads 0 writes 0 sites 0; unused: u32 = 1 reads 0 writes 0 sites 0;
    }
    """

  for at in 0..10 {
    text.add(" record R{at} \{ link: Link; n: u32 = 1 reads 1 writes 0 sites 1; b: u8[8]; }")
    text.add(" instance x{at}: R{at} \{ link.unused = 2; }")
  }

  expect changed_fields(text, 0) == ["used"]
}

test "a const instance gives no reason to change a field, and a changed number none to leave it" {
  record = "record R \{ a: u32 = 1 reads 1 writes 0 sites 1; buffer: u8[64]; }"
  expect changed_fields("{record} instance x: R const; instance y[9]: R const;", 9) == []
  expect changed_fields("{record} instance x: R; instance y[9]: R const \{ a = 0; }", 9) == ["a"]
}

// Whether a pointer is changed, where that would pay and a const instance gives it a value.
fn is_changed_beside(default: Str, instance: Str, given: Str) -> Bool {
  changed_fields(
    """
      record R \{ p: ptr[2] = {default} reads 1 writes 0 sites 1; buffer: u8[64]; } extern handler;
      instance x: R; instance y: R; instance {instance}: R const \{ p = {given}; }
      """,
    9,
  ) == ["p"]
}

test "a pointer isn't changed if a const instance would need its distance from an address" {
  (default, given) = each(
    ("&self", "null"),
    ("&self", "&x"),
    ("&self", "[&self, null]"),
    ("&handler", "null"),
    ("&handler", "&self"),
    ("&x", "&y"),
    ("0x4000", "&handler"),
  )

  expect not is_changed_beside(default, each("c", "c[2]"), given)
}

test "a pointer is still changed if a const instance would hold a number" {
  (default, given) = each(
    ("&self", "&self.buffer[3]"),
    ("&self", "[&self.buffer]"),
    ("&handler", "&handler"),
    ("&x", "&x.buffer"),
    ("0x4000", "null"),
  )

  expect is_changed_beside(default, each("c", "c[2]"), given)
}

test "a const instance's name and self are one address, unless it has several elements" {
  (default, given) = each(("&self", "&c.buffer"), ("&c", "&self"), ("&c", "&self.buffer"))
  expect is_changed_beside(default, each("c", "c[1]"), given)
  expect not is_changed_beside(default, "c[2]", given)
}
