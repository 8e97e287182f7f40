import ./check
import ./reader
import ./samples

fn changed_fields(declarations: Str, budget: Size) -> List<Text> {
  firmware = reader.read(declarations)
  rules = best_plan(firmware, budget).plan.rules
  var names = List<Text>()
  for r, record in firmware.records {
    for f, field in record.fields {
      if rules[r][f] is not :original { names.push(field.name) }
    }
  }

  names
}

test "records share the budget, down to its last cycle" {
  declarations = """
    record A \{ hot: u32 = 1 reads 90 writes 10 sites 1; buffer: u8[64]; }
    record B \{ cold: u32 = 1 reads 9 writes 1 sites 1; buffer: u8[64]; }
    instance a1: A; instance a2: A; instance b: B;
    """

  expect [9, 10, 99, 100, 109, 110].map(budget => changed_fields(declarations, budget).join(" "))
    == ["", "cold", "cold", "hot", "hot", "hot cold"]
}

test "changes that pay only together are made together, or not at all" {
  declarations = """
    record R \{ a: u32 = 1 reads 1 writes 0 sites 1; b: u32 = 2 reads 1 writes 0 sites 1; }
    instance x: R; instance y: R;
    """

  expect changed_fields(declarations, 1) == []
  expect changed_fields(declarations, 2) == ["a", "b"]
}

test "a field isn't changed if its code would outweigh its data, or nothing starts at its default" {
  expect changed_fields("record R \{ a: u32 = 1 reads 1 writes 0 sites 9; } instance x: R;", 99)
    == []
  expect changed_fields("record R \{ a: u32 = 1 reads 0 writes 0 sites 0; }", 99) == []
  expect changed_fields(
    "record R \{ a: u32 = 1 reads 0 writes 0 sites 0; } instance x: R \{ a = 2; }",
    99,
  ) == []
}

test "a field that a declared pointer points at isn't changed" {
  expect changed_fields(
    """
      record R \{
        cursor: ptr = &self.buffer reads 1 writes 1 sites 1;
        buffer: u8[64] = 0xff reads 1 writes 1 sites 1;
      }
      instance x: R; instance y: R;
      """,
    99,
  ) == ["cursor"]
}

test "the largest counts and costs don't overflow" {
  most = 1 << 56
  expect changed_fields(
    """
      set number_cycles = 65535; set number_bytes = 65535; set pointer_size = 2;
      record R \{ a: u64[99] = 1 reads {most} writes {most} sites 0xffffffff; } instance x: R;
      """,
    most,
  ) == []
}

// The plain version: builds the plan for every set of fields, and returns the least flash within
// the budget, with the fewest cycles that give it.
fn plain_best(firmware: Firmware, budget: Size) -> (Int, i128) {
  var results = List<(Int, i128)>()
  for set in 0..1 << firmware.records.sum(record => record.fields.size) {
    var bits = set, changes = List<List<Bool>>()
    for record in firmware.records {
      changes.push(List.filled_by(record.fields.size, at => (bits >> at) & 1 == 1))
      bits >>= record.fields.size
    }

    totals = Plan(firmware, changes).totals(firmware)
    if totals.cycles <= budget { results.push((totals.flash_planned(), totals.cycles)) }
  }

  results.min() else panic("changing nothing fits")
}

test "no other set of changes does better" (seed: u32, budget: u8, is_one_record: Bool) {
  firmware = reader.read(
    if is_one_record {
      samples.declarations(seed, 1, max_fields: 7, max_instances: 12)
    } else {
      samples.declarations(seed, 2, max_fields: 4, max_instances: 4)
    }
  )

  outcome = best_plan(firmware, budget)
  totals = outcome.plan.totals(firmware)
  expect outcome.is_best
  expect (totals.flash_planned(), totals.cycles) == plain_best(firmware, budget)
}

test "every plan passes the check, even where the search can't try everything" (
  seed: u32,
  budget: u16,
) {
  firmware = reader.read(samples.declarations(seed, 3, max_fields: 24, max_instances: 20))
  _ = check.verify(firmware, best_plan(firmware, budget).plan, budget)
}

test "a search that only samples still makes a change that fits the budget and saves flash" {
  declarations = """
    record R \{
      f0: u32 = 1 reads 1 writes 0 sites 7; f1: u32 = 1 reads 2 writes 0 sites 2;
      f2: u32 = 1 reads 2 writes 0 sites 3; f3: u32 = 1 reads 10 writes 0 sites 4;
      f4: u32 = 1 reads 10 writes 0 sites 5; f5: u32 = 1 reads 10 writes 0 sites 5;
      f6: u32 = 1 reads 5 writes 0 sites 8; f7: u32 = 1 reads 5 writes 0 sites 8;
      f8: u32 = 1 reads 2 writes 0 sites 8; buffer: u8[28];
    }
    instance x0: R \{ f0 = 0; } instance x1: R \{ f1 = 2; } instance x2: R \{ f2 = 2; }
    instance x3: R \{ f3 = 2; } instance x4: R \{ f4 = 2; } instance x5: R \{ f5 = 2; }
    instance x6: R \{ f6 = 2; } instance x7: R \{ f7 = 2; } instance x8: R \{ f8 = 0; }
    """

  expect not best_plan(reader.read(declarations), 2).is_best
  expect changed_fields(declarations, 2) == ["f1"]
}

test "no plan could save more by changing one more field within the budget" (
  seed: u32,
  is_one_record: Bool,
) {
  firmware = reader.read(samples.crowded(seed, if is_one_record { 1 } else { 2 }))
  for budget in [10, 100, 1000] {
    chosen = best_plan(firmware, budget).plan
    _ = check.verify(firmware, chosen, budget)
    flash = chosen.totals(firmware).flash_planned()
    for r, record in firmware.records {
      for f in 0..record.fields.size {
        var changes = chosen.rules.map(rules => rules.map(rule => rule is not :original))
        changes[r][f] = true
        other = Plan(firmware, changes).totals(firmware)
        expect other.cycles > budget or other.flash_planned() >= flash
      }
    }
  }
}

test "an inner field is charged once, and its savings add up wherever its record is" {
  declarations = """
    record Limit \{ low: u32 = 1 reads 5 writes 0 sites 3; }
    record A \{ limit: Limit; buffer: u8[64]; } record B \{ limit: Limit; buffer: u8[64]; }
    instance a: A;
    """

  expect changed_fields(declarations, 5) == []
  expect changed_fields("{declarations} instance b: B;", 5) == ["low"]
}

test "changes to different records that pay only together are made together, or not at all" {
  declarations = """
    record A \{ a: u32 = 1 reads 1 writes 0 sites 1; } record B \{ b: u32 = 2 reads 1 writes 0 sites 1; }
    record Pair \{ first: A; second: B; }
    instance x: Pair; instance y: Pair;
    """

  expect changed_fields(declarations, 1) == []
  expect changed_fields(declarations, 2) == ["a", "b"]
}
