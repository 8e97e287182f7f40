import ./plan { Plan }
import ./reader
import ./samples

// Returns what a whole plan with these changes to its one record really saves.
fn really_saved(firmware: Firmware, group: Group, changes: [Bool]) -> Int {
  var by_field = List.filled(firmware.records[0].fields.size, false)
  for at, candidate in group.candidates { by_field[candidate.field.index] = changes[at] }
  totals = Plan(firmware, [by_field]).totals(firmware)
  totals.today.total() - totals.planned.total()
}

fn estimated(saving: Saving, changes: [Bool]) -> Int {
  var total = saving.base
  for at, amount in saving.by_candidate {
    if changes[at] { total += amount }
  }

  total
}

test "the savings are those of a real plan" (seed: u32, bits: u16) {
  firmware = reader.read(samples.declarations(seed, 1, max_fields: 16, max_instances: 16))
  group = groups(firmware)[0]
  changes = List.filled_by(group.candidates.size, at => (bits >> at) & 1 == 1)
  saved = really_saved(firmware, group, changes)

  estimates = group.alternatives().map(saving => estimated(saving, changes))
  expect estimates.all(estimate => estimate <= saved)
  if group.is_exhaustive() or not changes.has(true) { expect estimates.has(saved) }

  for at, more in group.one_more(changes) {
    var with_it = copy changes
    with_it[at] = true
    expect really_saved(firmware, group, with_it) == saved + more
  }
}

test "instances that are alike are decided together" {
  firmware = reader.read("""
    record R \{ a: u32 = 1 reads 1 writes 1 sites 1; b: u32 = 2 reads 1 writes 1 sites 1; }
    instance x: R; instance y: R; instance z: R;
    """)

  // With copies, each change only adds its code. Without, it also removes three stores of 8 bytes.
  expect groups(firmware)[0].alternatives()
    == [Saving { base: 0, by_candidate: [-4, -4] }, Saving { base: -24, by_candidate: [20, 20] }]
}
