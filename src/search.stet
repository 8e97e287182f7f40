// Chooses which fields to change. All of the records share one budget.
import ./knapsack { Offer }
import ./model { Firmware }
import ./plan { Plan }
import ./savings { Saving, Savings }
import ./well_formed { is_well_formed }

pub data Outcome {
  plan: Plan,
  // Whether no other set of changes within the budget saves more.
  is_best: Bool,
  // For each field of each record, how much more flash changing it too would have saved.
  forgone: List<List<Int>>,
}

pub fn best_plan(firmware: Firmware, budget: Size) -> Outcome {
  claim plan.leaves_visible_fields(firmware, result.plan)
  claim if is_well_formed(firmware) { plan.is_sound(firmware, result.plan) }

  var instances = List.filled(firmware.records.size, List<Size>())
  for at, instance in firmware.instances { instances[instance.record].push(at) }
  records = List.filled_by(instances.size, at => Savings(firmware, at, instances[at]))
  chosen = knapsack.choose(records.map(record => offers(record, budget)), budget)

  var changes = List<List<Bool>>(), forgone = List<List<Int>>()
  var spare_cycles = budget - chosen.sum(offer => offer.cycles)
  for r, record in records {
    var picked = changes_for(record, chosen[r])
    add_missed_changes(record, edit picked, edit spare_cycles)
    more = record.one_more(picked)
    changes.push(List.filled(firmware.records[r].fields.size, false))
    forgone.push(List.filled(firmware.records[r].fields.size, 0))
    for at, candidate in record.candidates {
      changes[r][candidate.field] = picked[at]
      if not picked[at] { forgone[r][candidate.field] = more[at] }
    }
  }

  is_best = records.all(record => record.is_exhaustive())
  Outcome { plan: Plan(firmware, changes), is_best, forgone }
}

// Returns the frontier of what a record can save for each number of cycles.
fn offers(record: Savings, budget: Size) -> List<Offer> {
  var frontier = List<Offer>()
  for saving in record.alternatives() {
    subsets = knapsack.subsets(items(record, saving, budget), budget)
    frontier = knapsack.merge(frontier, subsets, Offer { cycles: 0, saved: saving.base }, budget)
  }

  frontier
}

// Returns the changes behind one of a record's offers.
fn changes_for(record: Savings, offer: Offer) -> List<Bool> {
  for saving in record.alternatives() {
    changes = knapsack.best_subset(items(record, saving, offer.cycles), offer.cycles)
    if saving.with_changes(changes) == offer.saved { return changes }
  }

  panic("each offer comes from one of the record's alternatives")
}

// Sampling can miss a change that pays. This makes such changes while they fit, the largest first.
fn add_missed_changes(record: Savings, edit changes: [Bool], edit spare_cycles: Int) {
  loop {
    more = record.one_more(changes)
    missed = List.filled_by(more.size, at => at).filter(at => {
      not changes[at] and more[at] > 0 and record.candidates[at].overhead.cycles <= spare_cycles
    })

    best = missed.max_by(at => more[at]) else return
    changes[best] = true
    spare_cycles -= Int(record.candidates[best].overhead.cycles)
  }
}

// A candidate that's over the whole budget becomes an item that saves nothing, so it's never taken.
fn items(record: Savings, saving: Saving, budget: Size) -> List<Offer> {
  List.filled_by(record.candidates.size, at => {
    cycles = record.candidates[at].overhead.cycles
    if cycles > budget { return Offer { cycles: 0, saved: 0 } }
    Offer { cycles: Size(cycles), saved: saving.by_candidate[at] }
  })
}
