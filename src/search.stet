// Chooses which fields to change. All of the records share one budget.
import ./knapsack { Knapsack, Offer, Outline }
import ./model { Firmware }
import ./plan { Plan }
import ./savings { Saving, Savings }
import ./well_formed { is_well_formed }

pub data Outcome {
  plan: Plan,
  // Whether no other set of changes within the budget saves more.
  is_best: Bool,
  // For each field of each record, how much more flash changing it too would have saved.
  forgone: List<List<Int>>,
}

pub fn best_plan(firmware: Firmware, budget: Size) -> Outcome {
  claim plan.leaves_visible_fields(firmware, result.plan)
  claim if is_well_formed(firmware) { plan.is_sound(firmware, result.plan) }

  groups = savings.by_group(firmware)
  outlines = groups.map(group => Outline(knapsacks(group, budget), budget))
  chosen = knapsack.choose_outlined(outlines, budget, at => knapsacks(groups[at], budget))

  var changes = firmware.records.map(record => List.filled(record.fields.size, false))
  var forgone = firmware.records.map(record => List.filled(record.fields.size, 0))
  var spare_cycles = budget - chosen.sum(offer => offer.cycles)
  for g, group in groups {
    var picked = changes_for(group, chosen[g])
    add_missed_changes(group, edit picked, edit spare_cycles)
    more = group.one_more(picked)
    for at, candidate in group.candidates {
      id = candidate.field
      changes[id.record][id.index] = picked[at]
      if not picked[at] { forgone[id.record][id.index] = more[at] }
    }
  }

  is_best = groups.all(group => group.is_exhaustive())
  Outcome { plan: Plan(firmware, changes), is_best, forgone }
}

// Returns the changes behind one of a group's offers.
fn changes_for(group: Savings, offer: Offer) -> List<Bool> {
  for saving in group.alternatives() {
    alternative = knapsack_for(group, saving, offer.cycles)
    if alternative.most_saved(offer.cycles) < offer.saved { continue }
    changes = knapsack.best_subset(alternative.items, offer.cycles)
    if saving.with_changes(changes) == offer.saved { return changes }
  }

  panic("each offer comes from one of the group's alternatives")
}

// Sampling can miss a change that pays. This makes such changes while they fit, the largest first.
fn add_missed_changes(group: Savings, edit changes: [Bool], edit spare_cycles: Int) {
  loop {
    more = group.one_more(changes)
    missed = List.filled_by(more.size, at => at).filter(at => {
      not changes[at] and more[at] > 0 and group.candidates[at].overhead.cycles <= spare_cycles
    })

    best = missed.max_by(at => more[at]) else return
    changes[best] = true
    spare_cycles -= Int(group.candidates[best].overhead.cycles)
  }
}

fn knapsacks(group: Savings, budget: Size) -> List<Knapsack> {
  group.alternatives().map(saving => knapsack_for(group, saving, budget))
}

// A candidate that's over the whole budget becomes an item that saves nothing, so it's never taken.
fn knapsack_for(group: Savings, saving: Saving, budget: Size) -> Knapsack {
  items = List.filled_by(group.candidates.size, at => {
    cycles = group.candidates[at].overhead.cycles
    if cycles > budget { return Offer { cycles: 0, saved: 0 } }
    Offer { cycles: Size(cycles), saved: saving.by_candidate[at] }
  })

  Knapsack { base: saving.base, items }
}
