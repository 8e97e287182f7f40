// Chooses which fields to change. All of the records share one budget.
import parallel
import ./knapsack { Knapsack, Offer, Outline }
import ./model { FieldId, Firmware }
import ./plan { Plan }
import ./savings { Candidate, Saving, Group }
import ./well_formed { is_well_formed }

pub data Outcome {
  plan: Plan,
  // Whether no other set of changes within the budget saves more.
  is_best: Bool,
  // For each field of each record, how much more flash changing it too would have saved.
  forgone: List<List<Int>>,
}

pub fn best_plan(firmware: Firmware, budget: Size) -> Outcome {
  claim plan.leaves_visible_fields(firmware, result.plan)
  claim if is_well_formed(firmware) { plan.is_sound(firmware, result.plan) }

  groups = savings.groups(firmware)
  chosen = best_changes(groups, budget)

  var changes = firmware.records.map(record => List.filled(record.fields.size, false))
  var forgone = firmware.records.map(record => List.filled(record.fields.size, 0))
  var spare_cycles = budget - chosen.cycles
  for group in groups {
    var picked = group.candidates.map(candidate => chosen.fields.has(candidate.field))
    add_missed_changes(group, edit picked, edit spare_cycles)
    more = group.one_more(picked)
    for at, candidate in group.candidates {
      id = candidate.field
      changes[id.record][id.index] = picked[at]
      if not picked[at] { forgone[id.record][id.index] = more[at] }
    }
  }

  Outcome { plan: Plan(firmware, changes), is_best: chosen.is_best, forgone }
}

data Changes { fields: Set<FieldId>, cycles: Size, is_best: Bool }

// Tries each set of the inner fields that join records into groups too large to search. Usually
// there are none, and that's one trial.
fn best_changes(groups: [Group], budget: Size) -> Changes {
  inner = inner_fields_to_try(groups)
  joined = groups.filter(group => group.candidates.any(each => inner.has(each)))
  others = groups.filter(group => not group.candidates.any(each => inner.has(each)))
  other_outlines = others.map(group => outline(group, budget))
  sets = savings.all_sets(inner.size).map(set => picked_from(inner, set))
  var trials =
    parallel.map(sets.filter(set => cycles_of(set) <= budget), set => Trial(joined, set, budget))

  // The sooner a good answer is found, the more trials are ruled out by their outlines alone.
  trials.sort_by_int(
    trial => -knapsack.estimate(copy other_outlines + trial.outlines, trial.budget)
  )
  var best: Answer? = none
  for trial in trials {
    parts = split(joined, trial.inner)
    offers = knapsack.choose_outlined(
      copy other_outlines + trial.outlines,
      trial.budget,
      least: best?.total.saved else 0,  // Changing nothing saves at least that.
      at => knapsacks(if at < others.size { others[at] } else { parts[at - others.size] }, budget),
    ) else continue

    total = knapsack.total_of(offers + [Offer { cycles: budget - trial.budget, saved: 0 }])
    answer = Answer { inner: trial.inner, offers, total }
    if best is not some(other) or answer.rank() > other.rank() { best = answer }
  }

  answer = best else panic("changing nothing fits")
  var fields = copy answer.inner
  for at, group in others + split(joined, answer.inner) {
    fields.add_all(fields_of(picked_from(group.candidates, changes_for(group, answer.offers[at]))))
  }

  is_best = others.all(group => group.is_exhaustive()) and trials.all(trial => trial.is_exhaustive)
  Changes { fields, cycles: answer.total.cycles, is_best }
}

const max_inner_fields = 6

fn inner_fields_to_try(groups: [Group]) -> List<Candidate> {
  inner = groups.flat_map(group => {
    if group.is_exhaustive() { [] } else { group.candidates.filter(each => each.is_inner) }
  })

  if inner.size <= max_inner_fields { inner } else { [] }
}

// A set of inner fields to change, the budget that it leaves, and the parts that are then apart.
type Trial { inner: Set<FieldId>, budget: Size, outlines: List<Outline>, is_exhaustive: Bool }

fn Trial.new(joined: [Group], set: [Candidate], whole_budget: Size) -> Trial {
  (inner, budget) = (fields_of(set), Size(whole_budget - cycles_of(set)))
  parts = split(joined, inner)
  outlines = parts.map(group => outline(group, budget))
  Trial { inner, budget, outlines, is_exhaustive: parts.all(group => group.is_exhaustive()) }
}

// A trial's best offer from each group. The total counts the inner fields too.
type Answer { inner: Set<FieldId>, offers: List<Offer>, total: Offer }

// An inner field isn't changed for nothing, even if that costs nothing.
fn Answer.rank(self) -> ((Int, Int), Int) { (@total.rank(), -@inner.size) }

fn split(joined: [Group], inner: Set<FieldId>) -> List<Group> {
  joined.flat_map(group => group.split(inner))
}

fn picked_from(candidates: [Candidate], is_picked: [Bool]) -> List<Candidate> {
  List.filled_by(candidates.size, at => at).filter(at => is_picked[at]).map(at => candidates[at])
}

fn fields_of(candidates: [Candidate]) -> Set<FieldId> { Set.of(candidates.map(each => each.field)) }

fn cycles_of(candidates: [Candidate]) -> i128 { candidates.sum(each => each.overhead.cycles) }

fn outline(group: Group, budget: Size) -> Outline { Outline(knapsacks(group, budget), budget) }

// Returns the changes behind one of a group's offers.
fn changes_for(group: Group, offer: Offer) -> List<Bool> {
  for saving in group.alternatives() {
    alternative = knapsack_for(group, saving, offer.cycles)
    if alternative.most_saved(offer.cycles) < offer.saved { continue }
    changes = knapsack.best_subset(alternative.items, offer.cycles)
    if saving.with_changes(changes) == offer.saved { return changes }
  }

  panic("each offer comes from one of the group's alternatives")
}

// Sampling can miss a change that pays. This makes such changes while they fit, the largest first.
fn add_missed_changes(group: Group, edit changes: [Bool], edit spare_cycles: Int) {
  loop {
    more = group.one_more(changes)
    missed = List.filled_by(more.size, at => at).filter(at => {
      not changes[at] and more[at] > 0 and group.candidates[at].overhead.cycles <= spare_cycles
    })

    best = missed.max_by(at => more[at]) else return
    changes[best] = true
    spare_cycles -= Int(group.candidates[best].overhead.cycles)
  }
}

fn knapsacks(group: Group, budget: Size) -> List<Knapsack> {
  group.alternatives().map(saving => knapsack_for(group, saving, budget))
}

// A candidate that's over the whole budget becomes an item that saves nothing, so it's never taken.
fn knapsack_for(group: Group, saving: Saving, budget: Size) -> Knapsack {
  items = List.filled_by(group.candidates.size, at => {
    cycles = group.candidates[at].overhead.cycles
    if cycles > budget { return Offer { cycles: 0, saved: 0 } }
    Offer { cycles: Size(cycles), saved: saving.by_candidate[at] }
  })

  Knapsack { base: saving.base, items }
}
