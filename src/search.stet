// Chooses which fields to change. All of the records share one budget.
import parallel
import ./knapsack { Offer, Outline }
import ./model { Firmware }
import ./plan { Plan }
import ./savings { Candidate, Changes, Group }
import ./well_formed { is_well_formed }

pub data Outcome {
  plan: Plan,
  // Whether no other set of changes within the budget saves more.
  is_best: Bool,
  // For each field of each record, how much more flash changing it too would have saved.
  forgone: List<List<Int>>,
}

pub fn best_plan(firmware: Firmware, budget: Size) -> Outcome {
  claim plan.leaves_visible_fields(firmware, result.plan)
  claim if is_well_formed(firmware) { plan.is_sound(firmware, result.plan) }

  groups = savings.groups(firmware)
  var (changes, is_best) = best_changes(groups, budget)
  var forgone = firmware.records.map(record => List.filled(record.fields.size, 0))
  for group in groups {
    more = group.add_missed_changes(edit changes, budget)
    for at, each in group.candidates { forgone[each.field.record][each.field.index] = more[at] }
  }

  var is_changed = firmware.records.map(record => List.filled(record.fields.size, false))
  for id in changes.fields { is_changed[id.record][id.index] = true }
  Outcome { plan: Plan(firmware, is_changed), is_best, forgone }
}

// Inner fields can join records into a group that's too large to search. It comes apart once it's
// settled which of them change, so there's a *trial* for each set of such fields. Usually there are
// none, and that's one trial. Also returns whether every set of changes was covered.
fn best_changes(groups: [Group], budget: Size) -> (Changes, Bool) {
  inner = inner_fields_to_try(groups)
  search = Search(groups, inner, budget)
  var trials = parallel.map(sets_within(inner, budget), set => search.trial(set))

  // The sooner a good answer is found, the more trials are ruled out by their outlines alone.
  trials.sort_by_int(trial => -search.estimate(trial))
  (search.best_answer(trials).changes(), trials.all(trial => search.is_exhaustive(trial)))
}

// Each of these doubles the trials. With more, none is tried, and their groups are sampled.
// README.md promises the best plan up to this limit and `max_exhaustive`, in alternatives.stet.
const max_inner_fields = 6

fn inner_fields_to_try(groups: [Group]) -> List<Candidate> {
  inner = groups.flat_map(group => {
    if group.is_exhaustive() { [] } else { group.candidates.filter(each => each.is_inner) }
  })

  if inner.size <= max_inner_fields { inner } else { [] }
}

// Returns every set of the candidates that fits the budget.
fn sets_within(candidates: [Candidate], budget: Size) -> List<Changes> {
  var sets: List<Changes> = [Changes()]
  for candidate in candidates {
    var larger = sets.filter(set => set.has_room_for(candidate, budget))
    for edit set in larger { set.add(candidate) }
    sets.append(larger)
  }

  sets
}

// `joined` has the groups that each trial splits. The `others` are the same in every trial.
type Search { budget: Size, joined: List<Group>, others: List<Outlined> }

type Outlined { group: Frozen<Group>, outline: Outline }

fn Search.new(groups: [Group], inner: [Candidate], budget: Size) -> Search {
  var search = Search { budget, joined: [], others: [] }
  for group in groups {
    if group.candidates.any(each => inner.has(each)) {
      search.joined.push(group)
    } else {
      search.others.push(Outlined { group: Frozen.of(group), outline: outline_of(group, budget) })
    }
  }

  search
}

fn outline_of(group: Group, budget: Size) -> Outline { Outline(group.menu(budget), budget) }

// A set of inner fields to change, the budget that it leaves, and an outline of each part that the
// joined groups then split into. It doesn't keep the parts, since all of the trials are in memory
// at once, and a part can have something for each of its record's instances.
type Trial { inner: Changes, budget: Size, outlines: List<Outline>, is_exhaustive: Bool }

fn Search.trial(self, inner: Changes) -> Trial {
  (parts, budget) = (@parts(inner), Size(@budget - inner.cycles))
  outlines = parts.map(part => outline_of(part, budget))
  Trial { inner, budget, outlines, is_exhaustive: parts.all(part => part.is_exhaustive()) }
}

fn Search.parts(self, inner: Changes) -> List<Group> {
  @joined.flat_map(group => group.split(inner))
}

// Returns all of the groups that a trial leaves to search, by splitting the joined ones again.
fn Search.groups_in(self, trial: Trial) -> List<Outlined> {
  var groups = copy @others
  for at, part in take @parts(trial.inner) {
    groups.push(Outlined { group: Frozen.of(part), outline: trial.outlines[at] })
  }

  groups
}

fn Search.estimate(self, trial: Trial) -> Int {
  knapsack.estimate(@others.map(other => other.outline) + trial.outlines, trial.budget)
}

fn Search.is_exhaustive(self, trial: Trial) -> Bool {
  trial.is_exhaustive and @others.all(other => other.group.is_exhaustive())
}

// A trial's best offer from each of its groups. The total counts the inner fields' cycles too.
type Answer { inner: Changes, picks: List<(Frozen<Group>, Offer)>, total: Offer }

// Of two answers with the same rank, the earlier trial's wins.
fn Search.best_answer(self, trials: [Trial]) -> Answer {
  var best: Answer? = none
  for trial in trials {
    // Changing nothing saves at least 0.
    answer = @solve(trial, least: best?.total.saved else 0) else continue
    if best is not some(other) or answer.rank() > other.rank() { best = answer }
  }

  best else panic("changing nothing fits")
}

// Returns none if the trial can't save as much as `least`.
fn Search.solve(self, trial: Trial, least: Int) -> Answer? {
  groups = @groups_in(trial)
  outlines = groups.map(each => each.outline)
  offers = try knapsack.choose_outlined(
    outlines,
    trial.budget,
    least,
    at => groups[at].group.menu(@budget),
  )

  Answer {
    inner: trial.inner,
    picks: List.filled_by(groups.size, at => (groups[at].group, offers[at])),
    total: knapsack.total_of(offers + [Offer { cycles: trial.inner.cycles, saved: 0 }]),
  }
}

// An inner field isn't changed for nothing, even if that costs nothing.
fn Answer.rank(self) -> ((Int, Int), Int) { (@total.rank(), -@inner.fields.size) }

fn Answer.changes(self) -> Changes {
  var changes = copy @inner
  for (group, offer) in @picks {
    for candidate in group.candidates_for(offer) { changes.add(candidate) }
  }

  changes
}
