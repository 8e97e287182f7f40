// Turns a group into a menu of knapsacks, and an offer from that menu back into changes. Each
// knapsack is one *alternative*: a set of undecided instances that drop their copies.
part of savings

// With this many undecided instances or candidates, every set of them is tried. README.md promises
// the best plan up to this limit and `max_inner_fields`, in search.stet.
const max_exhaustive = 8
const sampled_sets = 32

// Whether one of `alternatives` is exact for each set of changes. None ever overstates a saving.
pub fn Group.is_exhaustive(self) -> Bool {
  min(@undecided.size, @candidates.size) <= max_exhaustive
}

pub fn Group.menu(self, budget: Size) -> List<Knapsack> {
  @alternatives().map(saving => @knapsack_for(saving, budget))
}

// Returns the candidates to change, for an offer from the group's menu.
pub fn Group.candidates_for(self, offer: Offer) -> List<Candidate> {
  for saving in @alternatives() {
    alternative = @knapsack_for(saving, offer.cycles)
    if alternative.most_saved(offer.cycles) < offer.saved { continue }
    is_taken = knapsack.best_subset(alternative.items, offer.cycles)
    taken = List.filled_by(is_taken.size, at => at).filter(at => is_taken[at])
    if saving.base + taken.sum(at => saving.by_candidate[at]) == offer.saved {
      return taken.map(at => @candidates[at])
    }
  }

  panic("each offer comes from one of the group's alternatives")
}

// A candidate that's over the whole budget becomes an item that saves nothing, so it's never taken.
fn Group.knapsack_for(self, saving: Saving, budget: Size) -> Knapsack {
  items = List.filled_by(@candidates.size, at => {
    cycles = @candidates[at].overhead.cycles
    if cycles > budget { return Offer { cycles: 0, saved: 0 } }
    Offer { cycles: Size(cycles), saved: saving.by_candidate[at] }
  })

  Knapsack { base: saving.base, items }
}

// Returns what's saved for each set of undecided instances that's worth trying without copies.
fn Group.alternatives(self) -> List<Saving> {
  sets = if @undecided.size <= min(@candidates.size, max_exhaustive) {
    all_masks(@undecided.size)
  } else {
    masks = if @is_exhaustive() { all_masks(@candidates.size) } else { @promising_masks() }
    Set.of(masks.map(mask => @undecided.map(share => share.with_changes(mask) > 0))).keys()
  }

  sets.map(drops_copy => {
    var total = copy @certain
    for at, share in @undecided {
      if drops_copy[at] { total.add(share) }
    }

    total
  })
}

fn all_masks(size: Size) -> List<Mask> {
  List.filled_by(1 << size, bits => List.filled_by(size, at => (bits >> at) & 1 == 1))
}

// Returns ever larger sets of candidates, from none to all that might pay, with the best value for
// its cycles first. These are roughly what ever larger budgets would buy.
fn Group.promising_masks(self) -> List<Mask> {
  var hoped = copy @certain.by_candidate
  for share in @undecided {
    for (at, amount) in share.amounts { hoped[at] += max(amount, 0) }
  }

  var order = List.filled_by(hoped.size, at => at).filter(at => hoped[at] > 0)
  order.sort_by(at => F64(@candidates[at].overhead.cycles) / F64(hoped[at]))
  List.filled_by(sampled_sets + 1, step => {
    var mask = List.filled(hoped.size, false)
    for at in order[..order.size * step / sampled_sets] { mask[at] = true }
    mask
  })
}

// Sampling can miss a change that pays. This makes such changes while they fit, the largest first.
// Returns how much more each candidate that's still unchanged would save, and 0 for the others.
pub fn Group.add_missed_changes(self, edit changes: Changes, budget: Size) -> List<Int> {
  var mask = @mask_of(changes)
  loop {
    more = @one_more(mask)
    missed = List.filled_by(more.size, at => at).filter(at => {
      more[at] > 0 and changes.has_room_for(@candidates[at], budget)
    })

    best = missed.max_by(at => more[at]) else return more
    mask[best] = true
    changes.add(@candidates[best])
  }
}

// Returns how much more each candidate would save, if it were changed as well as those in `mask`.
fn Group.one_more(self, mask: Mask) -> List<Int> {
  var more = copy @certain.by_candidate
  for share in @undecided {
    now = share.with_changes(mask)
    for (at, amount) in share.amounts { more[at] += max(now + amount, 0) - max(now, 0) }
  }

  List.filled_by(more.size, at => if mask[at] { 0 } else { more[at] })
}
