// Spends a budget of cycles so as to save the most flash. The answers are exact.
//
// A *frontier* is a list of offers in which each takes more cycles and saves more than the one
// before, so that none is simply worse than another.
part outlines

import parallel

pub data Offer { cycles: Size, saved: Int }

// The better offer has the higher rank: it saves more, or as much for fewer cycles.
pub fn Offer.rank(self) -> (Int, Int) { (@saved, -@cycles) }

pub fn total_of(offers: [Offer]) -> Offer {
  Offer { cycles: offers.sum(offer => offer.cycles), saved: offers.sum(offer => offer.saved) }
}

const no_offer = Offer { cycles: 0, saved: 0 }

// The price of cycles when there are enough for everything.
const free_cycles = Offer { cycles: 1, saved: 0 }

// Returns the frontier of all the sets of items that fit the budget.
pub fn subsets(items: [Offer], budget: Size) -> List<Offer> {
  var frontier: List<Offer> = [no_offer]
  for item in items {
    if item.saved > 0 { frontier = merge(frontier, frontier, item, budget) }
  }

  frontier
}

// Returns which of the items make up the set that saves the most within the budget.
pub fn best_subset(items: [Offer], budget: Size) -> List<Bool> {
  frontiers = items.map(item => subsets([item], budget))
  choose(frontiers, budget).map(offer => offer.saved > 0)
}

// Returns the frontier of the offers in `kept`, and of those in `moved` with `extra` added to each.
pub fn merge(kept: [Offer], moved: [Offer], extra: Offer, budget: Size) -> List<Offer> {
  var merged = List<Offer>(), at = 0
  merged.reserve(max(kept.size, moved.size))
  for offer in moved {
    cycles = offer.cycles + extra.cycles
    if cycles > budget { break }
    while at < kept.size and kept[at].cycles <= cycles {
      add(edit merged, kept[at])
      at += 1
    }

    add(edit merged, Offer { cycles, saved: offer.saved + extra.saved })
  }

  for offer in kept[at..] { add(edit merged, offer) }
  merged
}

// Adds an offer that takes at least as many cycles as those already in the frontier.
inline fn add(edit frontier: List<Offer>, offer: Offer) {
  if edit frontier.last() is some(last) {
    if offer.saved <= last.saved { return }
    if offer.cycles == last.cycles {
      last = offer
      return
    }
  }

  frontier.push(offer)
}

// Takes one offer from each frontier, to save the most within the budget, and then to take the
// fewest cycles. Each frontier's first offer has to take no cycles.
pub fn choose(frontiers: [List<Offer>], budget: Size) -> List<Offer> {
  choose_at_least(frontiers, budget, Int.min_value()) else panic("the first offers fit")
}

// The same, or none if that saves less than `least`. The higher that is, the quicker this is.
//
// It finds how the best answer divides the budget between two halves of the frontiers, and then
// solves each half. That makes only a few new ones at a time, and no table of every step's choices.
fn choose_at_least(frontiers: [List<Offer>], budget: Size, least: Int) -> List<Offer>? {
  (saved, price) = take_steepest(frontiers, budget)
  if frontiers.size <= 1 or price is none {
    best = frontiers.map(
      frontier => frontier[frontier.partition_point(offer => offer.cycles <= budget) - 1]
    )
    return if total_of(best).saved < least { none } else { best }
  }

  bound = Bound(frontiers, try price, Offer { cycles: budget, saved: max(saved, least) })
  (left, right) = (frontiers[..frontiers.size / 2], frontiers[frontiers.size / 2..])
  (first, second) =
    try best_split(combine(left, budget, bound), combine(right, budget, bound), budget)
  if first.saved + second.saved < least { return none }
  (try choose_at_least(left, first.cycles, first.saved))
    + (try choose_at_least(right, second.cycles, second.saved))
}

fn best_split(left: [Offer], right: [Offer], budget: Size) -> (Offer, Offer)? {
  var best: (Offer, Offer)? = none, end = right.size
  for offer in left {
    while end > 0 and offer.cycles + right[end - 1].cycles > budget { end -= 1 }
    if end == 0 { break }
    pair = (offer, right[end - 1])
    if best is not some(other) or rank(pair) > rank(other) { best = pair }
  }

  best
}

fn rank(pair: (Offer, Offer)) -> (Int, Int) { total_of([pair.0, pair.1]).rank() }

// Returns the frontier of one offer from each of several, without what the bound rules out.
fn combine(frontiers: [List<Offer>], budget: Size, bound: Bound) -> List<Offer> {
  var combined: List<Offer> = [no_offer], least_profit = -bound.slack
  for frontier in frontiers {
    best = bound.best_profit(frontier)
    allowed = frontier.filter(offer => bound.profit(offer) >= best - bound.slack)
    combined = sums(combined, allowed, budget)
    least_profit += best
    combined.retain(offer => bound.profit(offer) >= least_profit)
  }

  combined
}

// Returns the frontier of one offer from each of two frontiers.
fn sums(a: [Offer], b: [Offer], budget: Size) -> List<Offer> {
  (shorter, longer) = if a.size < b.size { (a, b) } else { (b, a) }
  var frontier = List<Offer>()
  for offer in shorter { frontier = merge(frontier, longer, offer, budget) }
  frontier
}

// With a price on cycles, each frontier has a most profitable offer. An answer that gives up more
// than `slack` of that profit can't be as good as a known one, which rules out nearly all of them.
type Bound { price: Offer, slack: i128 = 0 }

// Returns the bound on answers that are at least as good as `goal`.
fn Bound.new(frontiers: [List<Offer>], price: Offer, goal: Offer) -> Bound {
  bound = Bound { price }
  Bound {
    price,
    slack: frontiers.sum(frontier => bound.best_profit(frontier)) - bound.profit(goal),
  }
}

// The result is scaled by `price.cycles`, to keep it whole.
inline fn Bound.profit(self, offer: Offer) -> i128 {
  i128(offer.saved) * @price.cycles - i128(offer.cycles) * @price.saved
}

fn Bound.best_profit(self, frontier: [Offer]) -> i128 {
  frontier.map(offer => @profit(offer)).max() else panic("a frontier has an offer")
}

// Takes the steps that save the most for each cycle. Returns what that saves, and the first step
// that doesn't fit, which is the best price to put on cycles.
fn take_steepest(frontiers: [List<Offer>], budget: Size) -> (Int, Offer?) {
  var steps = List<(Size, Offer)>()
  for index, frontier in frontiers {
    for step in convex_steps(frontier) { steps.push((index, step)) }
  }

  steps.sort_with((a, b) => is_steeper(a.1, b.1))
  var price: Offer? = none, is_stopped = List.filled(frontiers.size, false)
  var left = budget, saved = frontiers.sum(frontier => frontier[0].saved)
  for (index, step) in steps {
    if is_stopped[index] { continue }
    if step.cycles <= left {
      left -= step.cycles
      saved += step.saved
    } else {
      is_stopped[index] = true
      if price is none { price = step }
    }
  }

  (saved, price)
}

// Returns steps that lead from a frontier's first offer to its last, none steeper than the one
// before. A step skips the offers that lie below it.
fn convex_steps(frontier: [Offer]) -> List<Offer> {
  var steps = List<Offer>()
  for at in 1..frontier.size {
    (from, to) = (frontier[at - 1], frontier[at])
    var step = Offer { cycles: to.cycles - from.cycles, saved: to.saved - from.saved }
    while steps.last() is some(last) and is_steeper(step, last) {
      step = Offer { cycles: last.cycles + step.cycles, saved: last.saved + step.saved }
      steps.truncate(steps.size - 1)
    }

    steps.push(step)
  }

  steps
}

fn is_steeper(a: Offer, b: Offer) -> Bool { i128(a.saved) * b.cycles > i128(b.saved) * a.cycles }
