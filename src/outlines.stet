// Chooses among groups that each have several knapsacks, of which only one can be used.
//
// Solving a large knapsack for every number of cycles is slow, and few of them matter. So each
// group is first outlined from greedy answers. A knapsack is then only solved where it might
// improve on that outline, and be part of the best answer.
part of knapsack

// Saves `base` for no cycles, and then any set of the items can be added.
pub data Knapsack { base: Int, items: List<Offer> }

// Returns an amount that no set of items within the budget saves more than.
pub fn Knapsack.most_saved(self, budget: Size) -> Int { Greedy(self, budget).most_saved(budget) }

// A knapsack's useful items, the steepest first. `totals[n]` is the offer with the first n of them,
// for as long as they fit.
type Greedy { items: List<Offer>, totals: List<Offer> }

fn Greedy.new(knapsack: Knapsack, budget: Size) -> Greedy {
  var items = knapsack.items.filter(item => item.saved > 0 and item.cycles <= budget)
  items.sort_with((a, b) => is_steeper(a, b))
  var totals: List<Offer> = [Offer { cycles: 0, saved: knapsack.base }]
  for at, item in items {
    if totals[at].cycles + item.cycles > budget { break }
    totals.push(Offer {
      cycles: totals[at].cycles + item.cycles,
      saved: totals[at].saved + item.saved,
    })
  }

  Greedy { items, totals }
}

// Returns how many of the items fit.
fn Greedy.count_within(self, cycles: Size) -> Size {
  @totals.partition_point(total => total.cycles <= cycles) - 1
}

// Returns what would be saved if the first item that doesn't fit could be cut down, rounded down.
fn Greedy.most_saved(self, cycles: Size) -> Int {
  count = @count_within(cycles)
  total = @totals[count]
  next = @items.get(count) else return total.saved
  total.saved + Int(i128(next.saved) * (cycles - total.cycles) / next.cycles)
}

// What's quickly known of a group's frontier, up to a budget. The group can really make each of the
// offers in `reached`, and none of its others lies above the convex hull of `ceiling`.
pub type Outline { budget: Size, reached: List<Offer>, ceiling: List<Offer> }

pub fn Outline.new(knapsacks: [Knapsack], budget: Size) -> Outline {
  var reached = List<Offer>(), most = Int.min_value()
  for knapsack in knapsacks {
    greedy = Greedy(knapsack, budget)
    reached = merge(reached, greedy.totals, no_offer, budget)

    // If an item was cut down, this makes up for the rounding.
    most = max(most, greedy.most_saved(budget) + Int(greedy.totals.size <= greedy.items.size))
  }

  ceiling = merge(reached, [Offer { cycles: budget, saved: most }], no_offer, budget)
  Outline { budget, reached, ceiling }
}

// Returns what `choose` would for the groups' whole frontiers. `knapsacks_of` gives those that a
// group was outlined from.
pub fn choose_outlined(
  outlines: [Outline],
  budget: Size,
  knapsacks_of: fn(Size) -> List<Knapsack>,
) -> List<Offer> {
  ceilings = outlines.map(outline => outline.ceiling)
  price = take_steepest(ceilings, budget).1 else free_cycles
  saved = choose(outlines.map(outline => outline.reached), budget).sum(offer => offer.saved)
  bound = Bound(ceilings, price, Offer { cycles: budget, saved })
  frontiers = List.filled_by(outlines.size, at => outlines[at].filled_in(knapsacks_of(at), bound))
  choose(frontiers, budget, saved)
}

// Returns a frontier that has each of the group's best offers that the bound allows.
fn Outline.filled_in(self, knapsacks: [Knapsack], bound: Bound) -> List<Offer> {
  least_profit = bound.best_profit(@ceiling) - bound.slack
  var frontier = copy @reached
  for knapsack in knapsacks {
    if bound.most_profit(knapsack) < least_profit { continue }
    greedy = Greedy(knapsack, @budget)

    // An offer only improves on the frontier if it's as good as the corner of one of its steps.
    var corners = List<Offer>()
    for at, offer in frontier {
      cycles = if frontier.get(at + 1) is some(next) { next.cycles - 1 } else { @budget }
      most = greedy.most_saved(cycles)
      if most > offer.saved and bound.profit(Offer { ..offer, saved: most }) >= least_profit {
        corners.push(Offer { cycles, saved: offer.saved + 1 })
      }
    }

    if corners.is_empty() { continue }
    frontier = merge(frontier, greedy.offers_reaching(corners), no_offer, @budget)
  }

  frontier
}

fn Bound.most_profit(self, knapsack: Knapsack) -> i128 {
  @profit(Offer { cycles: 0, saved: knapsack.base })
    + knapsack.items.sum(item => max(@profit(item), 0))
}

// Returns the knapsack's frontier, without most of the offers that aren't as good as any corner.
// Any price would give a true bound, and one from among the corners gives a close one.
fn Greedy.offers_reaching(self, corners: [Offer]) -> List<Offer> {
  price = @items.get(@count_within(corners[corners.size / 2].cycles)) else free_cycles
  goal = corners.min_by(corner => Bound { price }.profit(corner)) else panic("there's a corner")
  budget = corners[corners.size - 1].cycles
  groups = [copy @totals[..1]] + @items.map(item => subsets([item], budget))
  combine(groups, budget, Bound(groups, price, goal))
}
