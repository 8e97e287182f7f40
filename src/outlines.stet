// Chooses from menus. A *menu* is a list of knapsacks, of which only one can be used.
//
// Solving a large knapsack for every number of cycles is slow, and few of them matter. So each
// menu is first outlined from greedy answers. A knapsack is then only solved where it might
// improve on that outline, and be part of the best answer.
part of knapsack

// Saves `base` for no cycles, and then any set of the items can be added.
pub data Knapsack { base: Int, items: List<Offer> }

// Returns an amount that no set of items within the budget saves more than.
pub fn Knapsack.most_saved(self, budget: Size) -> Int { Greedy(self, budget).most_saved(budget) }

// A knapsack's useful items, the steepest first. `totals[n]` is the offer with the first n of them,
// for as long as they fit.
type Greedy { items: List<Offer>, totals: List<Offer> }

fn Greedy.new(knapsack: Knapsack, budget: Size) -> Greedy {
  var items = knapsack.items.filter(item => item.saved > 0 and item.cycles <= budget)
  items.sort_with((a, b) => is_steeper(a, b))
  var totals: List<Offer> = [Offer { cycles: 0, saved: knapsack.base }]
  for at, item in items {
    if totals[at].cycles + item.cycles > budget { break }
    totals.push(Offer {
      cycles: totals[at].cycles + item.cycles,
      saved: totals[at].saved + item.saved,
    })
  }

  Greedy { items, totals }
}

// Returns how many of the items fit.
fn Greedy.count_within(self, cycles: Size) -> Size {
  @totals.partition_point(total => total.cycles <= cycles) - 1
}

// Returns what would be saved if the first item that doesn't fit could be cut down, rounded down.
fn Greedy.most_saved(self, cycles: Size) -> Int {
  count = @count_within(cycles)
  total = @totals[count]
  next = @items.get(count) else return total.saved
  total.saved + Int(i128(next.saved) * (cycles - total.cycles) / next.cycles)
}

// The frontier of a menu's greedy answers up to a budget, and the most that one item saves.
pub type Outline { budget: Size, offers: List<Offer>, largest_item: Int }

pub fn Outline.new(menu: [Knapsack], budget: Size) -> Outline {
  var outline = Outline { budget, offers: [], largest_item: 0 }
  for knapsack in menu {
    greedy = Greedy(knapsack, budget)
    outline.offers = merge(outline.offers, greedy.totals, no_offer, budget)
    for item in greedy.items { outline.largest_item = max(outline.largest_item, item.saved) }
  }

  outline
}

// Returns roughly what the menus can save.
pub fn estimate(outlines: [Outline], budget: Size) -> Int {
  take_steepest(outlines.map(outline => outline.offers), budget).0
}

// Returns what `choose` would for the menus' whole frontiers, or none if that saves less than
// `least`. `menu_of` gives the menu that the outline at a position was made from.
pub fn choose_outlined(
  outlines: [Outline],
  budget: Size,
  least: Int,
  menu_of: pure fn(Size) -> List<Knapsack>,
) -> List<Offer>? {
  // Whichever knapsacks the menus use, nothing beats taking the steepest of all their items, with
  // the last one cut down to fit. So outlines fall short by one item in all, and not by one each.
  margin = outlines.map(outline => outline.largest_item).max() else 0
  outlined = outlines.map(outline => outline.offers)
  saved = max(total_of(try choose_at_least(outlined, budget, least - margin)).saved, least)
  price = take_steepest(outlined, budget).1 else free_cycles
  goal = Offer { cycles: budget, saved: saved - margin }

  // The menu that's being filled in may have an offer above its outline, by a margin of its own.
  bound = Bound(outlined, price, Offer { ..goal, saved: goal.saved - margin })
  offer_count = outlined.sum(offers => offers.size)
  frontiers = parallel.filled_by(outlined.size, at => {
    var need = Need { bound, least_profit: bound.best_profit(outlined[at]) - bound.slack, goal }
    if outlined[at].size * max_large_menus >= offer_count {
      need.others = combine(outlined[..at] + outlined[at + 1..], budget, bound)
    }

    outlines[at].filled_in(menu_of(at), need)
  })

  choose_at_least(frontiers, budget, saved)
}

// A price on cycles rules out little where a few menus have most of the offers. So for each of
// those, it's worth adding up the outlines of all the others.
const max_large_menus = 8

// What a menu's offer needs, to be part of the best answer: enough profit, and to reach the goal
// with an offer from the frontier of the other menus, if that's known.
type Need { bound: Bound, least_profit: i128, goal: Offer, others: List<Offer>? = none }

fn Need.is_met_by(self, offer: Offer) -> Bool {
  if @bound.profit(offer) < @least_profit { return false }
  some(others) = @others else return true
  fitting = others[..others.partition_point(other => offer.cycles + other.cycles <= @goal.cycles)]
  fitting.last() is some(other) and offer.saved + other.saved >= @goal.saved
}

// Returns a frontier that has each of the menu's best offers that meets the need.
fn Outline.filled_in(self, menu: [Knapsack], need: Need) -> List<Offer> {
  var frontier = copy @offers
  for knapsack in menu {
    if need.bound.most_profit(knapsack) < need.least_profit { continue }
    greedy = Greedy(knapsack, @budget)

    // An offer only improves on the frontier if it's as good as the corner of one of its steps.
    var corners = List<Offer>()
    for at, offer in frontier {
      cycles = if frontier.get(at + 1) is some(next) { next.cycles - 1 } else { @budget }
      most = greedy.most_saved(cycles)
      if most > offer.saved and need.is_met_by(Offer { ..offer, saved: most }) {
        corners.push(Offer { cycles, saved: offer.saved + 1 })
      }
    }

    if corners.is_empty() { continue }
    frontier = merge(frontier, greedy.offers_reaching(corners), no_offer, @budget)
  }

  frontier
}

fn Bound.most_profit(self, knapsack: Knapsack) -> i128 {
  @profit(Offer { cycles: 0, saved: knapsack.base })
    + knapsack.items.sum(item => max(@profit(item), 0))
}

// Returns the knapsack's frontier, without most of the offers that aren't as good as any corner.
// Any price would give a true bound, and one from among the corners gives a close one.
fn Greedy.offers_reaching(self, corners: [Offer]) -> List<Offer> {
  price = @items.get(@count_within(corners[corners.size / 2].cycles)) else free_cycles
  goal = corners.min_by(corner => Bound { price }.profit(corner)) else panic("there's a corner")
  budget = corners[corners.size - 1].cycles
  frontiers = [copy @totals[..1]] + @items.map(item => subsets([item], budget))
  combine(frontiers, budget, Bound(frontiers, price, goal))
}
