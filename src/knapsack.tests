import random

fn offer(cycles: Size, saved: Int) -> Offer { Offer { cycles, saved } }

fn total(offers: [Offer]) -> Offer {
  offer(offers.sum(each_offer => each_offer.cycles), offers.sum(each_offer => each_offer.saved))
}

// The plain version: a table of the most that's saved with exactly each number of cycles.
fn plain_best(frontiers: [List<Offer>], budget: Size) -> Offer {
  var most = Map.of_pairs([(0, 0)])
  for frontier in frontiers {
    var next = Map<Int, Int>()
    for cycles, saved in most {
      for added in frontier {
        if cycles + added.cycles > budget { continue }
        edit entry = next.get_or_insert(cycles + added.cycles, saved + added.saved)
        entry = max(entry, saved + added.saved)
      }
    }

    most = next
  }

  most.map((cycles, saved) => offer(cycles, saved)).max_by(best => (best.saved, -best.cycles))
    else panic("doing nothing fits")
}

test "the steepest item isn't always the one to take" {
  expect best_subset([offer(6, 7), offer(5, 5), offer(5, 5)], 10) == [false, true, true]
}

test "a free item is taken, and one that saves nothing isn't" {
  expect best_subset([offer(0, 1), offer(0, 0), offer(1, -1), offer(9, 9)], 8)
    == [true, false, false, false]
  expect best_subset([], 8) == []
}

test "of two answers that save the same, the one with fewer cycles wins" {
  expect best_subset([offer(5, 4), offer(4, 4), offer(6, 4)], 6) == [false, true, false]
}

test "the largest numbers don't overflow" {
  items = [offer(1 << 56, 1 << 32), offer(1 << 55, 1 << 31), offer(1 << 55, (1 << 31) + 1)]
  expect best_subset(items, 1 << 56) == [false, true, true]
  expect choose_among([[Knapsack { base: -1, items }]], 1 << 56, 0) == [offer(1 << 56, 1 << 32)]
}

test "choose agrees with the plain version" (seed: u32) {
  var rng = random.new(seed), frontiers = List<List<Offer>>()
  for _ in 0..rng.below(14) {
    var frontier: List<Offer> = [offer(0, rng.below(5))]
    for at in 0..rng.below(5) {
      frontier.push(
        offer(frontier[at].cycles + 1 + rng.below(9), frontier[at].saved + 1 + rng.below(9))
      )
    }

    frontiers.push(frontier)
  }

  budget = rng.below(120)
  chosen = choose(frontiers, budget)
  expect chosen.size == frontiers.size
  for at, frontier in frontiers { expect frontier.has(chosen[at]) }
  expect total(chosen) == plain_best(frontiers, budget)
}

test "subsets and best_subset agree with the plain version" (pairs: List<(u8, i8)>, budget: u8) {
  items = pairs.map(((cycles, saved)) => offer(cycles, saved))
  expected = plain_best(items.map(item => copy [offer(0, 0), item][..]), budget)
  expect subsets(items, budget).last() == expected

  var taken = List<Offer>()
  for at, is_taken in best_subset(items, budget) {
    if is_taken { taken.push(items[at]) }
  }

  expect total(taken) == expected
}

fn choose_among(menus: [List<Knapsack>], budget: Size, least: Int) -> List<Offer>? {
  choose_outlined(menus.map(menu => Outline(menu, budget)), budget, least, at => menus[at])
}

// The plain version solves every knapsack for every number of cycles.
fn whole_frontier(menu: [Knapsack], budget: Size) -> List<Offer> {
  var frontier = List<Offer>()
  for knapsack in menu {
    frontier = merge(frontier, subsets(knapsack.items, budget), offer(0, knapsack.base), budget)
  }

  frontier
}

// As for a record, an item takes the same cycles in each knapsack, and those that start further
// behind gain more from it. Small numbers make many ties.
fn drawn_menu(edit rng: random.Rng, scale: Size) -> List<Knapsack> {
  cycles = List.filled_by(rng.below(25), _ => rng.below(scale))
  List.filled_by(1 + rng.below(5), at => Knapsack {
    base: -rng.below(1 + at * cycles.size * scale / 2),
    items: cycles.map(taken => offer(taken, rng.below((at + 1) * scale) - 1)),
  })
}

fn expect_same_as_whole_frontiers(menus: [List<Knapsack>], budget: Size) {
  expected = choose(menus.map(menu => whole_frontier(menu, budget)), budget)
  saved = total(expected).saved
  for least in [saved - 9999, saved - 1, saved] {
    expect choose_among(menus, budget, least) == expected
  }

  expect choose_among(menus, budget, saved + 1) == none
}

test "outlines give the same answer as whole frontiers, even where there's a tie" (seed: u32) {
  var rng = random.new(seed)
  scale = [3, 10, 60][rng.below(3)]
  menus = List.filled_by(rng.below(12), _ => drawn_menu(edit rng, scale))
  for _ in 0..5 {
    expect_same_as_whole_frontiers(menus, rng.below(1 + 8 * scale * menus.size))
  }
}

// With a few items that are about as steep as each other, greedy answers are often poor ones.
test "outlines give the same answer as whole frontiers where greedy answers are poor" (seed: u32) {
  var rng = random.new(seed)
  menus = List.filled_by(2 + rng.below(2), _ => {
    cycles = List.filled_by(2 + rng.below(2), _ => 1 + rng.below(20))
    copy [Knapsack { base: 0, items: cycles.map(taken => offer(taken, taken + rng.below(3))) }][..]
  })

  for budget in 0..60 { expect_same_as_whole_frontiers(menus, budget) }
}
