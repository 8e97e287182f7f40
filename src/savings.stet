// How much flash one record saves, for any set of changes to its fields.
//
// A change only pays in an instance that can drop its initial copy, and that depends on the other
// changes. But once it's fixed which instances drop theirs, the changes' savings simply add up. So
// the search tries such sets of instances, and solves a knapsack for each.
import ./encoding { Rule }
import ./model { Firmware, Instance }
import ./plan { Overhead }
import ./startup

// Bytes of flash saved: `base`, and an amount for each candidate that's changed.
pub data Saving { base: Int, by_candidate: List<Int> }

pub fn Saving.with_changes(self, changes: [Bool]) -> Int {
  var total = @base
  for at, amount in @by_candidate {
    if changes[at] { total += amount }
  }

  total
}

fn Saving.add(edit self, other: Saving) {
  @base += other.base
  for at, edit amount in @by_candidate { amount += other.by_candidate[at] }
}

fn Saving.least(self) -> Int { @base + @by_candidate.sum(amount => min(amount, 0)) }

fn Saving.most(self) -> Int { @base + @by_candidate.sum(amount => max(amount, 0)) }

// A field whose storage may change.
pub data Candidate { field: Size, overhead: Overhead }

pub type Savings {
  pub readonly candidates: List<Candidate>,
  // What's saved if only the instances that always do better without a copy drop theirs.
  certain: Saving,
  // What each of the others would save by dropping its copy. Equal ones are added together.
  undecided: List<Saving>,
}

// `instances` has the positions of the record's instances.
pub fn Savings.new(firmware: Firmware, record: Size, instances: [Size]) -> Savings {
  var candidates = List<Candidate>()
  for at, field in firmware.records[record].fields {
    if plan.obstacle(field) is none {
      candidates.push(Candidate { field: at, overhead: plan.overhead(firmware.target, field) })
    }
  }

  var certain = Saving { base: 0, by_candidate: candidates.map(c => -c.overhead.code_bytes) }
  var counts = Map<Saving, Int>()
  for at in instances {
    (if_copied, by_zeroing) = instance_savings(firmware, firmware.instances[at], candidates)
    certain.add(if_copied)
    if by_zeroing.least() >= 0 {
      certain.add(by_zeroing)
    } else if by_zeroing.most() > 0 {
      counts.increment(by_zeroing)
    }
  }

  undecided = counts.map((saving, count) => Saving {
    base: saving.base * count,
    by_candidate: saving.by_candidate.map(amount => amount * count),
  })

  Savings { candidates, certain, undecided }
}

// Returns what an instance saves if it has a copy, and how much more it saves if it has none.
fn instance_savings(
  firmware: Firmware,
  instance: Instance,
  candidates: [Candidate],
) -> (Saving, Saving) {
  fields = firmware.records[instance.record].fields
  size = firmware.size_of(instance)
  unchanged = List.filled_by(fields.size, at => field_flash(firmware, instance, at, :original))
  var if_copied = Saving { base: startup.flash_today(firmware, instance) - size, by_candidate: [] }
  var by_zeroing = Saving { base: size - unchanged.sum(flash => flash.if_zeroed), by_candidate: [] }
  for candidate in candidates {
    at = candidate.field
    changed = field_flash(firmware, instance, at, plan.changed_rule(fields[at]))
    if_copied.by_candidate.push(-changed.if_copied)
    by_zeroing.by_candidate.push(unchanged[at].if_zeroed - changed.if_zeroed + changed.if_copied)
  }

  (if_copied, by_zeroing)
}

fn field_flash(firmware: Firmware, instance: Instance, field: Size, rule: Rule) -> startup.Flash {
  startup.flash_of(firmware, instance, startup.field_writes(firmware, instance, field, rule))
}

// Returns how much more each candidate would save, if it were changed as well as `changes`.
pub fn Savings.one_more(self, changes: [Bool]) -> List<Int> {
  var more = copy @certain.by_candidate
  for saving in @undecided {
    now = saving.with_changes(changes)
    for at, amount in saving.by_candidate { more[at] += max(now + amount, 0) - max(now, 0) }
  }

  more
}

// With this many undecided instances or candidates, every set of them is tried.
const max_exhaustive = 8
const sampled_sets = 32

// Whether one of `alternatives` is exact for each set of changes. None ever overstates a saving.
pub fn Savings.is_exhaustive(self) -> Bool {
  min(@undecided.size, @candidates.size) <= max_exhaustive
}

// Returns what's saved for each set of undecided instances that's worth trying without copies.
pub fn Savings.alternatives(self) -> List<Saving> {
  sets = if @undecided.size <= min(@candidates.size, max_exhaustive) {
    all_sets(@undecided.size)
  } else {
    changes = if @is_exhaustive() { all_sets(@candidates.size) } else { @promising_changes() }
    Set.of(changes.map(set => @undecided.map(saving => saving.with_changes(set) > 0))).keys()
  }

  sets.map(set => {
    var total = copy @certain
    for at, saving in @undecided {
      if set[at] { total.add(saving) }
    }

    total
  })
}

fn all_sets(size: Size) -> List<List<Bool>> {
  List.filled_by(1 << size, bits => List.filled_by(size, at => (bits >> at) & 1 == 1))
}

// Returns ever larger sets of changes, from none to all that might pay, with the best value for its
// cycles first. These are roughly what ever larger budgets would buy.
fn Savings.promising_changes(self) -> List<List<Bool>> {
  var hoped = copy @certain.by_candidate
  for saving in @undecided {
    for at, amount in saving.by_candidate { hoped[at] += max(amount, 0) }
  }

  var order = List.filled_by(hoped.size, at => at).filter(at => hoped[at] > 0)
  order.sort_by(at => F64(@candidates[at].overhead.cycles) / F64(hoped[at]))
  List.filled_by(sampled_sets + 1, step => {
    var changes = List.filled(hoped.size, false)
    for at in order[..order.size * step / sampled_sets] { changes[at] = true }
    changes
  })
}
