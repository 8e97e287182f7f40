// How much flash is saved, for any set of changes to the fields.
//
// A change only pays in an instance that can drop its initial copy, and that depends on the other
// changes. But once it's fixed which instances drop theirs, the changes' savings simply add up. So
// the search tries such sets of instances, and solves a knapsack for each. Records are searched
// apart, unless one instance's copy depends on fields of both. Even those come apart, once it's
// settled which fields of the inner records change.
import graph
import ./encoding { Rule }
import ./model { FieldId, Firmware, Instance }
import ./plan { Overhead }
import ./startup

// Bytes of flash saved: `base`, and an amount for each candidate that's changed.
pub data Saving { base: Int, by_candidate: List<Int> }

pub fn Saving.with_changes(self, changes: [Bool]) -> Int {
  var total = @base
  for at, amount in @by_candidate {
    if changes[at] { total += amount }
  }

  total
}

// The same for one instance, which depends on few of the fields. So it lists only the amounts that
// aren't 0, in order, each with its field or its candidate's position.
data Share<K> { base: Int, amounts: List<(K, Int)> }

fn Share.least(self) -> Int { @base + @amounts.sum(((_, amount)) => min(amount, 0)) }

fn Share.most(self) -> Int { @base + @amounts.sum(((_, amount)) => max(amount, 0)) }

fn with_changes(share: Share<Size>, changes: [Bool]) -> Int {
  share.base + share.amounts.sum(((at, amount)) => if changes[at] { amount } else { 0 })
}

fn Saving.add(edit self, share: Share<Size>) {
  @base += share.base
  for (at, amount) in share.amounts { @by_candidate[at] += amount }
}

// A field whose storage may change. It's an inner one if its record is held inside another.
pub data Candidate { field: FieldId, overhead: Overhead, is_inner: Bool }

// What a group of records saves, whatever changes in the other groups.
pub type Savings {
  pub readonly candidates: List<Candidate> = [],
  // What's saved if only the instances that always do better without a copy drop theirs.
  certain: Saving = Saving { base: 0, by_candidate: [] },
  // What each of the others would save by dropping its copy. Equal ones are added together.
  undecided: List<Share<Size>> = [],
}

pub fn by_group(firmware: Firmware) -> List<Savings> {
  unchanged = firmware.records.map(record => record.fields.map(_ => Rule.original))
  changed = firmware.records.map(record => record.fields.map(field => plan.changed_rule(field)))
  var certain = List<(Size, Share<FieldId>)>(), counts = Map<Share<FieldId>, Int>()
  for instance in firmware.instances {
    if instance.is_const { continue }  // It takes its whole size in every plan.
    (if_copied, by_zeroing) = instance_savings(firmware, instance, unchanged, changed)
    certain.push((instance.record, if_copied))
    if by_zeroing.least() >= 0 {
      certain.push((instance.record, by_zeroing))
    } else if by_zeroing.most() > 0 {
      counts.increment(by_zeroing)
    }
  }

  group_of = groups_of_records(firmware.records.size, counts.keys())
  held = held_records(firmware)
  var groups = List<Savings>(), positions = Map<FieldId, Size>()
  for r, record in firmware.records {
    if group_of[r] == groups.size { groups.push(Savings {}) }
    edit group = groups[group_of[r]]
    for index, field in record.fields {
      if plan.obstacle(field) is not none { continue }
      (id, overhead) = (FieldId { record: r, index }, plan.overhead(firmware.target, field))
      positions[id] = group.candidates.size
      group.candidates.push(Candidate { field: id, overhead, is_inner: held.has(r) })
      group.certain.by_candidate.push(-overhead.code_bytes)
    }
  }

  for (record, share) in certain {
    groups[group_of[record]].certain.base += share.base
    for (id, amount) in share.amounts {
      groups[group_of[id.record]].certain.by_candidate[position(positions, id)] += amount
    }
  }

  for share, count in counts {
    groups[group_of[first_record(share)]].undecided.push(Share {
      base: share.base * count,
      amounts: share.amounts.map(((id, amount)) => (position(positions, id), amount * count)),
    })
  }

  groups
}

fn held_records(firmware: Firmware) -> Set<Size> {
  Set.of(firmware.records.flat_map(record => {
    record.fields.filter_map(field => if field.kind is :record(inner) { inner } else { none })
  }))
}

fn position(positions: Map<FieldId, Size>, id: FieldId) -> Size {
  positions.get(id) else panic("only a candidate changes what an instance saves")
}

// An undecided instance depends on at least one field.
fn first_record(undecided: Share<FieldId>) -> Size { undecided.amounts[0].0.record }

// Returns each record's group. They're numbered in the order of their first records.
fn groups_of_records(record_count: Size, undecided: [Share<FieldId>]) -> List<Size> {
  var joined = graph.UnionFind()
  for share in undecided {
    for (id, _) in share.amounts { _ = joined.union(first_record(share), id.record) }
  }

  var numbers = Map<Size, Size>()
  joined.labels(record_count).map(root => numbers.get_or_insert(root, numbers.size))
}

// Returns what an instance saves if it has a copy, and how much more it saves if it has none.
fn instance_savings(
  firmware: Firmware,
  instance: Instance,
  unchanged: [List<Rule>],
  changed: [List<Rule>],
) -> (Share<FieldId>, Share<FieldId>) {
  var if_copied = Map<FieldId, Int>(), by_zeroing = Map<FieldId, Int>(), all_writes = 0
  for write in startup.writes_for(firmware, instance, unchanged) {
    bytes = startup.code_bytes(firmware, instance, write)
    all_writes += bytes
    by_zeroing.get_or_insert(write.field, 0) += bytes
  }

  // A write that needs code costs the same with a copy and without.
  for write in startup.writes_for(firmware, instance, changed) {
    edit amounts = if write.needs_code() { if_copied } else { by_zeroing }
    amounts.get_or_insert(write.field, 0) -= startup.code_bytes(firmware, instance, write)
  }

  size = firmware.size_of(instance)
  (
    share_of(startup.flash_today(firmware, instance) - size, if_copied),
    share_of(size - all_writes, by_zeroing),
  )
}

fn share_of(base: Int, amounts: Map<FieldId, Int>) -> Share<FieldId> {
  listed = amounts.filter_map((id, amount) => if amount == 0 { none } else { (id, amount) })
  Share { base, amounts: listed.sorted() }
}

// Returns what's left to decide if, of the inner candidates, just those in `changed` are. That's a
// group with no candidates, for what's saved anyway, and then one for each record that has some.
pub fn Savings.split(self, changed: Set<FieldId>) -> List<Savings> {
  is_changed = @candidates.map(each => each.is_inner and changed.has(each.field))
  settled = Saving { base: @certain.with_changes(is_changed), by_candidate: [] }
  var parts: List<Savings> = [Savings { certain: settled }]

  // Each of the other candidates gets a part, and a position in it.
  var places = List<(Size, Size)?>.filled(@candidates.size, none), part_of = Map<Size, Size>()
  for at, candidate in @candidates {
    if candidate.is_inner { continue }
    number = part_of.get_or_insert(candidate.field.record, parts.size)
    if number == parts.size { parts.push(Savings {}) }
    places[at] = (number, parts[number].candidates.size)
    parts[number].candidates.push(candidate)
    parts[number].certain.by_candidate.push(@certain.by_candidate[at])
  }

  // Apart from inner fields, an instance only has those of its own record.
  for share in @undecided {
    var rest = Share<Size> { base: with_changes(share, is_changed), amounts: [] }, number = 0
    for (at, amount) in share.amounts {
      place = places[at] else continue
      number = place.0
      rest.amounts.push((place.1, amount))
    }

    if rest.least() >= 0 {
      parts[number].certain.add(rest)
    } else if rest.most() > 0 {
      parts[number].undecided.push(rest)
    }
  }

  parts
}

// Returns how much more each candidate would save, if it were changed as well as `changes`.
pub fn Savings.one_more(self, changes: [Bool]) -> List<Int> {
  var more = copy @certain.by_candidate
  for share in @undecided {
    now = with_changes(share, changes)
    for (at, amount) in share.amounts { more[at] += max(now + amount, 0) - max(now, 0) }
  }

  more
}

// With this many undecided instances or candidates, every set of them is tried.
const max_exhaustive = 8
const sampled_sets = 32

// Whether one of `alternatives` is exact for each set of changes. None ever overstates a saving.
pub fn Savings.is_exhaustive(self) -> Bool {
  min(@undecided.size, @candidates.size) <= max_exhaustive
}

// Returns what's saved for each set of undecided instances that's worth trying without copies.
pub fn Savings.alternatives(self) -> List<Saving> {
  sets = if @undecided.size <= min(@candidates.size, max_exhaustive) {
    all_sets(@undecided.size)
  } else {
    changes = if @is_exhaustive() { all_sets(@candidates.size) } else { @promising_changes() }
    Set.of(changes.map(set => @undecided.map(share => with_changes(share, set) > 0))).keys()
  }

  sets.map(set => {
    var total = copy @certain
    for at, share in @undecided {
      if set[at] { total.add(share) }
    }

    total
  })
}

pub fn all_sets(size: Size) -> List<List<Bool>> {
  List.filled_by(1 << size, bits => List.filled_by(size, at => (bits >> at) & 1 == 1))
}

// Returns ever larger sets of changes, from none to all that might pay, with the best value for its
// cycles first. These are roughly what ever larger budgets would buy.
fn Savings.promising_changes(self) -> List<List<Bool>> {
  var hoped = copy @certain.by_candidate
  for share in @undecided {
    for (at, amount) in share.amounts { hoped[at] += max(amount, 0) }
  }

  var order = List.filled_by(hoped.size, at => at).filter(at => hoped[at] > 0)
  order.sort_by(at => F64(@candidates[at].overhead.cycles) / F64(hoped[at]))
  List.filled_by(sampled_sets + 1, step => {
    var changes = List.filled(hoped.size, false)
    for at in order[..order.size * step / sampled_sets] { changes[at] = true }
    changes
  })
}
