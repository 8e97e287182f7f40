// How much flash is saved, for any set of changes to the fields.
//
// A change only pays in an instance that can drop its initial copy, and that depends on the other
// changes. But once it's fixed which instances drop theirs, the changes' savings simply add up. So
// the search tries such sets of instances, and solves a knapsack for each. Records are searched
// apart, unless one instance's copy depends on fields of both. Even those come apart, once it's
// settled which fields of the inner records change.
part alternatives

import graph
import ./encoding { Rule }
import ./knapsack { Knapsack, Offer }
import ./model { FieldId, Firmware, Instance }
import ./plan { Overhead }
import ./startup

// A field whose storage may change. It's an inner one if its record is held inside another.
pub data Candidate { field: FieldId, overhead: Overhead, is_inner: Bool }

// A set of fields to change, and the extra cycles that they take.
pub type Changes { pub readonly fields: Set<FieldId> = Set(), pub readonly cycles: Size = 0 }

pub fn Changes.new() -> Changes { Changes {} }

pub fn Changes.has_room_for(self, candidate: Candidate, budget: Size) -> Bool {
  @cycles + candidate.overhead.cycles <= budget
}

pub fn Changes.add(edit self, candidate: Candidate) {
  @fields.add(candidate.field)
  @cycles += Size(candidate.overhead.cycles)
}

// A set of positions in one of a group's lists. It's for this module's inner loops, which would be
// slower if they looked up each field in Changes.
type Mask = List<Bool>

// Bytes of flash saved: `base`, and an amount for each candidate that's changed.
data Saving { base: Int, by_candidate: List<Int> }

// The same for one instance, which depends on few of the candidates. So it lists only the amounts
// that aren't 0, in order, each with its candidate's position.
data Share { base: Int, amounts: List<(Size, Int)> }

fn Share.least(self) -> Int { @base + @amounts.sum(((_, amount)) => min(amount, 0)) }

fn Share.most(self) -> Int { @base + @amounts.sum(((_, amount)) => max(amount, 0)) }

fn Share.with_changes(self, mask: Mask) -> Int {
  @base + @amounts.sum(((at, amount)) => if mask[at] { amount } else { 0 })
}

fn Share.times(self, count: Int) -> Share {
  Share { base: @base * count, amounts: @amounts.map(((at, amount)) => (at, amount * count)) }
}

fn Saving.add(edit self, share: Share) {
  @base += share.base
  for (at, amount) in share.amounts { @by_candidate[at] += amount }
}

// Some candidates that have to be searched together, and what they save whatever else changes.
pub type Group {
  pub readonly candidates: List<Candidate> = [],
  // What's saved if only the instances that always do better without a copy drop theirs.
  certain: Saving = Saving { base: 0, by_candidate: [] },
  // What each of the others would save by dropping its copy.
  undecided: List<Share> = [],
}

fn Group.mask_of(self, changes: Changes) -> Mask {
  @candidates.map(candidate => changes.fields.has(candidate.field))
}

// `amount` is what changing it is certain to save. Returns its position.
fn Group.add_candidate(edit self, candidate: Candidate, amount: Int) -> Size {
  @candidates.push(candidate)
  @certain.by_candidate.push(amount)
  @candidates.size - 1
}

// Adds what an instance would save by dropping its copy. If that never pays, it keeps the copy.
fn Group.add_instance(edit self, take by_zeroing: Share) {
  if by_zeroing.least() >= 0 {
    @certain.add(by_zeroing)
  } else if by_zeroing.most() > 0 {
    @undecided.push(by_zeroing)
  }
}

// Divides the firmware into groups, in the order of their first records. Two records are in one
// group if an undecided instance depends on fields of both.
pub fn groups(firmware: Firmware) -> List<Group> {
  whole = one_group(firmware)
  var joined = graph.UnionFind()
  for share in whole.undecided {
    first = whole.candidates[share.amounts[0].0].field.record
    for (at, _) in share.amounts { _ = joined.union(first, whole.candidates[at].field.record) }
  }

  var numbers = Map<Size, Size>()
  roots = joined.labels(firmware.records.size)
  by_record = roots.map(root => numbers.get_or_insert(root, numbers.size))
  fates = whole.candidates.map(candidate => Fate.in_part(by_record[candidate.field.record]))
  whole.divided(numbers.size, fates)
}

// Returns what's left to decide if, of the inner candidates, just those in `inner` change. That's a
// group with no candidates, and then one for each record that has some. Those come apart because,
// other than inner fields, an instance only has those of its own record.
pub fn Group.split(self, inner: Changes) -> List<Group> {
  var numbers = Map<Size, Size>()
  fates = @candidates.map(each => {
    if each.is_inner {
      return if inner.fields.has(each.field) { Fate.changed } else { Fate.unchanged }
    }

    Fate.in_part(numbers.get_or_insert(each.field.record, 1 + numbers.size))
  })

  @divided(1 + numbers.size, fates)
}

// When a group is divided, each candidate is either settled or left to one of the parts.
type Fate = changed | unchanged | in_part(Size)

// `fates` has one for each candidate, and mustn't leave an undecided instance in two parts. A
// saving that belongs to no candidate or undecided instance is counted in the first part.
fn Group.divided(self, part_count: Size, fates: [Fate]) -> List<Group> {
  if part_count == 0 { return [] }
  var parts = List.filled(part_count, Group {}), positions = List<Size>.filled(fates.size, 0)
  parts[0].certain.base = @certain.base
  for at, amount in @certain.by_candidate {
    match fates[at] {
      :changed => parts[0].certain.base += amount
      :unchanged => {}
      :in_part(number) => positions[at] = parts[number].add_candidate(@candidates[at], amount)
    }
  }

  for share in @undecided {
    var rest = Share { base: share.base, amounts: [] }, home = 0
    for (at, amount) in share.amounts {
      match fates[at] {
        :changed => rest.base += amount
        :unchanged => {}
        :in_part(number) => {
          home = number
          rest.amounts.push((positions[at], amount))
        }
      }
    }

    parts[home].add_instance(rest)
  }

  parts
}

// Returns a group with all of the firmware's candidates. Instances that are alike count as one.
fn one_group(firmware: Firmware) -> Group {
  held = held_records(firmware)
  var whole = Group {}, positions = Map<FieldId, Size>()
  for r, record in firmware.records {
    for index, field in record.fields {
      if plan.obstacle(field) is not none { continue }
      (id, overhead) = (FieldId { record: r, index }, plan.overhead(firmware.target, field))
      candidate = Candidate { field: id, overhead, is_inner: held.has(r) }
      positions[id] = whole.add_candidate(candidate, -overhead.code_bytes)
    }
  }

  unchanged = firmware.records.map(record => record.fields.map(_ => Rule.original))
  changed = firmware.records.map(record => record.fields.map(field => plan.changed_rule(field)))
  var counts = Map<Share, Int>()
  for instance in firmware.instances {
    if instance.is_const { continue }  // It takes its whole size in every plan.
    (if_copied, by_zeroing) = instance_savings(firmware, instance, unchanged, changed, positions)
    whole.certain.add(if_copied)
    counts.increment(by_zeroing)
  }

  for share, count in counts { whole.add_instance(share.times(count)) }
  whole
}

fn held_records(firmware: Firmware) -> Set<Size> {
  Set.of(firmware.records.flat_map(record => {
    record.fields.filter_map(field => if field.kind is :record(inner) { inner } else { none })
  }))
}

// Returns what an instance saves if it has a copy, and how much more it saves if it has none.
fn instance_savings(
  firmware: Firmware,
  instance: Instance,
  unchanged: [List<Rule>],
  changed: [List<Rule>],
  positions: Map<FieldId, Size>,
) -> (Share, Share) {
  var if_copied = Map<FieldId, Int>(), by_zeroing = Map<FieldId, Int>(), all_writes = 0
  for write in startup.writes_for(firmware, instance, unchanged) {
    bytes = startup.code_bytes(firmware, instance, write)
    all_writes += bytes
    by_zeroing.get_or_insert(write.field, 0) += bytes
  }

  // A write that needs code costs the same with a copy and without.
  for write in startup.writes_for(firmware, instance, changed) {
    edit amounts = if write.needs_code() { if_copied } else { by_zeroing }
    amounts.get_or_insert(write.field, 0) -= startup.code_bytes(firmware, instance, write)
  }

  size = firmware.size_of(instance)
  (
    share_of(startup.flash_today(firmware, instance) - size, if_copied, positions),
    share_of(size - all_writes, by_zeroing, positions),
  )
}

fn share_of(base: Int, amounts: Map<FieldId, Int>, positions: Map<FieldId, Size>) -> Share {
  listed = amounts.filter_map((id, amount) => {
    if amount == 0 { return none }
    (positions.get(id) else panic("only a candidate changes what an instance saves"), amount)
  })

  Share { base, amounts: listed.sorted() }
}
