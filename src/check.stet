// Checks a plan against the declarations, by carrying out its startup in zeroed memory. It runs
// before anything is printed. It uses the planner's totals, which are proved against prices.stet.
import ./encoding { Addresses, Rule, Width }
import ./model { Field, Firmware, Initial, Record }
import ./plan { Plan, is_sound }
import ./prices
import ./startup { Span, Write }

// Any of these is a bug in the planner.
pub type Fault =
  | wrong_value(instance: Text, field: Text)
  | stray_write(instance: Text, field: Text)
  | const_written(instance: Text)
  | misplaced_field(record: Text, field: Text)
  | visible_field_changed(record: Text, field: Text)
  | over_budget
  | more_flash

// Returns how many values it compared in each instance.
pub fn verify(firmware: Firmware, plan: Plan, budget: Size) -> List<Int> fails Fault {
  claim if succeeds { plan.totals(firmware).cycles <= budget }
  claim if succeeds {
    plan.totals(firmware).planned.total() <= plan.totals(firmware).today.total()
  }

  // The same again, without the planner's arithmetic.
  claim if succeeds {
    prices.extra_cycles(firmware.target, firmware.records, plan.rules) <= budget
  }

  claim if succeeds and is_sound(firmware, plan) {
    prices.startup_flash(firmware, plan.startups)
        + prices.access_flash(firmware.target, firmware.records, plan.rules)
      <= prices.flash_today(firmware)
  }

  totals = plan.totals(firmware)
  if totals.cycles > budget { fail :over_budget }
  if totals.planned.total() > totals.today.total() { fail :more_flash }
  for r, record in firmware.records {
    refuse_overlaps(record)
    for f, field in record.fields {
      if field.is_visible and plan.rules[r][f] is not :original {
        fail :visible_field_changed(record.name, field.name)
      }
    }
  }

  symbols = sample_addresses(firmware)
  var counts = List<Int>()
  for at, instance in firmware.instances {
    record = firmware.records[instance.record]

    // These are the two lists that the header carries out, in the order that they take effect.
    (in_copy, in_code) = (plan.startups[at].writes_in_copy(), plan.startups[at].writes_in_code())
    if instance.is_const and not in_code.is_empty() { fail :const_written(instance.name) }
    writes = in_copy + in_code
    replay = Replay { firmware, rules: plan.rules, instance: instance.name }
    var memory = List.filled(record.size, u8(0)), compared = 0
    for element in 0..instance.element_count() {
      addresses = Addresses { own: symbols[at] + u64(element * record.size), symbols }
      if element > 0 { memory.fill(0) }
      for write in writes { replay.apply(edit memory, write, write.within, addresses) }
      compared += replay.compare(memory, instance.record, instance.values, addresses)
    }

    counts.push(compared)
  }

  counts
}

// The replay alone would pass two fields that share bytes, if they start with the same ones.
fn refuse_overlaps(record: Record) {
  var end = 0
  for field in record.fields {
    is_overlapping = field.offset < end
    end = field.offset + field.item_count() * field.item_size
    if is_overlapping or end > record.size { fail Fault.misplaced_field(record.name, field.name) }
  }
}

// Places the instances one after another, and the externs somewhere else.
fn sample_addresses(firmware: Firmware) -> List<u64> {
  var addresses = List<u64>(), next = u64(0x2000_0108)
  for instance in firmware.instances {
    addresses.push(next)
    next += u64(firmware.size_of(instance))
  }

  addresses + List.filled_by(firmware.externs.size, at => u64(0x0800_c001 + 4 * at))
}

// Carries out one instance's startup. The inline functions keep a record with no nesting free of
// calls.
type Replay { firmware: read Firmware, rules: [List<Rule>], instance: Str }

// `memory` is one record, and `within` is the rest of the way from there to the write's field.
inline fn Replay.apply(
  self,
  edit memory: [u8],
  write: Write,
  within: [Span],
  addresses: Addresses,
) {
  if within.is_empty() {
    @apply_items(edit memory, write, addresses)
  } else {
    @apply_inside(edit memory, write, within, addresses)
  }
}

fn Replay.apply_inside(self, edit memory: [u8], write: Write, within: [Span], addresses: Addresses)
    fails Fault {
  (span, rest) = (within[within.size - 1], within[..within.size - 1])
  field = @firmware.field(span.field)
  if span.first + span.count > field.item_count() { fail :stray_write(@instance, field.name) }
  for index in span.first..span.first + span.count {
    start = field.offset + index * field.item_size
    @apply(edit memory[start..start + field.item_size], write, rest, addresses.inside(start))
  }
}

inline fn Replay.apply_items(self, edit memory: [u8], write: Write, addresses: Addresses) {
  field = @firmware.field(write.field)
  if write.first + write.count() > field.item_count() {
    fail Fault.stray_write(@instance, field.name)
  }

  for position in 0..write.count() {
    at = field.offset + (write.first + position) * field.width.bytes
    bits = write.item(position).linked(field.width, addresses)
    match field.width {
      :one => memory[at] = u8(bits)
      :two => memory.store_le16(at, u16(bits))
      :four => memory.store_le32(at, u32(bits))
      :eight => memory.store_le64(at, bits)
    }
  }
}

// Loads each value in one record's memory, at any depth, and returns how many there are.
inline fn Replay.compare(
  self,
  memory: [u8],
  record: Size,
  values: [Initial],
  addresses: Addresses,
) -> Int {
  var compared = 0
  for f, field in @firmware.records[record].fields {
    if field.kind is :record(inner) {
      compared += @compare_inside(memory, field, inner, values[f], addresses)
    } else if loads_as_declared(memory, field, @rules[record][f], values[f], addresses) {
      compared += field.item_count()
    } else {
      fail Fault.wrong_value(@instance, field.name)
    }
  }

  compared
}

fn Replay.compare_inside(
  self,
  memory: [u8],
  field: Field,
  inner: Size,
  initial: Initial,
  addresses: Addresses,
) -> Int fails Fault {
  var compared = 0
  for index in 0..field.item_count() {
    start = field.offset + index * field.item_size
    element = memory[start..start + field.item_size]
    compared += @compare(element, inner, initial.element(index), addresses.inside(start))
  }

  compared
}

inline fn loads_as_declared(
  memory: [u8],
  field: Field,
  rule: Rule,
  initial: Initial,
  addresses: Addresses,
) -> Bool {
  for index in 0..field.item_count() {
    stored = bits_at(memory, field.offset + index * field.width.bytes, field.width)
    declared = initial.item(index).linked(field.width, addresses)
    if rule.load(field.width, stored, addresses) != declared { return false }
  }

  true
}

fn bits_at(memory: [u8], at: Size, width: Width) -> u64 {
  match width {
    :one => memory[at]
    :two => memory.load_le16(at)
    :four => memory.load_le32(at)
    :eight => memory.load_le64(at)
  }
}
