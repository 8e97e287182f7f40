// What users rely on, proved of every sound plan. No other plan can be printed.
part memory_lemmas

import ./accessors { Accessors }
import ./c_meaning { Machine, accessors_follow_rule, get, set }
import ./encoding { Addresses, Rule, Stored, Value, Width }
import ./model { Field, Firmware, Initial, Record }
import ./places { Item, Place, is_place, item_at, run_at }
import ./plan { Plan, has_sound_rules, is_sound }
import ./prices
import ./startup { Startup, Write, is_right, needs_write, produce_all, stored_item }
import ./well_formed {
  are_apart, can_hold, can_start_record, end_of, has_sound_records, is_pinned,
  is_visible_throughout,
}

// The header's setter stores any value by the field's rule, and its getter then returns that value.
pub proof fn every_value_survives_its_accessors(
  firmware: Firmware,
  plan: Plan,
  r: Size,
  f: Size,
  bits: u64,
  int_size: Width,
  addresses: Addresses,
) {
  require is_sound(firmware, plan)
  require r < firmware.records.size and f < firmware.records[r].fields.size

  spec (field, rule) = (firmware.records[r].fields[f], plan.rules[r][f])

  require bits <= if field.kind is :boolean { 1 } else { field.width.mask }
  require if rule is :relative(origin) { addresses.knows(origin.base) }

  spec machine = Machine { int_size, pointer_size: firmware.target.pointer_size }
  spec stored = rule.store(field.width, bits, addresses)

  claim set(Accessors(field, rule), bits, machine, addresses) == stored
  claim get(Accessors(field, rule), stored, machine, addresses) == bits

  encoding.every_value_survives(rule, field.width, bits, addresses)
  accessors_follow_rule(field, rule, bits, machine, addresses)
  accessors_follow_rule(field, rule, stored, machine, addresses)
}

// Nothing that's inside a visible field, at any depth, is changed.
pub proof fn everything_inside_a_visible_field_keeps_its_encoding(
  firmware: Firmware,
  plan: Plan,
  record: Size,
  values: [Initial],
  place: Place,
) {
  require is_sound(firmware, plan) and record < firmware.records.size
  require firmware.records[record].fields.get(place.outer_field()) is some(outer)
    and outer.is_visible

  claim if item_at(firmware.records, record, values, place) is some(item) {
    plan.rules[item.record][item.field] is :original
  }
}

// The byte at `offset` in a record that was zeroed, and then got these writes in this order.
spec fn byte_after(records: [Record], writes: [Write], addresses: Addresses, offset: Int) -> Int {
  write = writes.last() else return 0
  if hit(records, write, offset) is some(byte) { return written_byte(write, byte, addresses) }
  byte_after(records, writes[..writes.size - 1], addresses, offset)
}

// Byte `part` of a write's item at `position`, in the inner record that's at the offset `start`.
spec data Hit { start: Int, position: Int, part: Int, width: Width }

// Returns which of the write's bytes goes to this offset, if any does.
spec fn hit(records: [Record], write: Write, offset: Int) -> Hit? {
  decreases write.within.size

  id = write.within.last()?.field else write.field
  field = try (try records.get(id.record)).fields.get(id.index)
  if write.within.last() is some(span) {
    index = try index_at(field, offset)
    if not (span.first <= index < span.end()) { return none }
    inner = try hit(records, write.inside(), offset - start_of(field, index))
    return Hit { ..inner, start: start_of(field, index) + inner.start }
  }

  index = try index_at(field, offset)
  if not write.covers(index) { return none }
  Hit {
    start: 0,
    position: index - write.first,
    part: offset - start_of(field, index),
    width: field.width,
  }
}

// Which of a field's items a byte would be in, if the field went on for ever.
spec fn index_at(field: Field, offset: Int) -> Int? {
  opaque

  claim if result is some(index) {
    0 <= index and start_of(field, index) <= offset < start_of(field, index) + field.item_size
  }

  claim (result is none) == (offset < field.offset or field.item_size == 0)

  if offset < field.offset or field.item_size == 0 { return none }
  (offset - field.offset) / field.item_size
}

spec fn written_byte(write: Write, byte: Hit, addresses: Addresses) -> Int {
  // No byte has the value -1, so nothing can be proved of a symbol that has no address.
  if not (0 <= byte.position < write.count() and 0 <= byte.part < 8) { return -1 }
  stored = write.item(byte.position)
  if not addresses.knows(stored.plus) or not addresses.knows(stored.minus) { return -1 }
  byte_of(stored.linked(byte.width, seen_from(byte.start, addresses)), byte.part)
}

// The addresses as the inner record at this offset sees them.
spec fn seen_from(start: Int, addresses: Addresses) -> Addresses {
  Addresses { own: u64((addresses.own + start).floor_mod(1 << 64)), symbols: addresses.symbols }
}

spec fn start_of(field: Field, index: Int) -> Int { field.offset + index * field.item_size }

// Where an item's first byte is, from the start of the outermost record.
spec fn offset_of(records: [Record], item: Item) -> Int {
  require item.record < records.size and item.field < records[item.record].fields.size

  item.start + start_of(records[item.record].fields[item.field], item.index)
}

// Whether a byte belongs to a plain field, at any depth. The others are padding, or are outside.
spec fn is_in_a_field(records: [Record], record: Size, offset: Int) -> Bool {
  decreases record

  record < records.size and any field in records[record].fields {
    index_at(field, offset) is some(index)
      and index < field.item_count()
      and if field.kind is :record(inner) {
        inner < record and is_in_a_field(records, inner, offset - start_of(field, index))
      } else {
        true
      }
  }
}

// Nothing here depends on the order of a value's bytes.
spec fn byte_of(bits: u64, part: Int) -> Int {
  require 0 <= part < 8

  (bits >> (8 * part)) & 0xff
}

// The initial copy is in place before any code runs.
spec fn in_order(startup: Startup) -> [Write] {
  startup.writes_in_copy() + startup.writes_in_code()
}

// Each place that an instance's record declares has a value, so the next rule leaves none out.
pub proof fn every_place_has_a_value(firmware: Firmware, plan: Plan, at: Size, place: Place) {
  require is_sound(firmware, plan) and at < firmware.instances.size

  spec instance = firmware.instances[at]

  claim if is_place(firmware.records, instance.record, place) {
    item_at(firmware.records, instance.record, instance.values, place) is not none
  }

  has_an_item(firmware.records, instance.record, instance.values, place)
}

// Wherever the linker puts things, each byte of each item starts as if its declared value had been
// stored by its field's one rule, with the record that declares the field as self. `addresses.own`
// is any address, so this covers each element of an array.
pub proof fn every_item_starts_as_declared(
  firmware: Firmware,
  plan: Plan,
  addresses: Addresses,
  at: Size,
  place: Place,
  item: Item,
  part: Size,
) {
  require is_sound(firmware, plan) and at < firmware.instances.size

  spec (records, instance) = (firmware.records, firmware.instances[at])

  require item_at(records, instance.record, instance.values, place) == item

  spec (width, rule) =
    (records[item.record].fields[item.field].width, plan.rules[item.record][item.field])

  require part < width.bytes and addresses.knows(item.value.base)
  require if rule is :relative(origin) { addresses.knows(origin.base) }

  spec inner = seen_from(item.start, addresses)

  claim byte_after(records, in_order(plan.startups[at]), addresses, offset_of(records, item) + part)
    == byte_of(rule.store(width, item.value.linked(width, inner), inner), part)

  is_inside(firmware, instance.record, instance.values, place, item)
  stored = rule.store_declared(width, item.value)
  split_loses_nothing(plan.startups[at], records, plan.rules, instance.record, instance.values)
  item_after(
    firmware,
    plan.rules,
    instance.record,
    instance.values,
    in_order(plan.startups[at]),
    addresses,
    place,
    item,
    stored,
    part,
  )
  declared_is_stored(rule, width, item.value, inner)
}

// No write reaches padding, at any depth, or goes outside its record.
pub proof fn every_other_byte_stays_zero(
  firmware: Firmware,
  plan: Plan,
  addresses: Addresses,
  at: Size,
  offset: Int,
) {
  require is_sound(firmware, plan) and at < firmware.instances.size

  spec (records, instance) = (firmware.records, firmware.instances[at])

  require offset >= records[instance.record].size
    or not is_in_a_field(records, instance.record, offset)

  claim every write in in_order(plan.startups[at]) { hit(records, write, offset) is none }
  claim byte_after(records, in_order(plan.startups[at]), addresses, offset) == 0

  split_loses_nothing(plan.startups[at], records, plan.rules, instance.record, instance.values)
  prove every write in in_order(plan.startups[at]) { hit(records, write, offset) is none } by {
    hits_only_fields(firmware, plan.rules, instance.record, instance.values, write, offset)
  }

  untouched(records, in_order(plan.startups[at]), addresses, offset)
}

// The startup's code has no write to a const instance. So all that the rules above say of its bytes
// is true of its definition alone.
pub proof fn nothing_writes_to_a_const_instance(firmware: Firmware, plan: Plan, at: Size) {
  require is_sound(firmware, plan) and at < firmware.instances.size

  spec (instance, startup) = (firmware.instances[at], plan.startups[at])

  require instance.is_const

  claim startup.writes_in_code().is_empty()
  claim every write in startup.writes { startup.is_in_copy(write) }

  prove every write in startup.writes { not write.needs_code() } by {
    pinned_needs_no_code(firmware, plan.rules, instance.record, instance.values, write)
  }
}

// Whatever it holds, and whatever is changed, a const instance adds just its size to each total.
pub proof fn a_const_instance_takes_its_whole_size(firmware: Firmware, plan: Plan, at: Size) {
  require is_sound(firmware, plan) and at < firmware.instances.size

  spec instance = firmware.instances[at]

  require instance.is_const

  spec size = firmware.records[instance.record].size * (instance.length else 1)

  claim prices.instance_today(firmware, instance) == size
  claim prices.instance_planned(firmware, instance, plan.startups[at]) == size
  claim plan.startups[at].flash() == size

  nothing_writes_to_a_const_instance(firmware, plan, at)
}

// An initial copy holds only what C11 takes as a constant: a number, or an address in a member
// that's still a pointer.
pub proof fn every_copied_item_is_a_constant(
  firmware: Firmware,
  plan: Plan,
  at: Size,
  write: Write,
  position: Size,
) {
  require is_sound(firmware, plan) and at < firmware.instances.size
  require plan.startups[at].writes_in_copy().has(write) and position < write.count()

  claim is_constant(write, position, plan.rules)

  instance = firmware.instances[at]
  distance_or_constant(
    firmware.records, plan.rules, instance.record, instance.values, write, position,
  )
}

spec fn is_constant(write: Write, position: Size, rules: [List<Rule>]) -> Bool {
  require position < write.count()

  item = write.item(position)
  item.minus is :nothing
    and (item.plus is :nothing
      or rules.get(write.field.record)?.get(write.field.index) is some(:original))
}
