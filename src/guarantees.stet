// What users rely on, proved of every sound plan. No other plan can be printed.
part memory_lemmas

import ./accessors { Accessors }
import ./c_meaning { Machine, accessors_follow_rule, get, set }
import ./encoding { Addresses, Rule, Stored, Value, Width }
import ./model { Field, Firmware, Initial }
import ./plan { Plan, is_sound }
import ./startup { Startup, Write, agrees, fit, produce_all, stored_fields }
import ./well_formed { are_apart, end_of }

// The header's setter stores any value by the field's rule, and its getter then returns that value.
pub proof fn every_value_survives_its_accessors(
  firmware: Firmware,
  plan: Plan,
  r: Size,
  f: Size,
  bits: u64,
  int_size: Width,
  addresses: Addresses,
) {
  require is_sound(firmware, plan)
  require r < firmware.records.size and f < firmware.records[r].fields.size

  spec (field, rule) = (firmware.records[r].fields[f], plan.rules[r][f])

  require bits <= if field.kind is :boolean { 1 } else { field.width.mask }
  require if rule is :relative(origin) { addresses.knows(origin.base) }

  spec machine = Machine { int_size, pointer_size: firmware.target.pointer_size }
  spec stored = rule.store(field.width, bits, addresses)

  claim set(Accessors(field, rule), bits, machine, addresses) == stored
  claim get(Accessors(field, rule), stored, machine, addresses) == bits

  encoding.every_value_survives(rule, field.width, bits, addresses)
  accessors_follow_rule(field, rule, bits, machine, addresses)
  accessors_follow_rule(field, rule, stored, machine, addresses)
}

// The byte at `offset` in a record that was zeroed, and then got these writes in this order.
spec fn byte_after(fields: [Field], writes: [Write], addresses: Addresses, offset: Int) -> Int {
  write = writes.last() else return 0
  if reaches(fields, write, offset) { return written_byte(fields, write, addresses, offset) }
  byte_after(fields, writes[..writes.size - 1], addresses, offset)
}

spec fn reaches(fields: [Field], write: Write, offset: Int) -> Bool {
  field = fields.get(write.field.index) else return false
  start_of(field, write.first) <= offset < start_of(field, write.first + write.count())
}

spec fn written_byte(fields: [Field], write: Write, addresses: Addresses, offset: Int) -> Int {
  require reaches(fields, write, offset)

  field = fields[write.field.index]
  distance = offset - start_of(field, write.first)
  stored = write.item(distance / field.width.bytes)

  // No byte has this value, so nothing can be proved of a symbol that has no address.
  if not addresses.knows(stored.plus) or not addresses.knows(stored.minus) { return -1 }
  byte_of(stored.linked(field.width, addresses), distance % field.width.bytes)
}

spec fn start_of(field: Field, index: Int) -> Int { field.offset + index * field.width.bytes }

// Nothing here depends on the order of a value's bytes.
spec fn byte_of(bits: u64, part: Int) -> Int {
  require 0 <= part < 8

  (bits >> (8 * part)) & 0xff
}

// The initial copy is in place before any code runs.
spec fn in_order(startup: Startup) -> [Write] {
  startup.writes_in_copy() + startup.writes_in_code()
}

// Wherever the linker puts things, each byte of each item starts as if its declared value had been
// stored by its rule. `addresses.own` is any address, so this covers each element of an array.
pub proof fn every_item_starts_as_declared(
  firmware: Firmware,
  plan: Plan,
  addresses: Addresses,
  at: Size,
  f: Size,
  index: Size,
  part: Size,
) {
  require is_sound(firmware, plan) and at < firmware.instances.size

  spec instance = firmware.instances[at]
  spec fields = firmware.records[instance.record].fields

  require f < fields.size and index < fields[f].item_count() and part < fields[f].width.bytes

  spec (field, rule, value) =
    (fields[f], plan.rules[instance.record][f], instance.values[f].item(index))

  require addresses.knows(value.base)
    and if rule is :relative(origin) { addresses.knows(origin.base) }

  claim byte_after(fields, in_order(plan.startups[at]), addresses, start_of(field, index) + part)
    == byte_of(rule.store(field.width, value.linked(field.width, addresses), addresses), part)

  items = stored_fields(fields, plan.rules[instance.record], instance.values)
  split_loses_nothing(plan.startups[at], items)
  item_after(
    fields,
    firmware.records[instance.record].size,
    in_order(plan.startups[at]),
    items,
    addresses,
    f,
    index,
    part,
  )
  declared_is_stored(rule, field.width, value, addresses)
}

// No write reaches padding, or goes outside its record.
pub proof fn every_other_byte_stays_zero(
  firmware: Firmware,
  plan: Plan,
  addresses: Addresses,
  at: Size,
  offset: Int,
) {
  require is_sound(firmware, plan) and at < firmware.instances.size

  spec instance = firmware.instances[at]
  spec record = firmware.records[instance.record]

  require offset >= record.size
    or every field in record.fields { not (field.offset <= offset < end_of(field)) }

  claim every write in in_order(plan.startups[at]) { not reaches(record.fields, write, offset) }
  claim byte_after(record.fields, in_order(plan.startups[at]), addresses, offset) == 0

  split_loses_nothing(
    plan.startups[at],
    stored_fields(record.fields, plan.rules[instance.record], instance.values),
  )
  untouched(record.fields, in_order(plan.startups[at]), addresses, offset)
}

// An initial copy holds only what C11 takes as a constant: a number, or an address in a member
// that's still a pointer.
pub proof fn every_copied_item_is_a_constant(
  firmware: Firmware,
  plan: Plan,
  at: Size,
  write: Write,
  position: Size,
) {
  require is_sound(firmware, plan) and at < firmware.instances.size
  require plan.startups[at].writes_in_copy().has(write) and position < write.count()

  spec (item, rules) = (write.item(position), plan.rules[firmware.instances[at].record])

  claim item.minus is :nothing
  claim item.plus is :nothing or rules.get(write.field.index) is some(:original)

  instance = firmware.instances[at]
  fields = firmware.records[instance.record].fields
  prove plan.startups[at].writes.has(write) and not item.is_distance
  prove write.field.index < fields.size
    and agrees(write, stored_fields(fields, rules, instance.values)[write.field.index])
  prove item == rules[write.field.index].store_declared(
    fields[write.field.index].width,
    instance.values[write.field.index].item(write.first + position),
  )
}
