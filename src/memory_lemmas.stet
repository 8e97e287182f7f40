// Why a startup gives the right bytes in any order: only a write to an item reaches its bytes, and
// every such write has the right value.
part of guarantees

proof fn untouched(records: [Record], writes: [Write], addresses: Addresses, offset: Int) {
  claim if every write in writes { hit(records, write, offset) is none } {
    byte_after(records, writes, addresses, offset) == 0
  }
}

proof fn split_loses_nothing(
  startup: Startup,
  records: [Record],
  rules: [List<Rule>],
  record: Size,
  values: [Initial],
) {
  require produce_all(startup.writes, records, rules, record, values)

  claim produce_all(in_order(startup), records, rules, record, values)
}

proof fn declared_is_stored(rule: Rule, width: Width, value: Value, addresses: Addresses) {
  require rule is not :xor(_) or value.base is :nothing
  require addresses.knows(value.base)
  require if rule is :relative(origin) { addresses.knows(origin.base) }

  claim rule.store_declared(width, value).linked(width, addresses)
    == rule.store(width, value.linked(width, addresses), addresses)

  // Masking a term first doesn't change the low bits of a sum.
  :relative(origin) = rule else return
  (to, from, mask) = (addresses.of(value.base), addresses.of(origin.base), width.mask)
  prove ((((value.bits -% origin.bits) & mask) +% to -% from) & mask)
    == ((((to +% value.bits) & mask) -% ((from +% origin.bits) & mask)) & mask) by bits
}

proof fn item_after(
  firmware: Firmware,
  rules: [List<Rule>],
  record: Size,
  values: [Initial],
  writes: [Write],
  addresses: Addresses,
  place: Place,
  item: Item,
  stored: Stored,
  part: Size,
) {
  spec records = firmware.records

  require has_sound_records(firmware) and can_start_record(records, record, values)
  require every write in writes { is_right(write, records, rules, record, values) }
  require item_at(records, record, values, place) == item
    and stored_item(records, rules, item) == stored

  spec width = records[item.record].fields[item.field].width

  require part < width.bytes and addresses.knows(stored.plus) and addresses.knows(stored.minus)
  require stored.is_zero() or any write in writes { write.sets(place) }

  claim byte_after(records, writes, addresses, offset_of(records, item) + part)
    == byte_of(stored.linked(width, seen_from(item.start, addresses)), part)

  write = writes.last() else return
  only_its_own_item(firmware, rules, record, values, write, place, item, part)
  if not write.sets(place) {
    item_after(
      firmware,
      rules,
      record,
      values,
      writes[..writes.size - 1],
      addresses,
      place,
      item,
      stored,
      part,
    )
  }
}

proof fn only_its_own_item(
  firmware: Firmware,
  rules: [List<Rule>],
  record: Size,
  values: [Initial],
  write: Write,
  place: Place,
  item: Item,
  part: Size,
) {
  decreases record

  spec records = firmware.records

  require has_sound_records(firmware) and can_start_record(records, record, values)
  require is_right(write, records, rules, record, values)
  require item_at(records, record, values, place) == item

  spec width = records[item.record].fields[item.field].width

  require part < width.bytes

  spec (offset, position) = (offset_of(records, item) + part, item.index - write.first)

  claim if write.sets(place) {
    hit(records, write, offset) == Hit { start: item.start, position, part, width }
      and 0 <= position < write.count()
      and stored_item(records, rules, item) == write.item(position)
  } else {
    hit(records, write, offset) is none
  }

  (fields, size) = (records[record].fields, records[record].size)
  written = (write.within.last()?.field else write.field).index
  match place {
    :item(f, index) => only_its_own_index(fields, size, written, f, index, offset)
    :inside(f, index, rest) => {
      :record(inner) = fields[f].kind else return
      at = run_at(values[f].runs, index) else return
      inner_values = values[f].runs[at].values.value
      inner_item = item_at(records, inner, inner_values, rest) else return
      is_inside(firmware, inner, inner_values, rest, inner_item)
      only_its_own_index(fields, size, written, f, index, offset)
      if write.within.last() is some(span) and written == f and span.first <= index < span.end() {
        prove span.meets(values[f].runs, at)
        only_its_own_item(
          firmware,
          rules,
          inner,
          inner_values,
          write.inside(),
          rest,
          inner_item,
          part,
        )
      }
    }
  }
}

// A byte of one item isn't in another item of that field, or in any other field.
proof fn only_its_own_index(
  fields: [Field],
  size: Int,
  other: Size,
  f: Size,
  index: Size,
  offset: Int,
) {
  require are_apart(fields, size) and other < fields.size and f < fields.size
  require index < fields[f].item_count()
  require start_of(fields[f], index) <= offset < start_of(fields[f], index) + fields[f].item_size

  claim index_at(fields[f], offset) == index
  claim if other != f and index_at(fields[other], offset) is some(beyond) {
    beyond >= fields[other].item_count()
  }
}

proof fn ends_in_its_field(field: Field, index: Int) {
  claim if 0 <= index < field.item_count() {
    field.offset <= start_of(field, index)
      and start_of(field, index) + field.item_size <= end_of(field)
  }
}

// An item is inside the outermost record, and its field can hold its value.
proof fn is_inside(firmware: Firmware, record: Size, values: [Initial], place: Place, item: Item) {
  decreases record

  spec records = firmware.records

  require has_sound_records(firmware) and can_start_record(records, record, values)
  require item_at(records, record, values, place) == item

  spec field = records[item.record].fields[item.field]

  claim 0 <= offset_of(records, item) <= records[record].size - field.width.bytes
  claim can_hold(field, item.value)

  match place {
    :item(_, index) => ends_in_its_field(field, index)
    :inside(f, index, rest) => {
      :record(inner) = records[record].fields[f].kind else return
      at = run_at(values[f].runs, index) else return
      inner_values = values[f].runs[at].values.value
      inner_item = item_at(records, inner, inner_values, rest) else return
      is_inside(firmware, inner, inner_values, rest, inner_item)
    }
  }
}

proof fn hits_only_fields(
  firmware: Firmware,
  rules: [List<Rule>],
  record: Size,
  values: [Initial],
  write: Write,
  offset: Int,
) {
  decreases record

  spec records = firmware.records

  require has_sound_records(firmware) and can_start_record(records, record, values)
  require is_right(write, records, rules, record, values)

  claim if hit(records, write, offset) is not none {
    offset < records[record].size and is_in_a_field(records, record, offset)
  }

  f = (write.within.last()?.field else write.field).index
  field = records[record].fields[f]
  index = index_at(field, offset) else return
  ends_in_its_field(field, index)
  if write.within.last() is some(span)
      and span.first <= index < span.end()
      and field.kind is :record(inner) {
    at = run_at(values[f].runs, index) else return
    hits_only_fields(
      firmware,
      rules,
      inner,
      values[f].runs[at].values.value,
      write.inside(),
      offset - start_of(field, index),
    )
  }
}

proof fn distance_or_constant(
  records: [Record],
  rules: [List<Rule>],
  record: Size,
  values: [Initial],
  write: Write,
  position: Size,
) {
  decreases record

  require can_start_record(records, record, values)
    and is_right(write, records, rules, record, values)
  require position < write.count()

  claim write.item(position).is_distance or is_constant(write, position, rules)

  if write.within.last() is some(span) {
    :record(inner) = records[record].fields[span.field.index].kind else return
    runs = values[span.field.index].runs
    at = run_at(runs, span.first) else return
    distance_or_constant(records, rules, inner, runs[at].values.value, write.inside(), position)
  }
}

proof fn pinned_needs_no_code(
  firmware: Firmware,
  rules: [List<Rule>],
  record: Size,
  values: [Initial],
  write: Write,
) {
  decreases record

  spec records = firmware.records

  require has_sound_rules(firmware, rules) and can_start_record(records, record, values)
  require is_pinned(records, record, values) and is_right(write, records, rules, record, values)

  claim not write.needs_code()

  if write.within.last() is some(span) {
    :record(inner) = records[record].fields[span.field.index].kind else return
    runs = values[span.field.index].runs
    at = run_at(runs, span.first) else return
    pinned_needs_no_code(firmware, rules, inner, runs[at].values.value, write.inside())
  }
}

proof fn has_an_item(records: [Record], record: Size, values: [Initial], place: Place) {
  decreases record

  require can_start_record(records, record, values)

  claim if is_place(records, record, place) { item_at(records, record, values, place) is not none }

  if is_place(records, record, place) and place is :inside(f, index, rest) {
    :record(inner) = records[record].fields[f].kind else return
    at = run_at(values[f].runs, index) else return
    has_an_item(records, inner, values[f].runs[at].values.value, rest)
  }
}
