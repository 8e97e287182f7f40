// Finds the writes that take an instance from zeroed memory to its initial state.
part write_lemmas

import ./encoding { Rule, Stored }
import ./model { Field, FieldId, Firmware, Initial, Instance, Record, Run }
import ./places { Item, Place, item_at, run_at }
import ./prices
import ./sharing { is_from, makes, spread }
import ./well_formed { can_start, can_start_record, has_sound_values, start_of_run, suits }

// Sets some items of one plain field, starting at `first`, in every element of an instance. If the
// field is in an inner record, `within` has the elements on the way to it, the innermost first.
pub data Write { field: FieldId, first: Size, contents: Contents, within: List<Span> = [] }

// Some neighboring elements of a field that holds records.
pub data Span { field: FieldId, first: Size, count: Size }

pub type Contents = repeat(count: Size, Stored) | table(List<u64>)

pub fn Write.count(self) -> Size {
  match @contents {
    :repeat(count, _) => count
    :table(items) => items.size
  }
}

// Returns what's written to the item at `first + position`.
pub fn Write.item(self, position: Size) -> Stored {
  match @contents {
    :repeat(_, stored) => stored
    :table(items) => Stored { bits: items[position] }
  }
}

// Returns where its first item is, from the start of the instance's element.
pub fn Write.offset(self, firmware: Firmware) -> Int {
  firmware.field(@field).offset_of(@first)
    + @within.sum(span => firmware.field(span.field).offset_of(span.first))
}

pub spec fn Write.covers(self, index: Int) -> Bool { @first <= index < @first + @count() }

// Whether the writes are all to this field, and turn zeroed items into these in any order.
spec fn produce(writes: [Write], field: FieldId, items: [Stored]) -> Bool {
  every write in writes {
    write.field == field and write.within.is_empty() and agrees(write, items)
  } and is_covered(writes, items)
}

pub spec fn agrees(write: Write, items: [Stored]) -> Bool {
  write.count() > 0
    and write.first + write.count() <= items.size
    and every position in 0..write.count() { write.item(position) == items[write.first + position] }
}

spec fn is_covered(writes: [Write], items: [Stored]) -> Bool {
  every at, item in items {
    item.is_zero() or any write in writes { write.covers(at) }
  }
}

// What each of a field's items has to hold at startup.
pub spec fn stored_items(field: Field, rule: Rule, initial: Initial) -> [Stored] {
  require suits(field, rule) and can_start(field, initial)

  range_list(0, field.item_count()).map(at => rule.store_declared(field.width, initial.item(at)))
}

pub spec fn all_suit(records: [Record], rules: [List<Rule>]) -> Bool {
  rules.size == records.size and every r, record in records {
    rules[r].size == record.fields.size
      and every f, field in record.fields { suits(field, rules[r][f]) }
  }
}

// What an item has to hold at startup, unless its rule doesn't suit it.
pub spec fn stored_item(records: [Record], rules: [List<Rule>], item: Item) -> Stored? {
  field = try (try records.get(item.record)).fields.get(item.field)
  rule = try (try rules.get(item.record)).get(item.field)
  if rule is :xor(_) and item.value.base is not :nothing { return none }
  rule.store_declared(field.width, item.value)
}

// Whether the writes turn a zeroed record into one with these values, at any depth, in any order.
pub spec fn produce_all(
  writes: [Write],
  records: [Record],
  rules: [List<Rule>],
  record: Size,
  values: [Initial],
) -> Bool {
  every write in writes { is_right(write, records, rules, record, values) } and every place: Place {
    if needs_write(place, records, rules, record, values) {
      any write in writes { write.sets(place) }
    }
  }
}

// The same, for a range of the record's fields.
spec fn produce_fields(
  writes: [Write],
  first: Int,
  end: Int,
  records: [Record],
  rules: [List<Rule>],
  record: Size,
  values: [Initial],
) -> Bool {
  every write in writes { is_right(write, records, rules, record, values) } and every place: Place {
    if first <= place.outer_field() < end and needs_write(place, records, rules, record, values) {
      any write in writes { write.sets(place) }
    }
  }
}

pub spec fn needs_write(
  place: Place,
  records: [Record],
  rules: [List<Rule>],
  record: Size,
  values: [Initial],
) -> Bool {
  item_at(records, record, values, place) is some(item)
    and stored_item(records, rules, item) is some(stored)
    and not stored.is_zero()
}

// Whether the write stays in its field, and sets each item that it reaches as that's declared.
pub spec fn is_right(
  write: Write,
  records: [Record],
  rules: [List<Rule>],
  record: Size,
  values: [Initial],
) -> Bool {
  decreases write.within.size

  id = write.within.last()?.field else write.field
  if id.record != record or record >= min(records.size, rules.size) { return false }
  if id.index >= min(records[record].fields.size, min(rules[record].size, values.size)) {
    return false
  }

  (field, rule, initial) =
    (records[record].fields[id.index], rules[record][id.index], values[id.index])
  if write.within.last() is some(span) {
    field.kind is :record(inner)
      and span.count > 0
      and span.end() <= field.item_count()
      and every at, run in initial.runs {
        if span.meets(initial.runs, at) {
          is_right(write.inside(), records, rules, inner, run.values.value)
        }
      }
  } else {
    field.is_plain()
      and suits(field, rule)
      and can_start(field, initial)
      and agrees(write, stored_items(field, rule, initial))
  }
}

pub spec fn Write.sets(self, place: Place) -> Bool {
  match place {
    :item(field, index) => @within.is_empty() and @field.index == field and @covers(index)
    :inside(field, index, rest) => @within.last() is some(span)
      and span.field.index == field
      and span.first <= index < span.end()
      and @inside().sets(rest)
  }
}

// The same write, as each element of its outermost span sees it.
pub spec fn Write.inside(self) -> Write {
  Write { ..self, within: @within[..max(@within.size - 1, 0)] }
}

pub spec fn Span.end(self) -> Int { @first + @count }

pub spec fn Span.meets(self, runs: [Run], at: Int) -> Bool {
  0 <= at < runs.size and start_of_run(runs, at) < @end() and @first < runs[at].end
}

// A linker can put a pointer in initial data, but can't be relied on to work out a distance.
pub fn Write.needs_code(self) -> Bool { @contents is :repeat(_, stored) and stored.is_distance }

// How an instance starts. If that takes less flash, it keeps an initial copy, which then makes all
// of the writes that don't need code. A const instance is such a copy, which is read where it lies.
pub data Startup { is_copied: Bool, writes: List<Write>, copy_flash: Size, code_flash: Int }

pub fn Startup.flash(self) -> Int { @copy_flash + @code_flash }

pub fn Startup.is_in_copy(self, write: Write) -> Bool { @is_copied and not write.needs_code() }

pub fn Startup.writes_in_copy(self) -> List<Write> {
  // The linker is never asked for a distance, or to fill an instance that has no copy.
  claim every write in result {
    @is_copied and every position in 0..write.count() { not write.item(position).is_distance }
  }

  @writes.filter(write => @is_in_copy(write))
}

pub fn Startup.writes_in_code(self) -> List<Write> {
  @writes.filter(write => not @is_in_copy(write))
}

// The flash that some writes take in an instance that's zeroed, and in one that's copied.
data CodeFlash { if_zeroed: Int, if_copied: Int }

// `rules` has a rule for each field of each record.
pub fn plan(firmware: Firmware, instance: Instance, rules: [List<Rule>]) -> Startup {
  require instance.record < firmware.records.size

  claim result.flash() == prices.instance_planned(firmware, instance, result)
  claim if instance.is_const { result.is_copied }
  claim if all_suit(firmware.records, rules) and has_sound_values(firmware.records, instance) {
    produce_all(result.writes, firmware.records, rules, instance.record, instance.values)
  }

  var writes = writes_for(firmware, instance, rules)
  writes.sort_by_int(write => write.offset(firmware))
  (size, code) = (firmware.size_of(instance), flash_of(firmware, instance, writes))
  if instance.is_const or size + code.if_copied <= code.if_zeroed {
    Startup { is_copied: true, writes, copy_flash: size, code_flash: code.if_copied }
  } else {
    Startup { is_copied: false, writes, copy_flash: 0, code_flash: code.if_zeroed }
  }
}

// Today, as in C, an instance has a whole initial copy unless it's all zero and isn't const.
pub fn flash_today(firmware: Firmware, instance: Instance) -> Size {
  claim if has_sound_values(firmware.records, instance) {
    result == prices.instance_today(firmware, instance)
  }

  if not instance.is_const and is_all_zero(firmware.records, instance.record, instance.values) {
    0
  } else {
    firmware.size_of(instance)
  }
}

fn is_all_zero(records: [Record], record: Size, values: [Initial]) -> Bool {
  claim if can_start_record(records, record, values) {
    result == prices.is_all_zero(records, record, values)
  }

  for index, initial in values {
    field = records[record].fields[index]
    if field.kind is :record(inner) {
      for run in initial.runs {
        if not is_all_zero(records, inner, run.values.value) { return false }
      }
    } else {
      has_rest = initial.leading.size < field.item_count()
      if initial.leading.any(value => not value.is_zero())
          or (has_rest and not initial.rest.is_zero()) {
        return false
      }
    }
  }

  true
}

fn flash_of(firmware: Firmware, instance: Instance, writes: [Write]) -> CodeFlash {
  claim result.if_zeroed == writes.sum(write => prices.write_flash(firmware, instance, write))
  claim result.if_copied == writes.sum(write => if write.needs_code() {
    prices.write_flash(firmware, instance, write)
  } else {
    0
  })

  var flash = CodeFlash { if_zeroed: 0, if_copied: 0 }
  for write in writes {
    bytes = code_bytes(firmware, instance, write)
    flash.if_zeroed += bytes
    if write.needs_code() { flash.if_copied += bytes }
  }

  flash
}

pub fn code_bytes(firmware: Firmware, instance: Instance, write: Write) -> Int {
  (target, field) = (firmware.target, firmware.field(write.field))
  loops = Int(write.count() > 1)
    + write.within.count(span => span.count > 1)
    + Int(instance.element_count() > 1)
  table_bytes = if write.contents is :table(items) { items.size * field.width.bytes } else { 0 }
  target.words_in(field.width) * target.store_bytes + loops * target.loop_bytes + table_bytes
}

pub fn writes_for(firmware: Firmware, instance: Instance, rules: [List<Rule>]) -> List<Write> {
  record_writes(firmware, instance, rules, instance.record, instance.values)
}

// Returns the writes for one record, which is the instance's element or is somewhere inside it.
fn record_writes(
  firmware: Firmware,
  instance: Instance,
  rules: [List<Rule>],
  record: Size,
  values: [Initial],
) -> List<Write> {
  spec records = firmware.records
  spec is_sound = all_suit(records, rules) and can_start_record(records, record, values)
  claim if is_sound { produce_all(result, records, rules, record, values) }

  var writes = List<Write>()
  for index, field in firmware.records[record].fields {
    invariant if is_sound {
      produce_fields(writes, 0, index, records, rules, record, values)
    }

    id = FieldId { record, index }
    if field.kind is :record(inner) {
      runs = values[index].runs
      by_run = runs.map(run => record_writes(firmware, instance, rules, inner, run.values.value))
      spec inner_writes = by_run
      added = sharing.array_writes(id, runs, by_run)
      prove if is_sound {
        produce_fields(added, index, index + 1, records, rules, record, values)
      } by {
        inner_field_is_produced(added, inner_writes, index, inner, records, rules, record, values)
      }

      writes.append(added)
    } else {
      added = field_writes(firmware, instance, id, rules[record][index], values[index])
      prove if is_sound {
        produce_fields(added, index, index + 1, records, rules, record, values)
      } by {
        plain_field_is_produced(added, index, records, rules, record, values)
      }

      writes.append(added)
    }
  }

  writes
}

fn field_writes(
  firmware: Firmware,
  instance: Instance,
  id: FieldId,
  rule: Rule,
  initial: Initial,
) -> List<Write> {
  spec declared = firmware.field(id)
  claim if suits(declared, rule) and can_start(declared, initial) {
    produce(result, id, stored_items(declared, rule, initial))
  }

  field = firmware.field(id)
  leading = initial.leading.map(value => rule.store_declared(field.width, value))
  rest = rule.store_declared(field.width, initial.rest)
  item_writes(id, leading, rest, field.item_count(), writes => {
    flash_of(firmware, instance, writes).if_zeroed
  })
}

// Returns writes for `count` items, which are `leading` and then copies of `rest`.
fn item_writes(
  field: FieldId,
  leading: [Stored],
  rest: Stored,
  count: Size,
  cost: fn([Write]) -> Int,
) -> List<Write> {
  require leading.size <= count

  claim produce(result, field, leading + range_list(leading.size, count).map(_ => rest))

  var writes = runs(field, leading)
  if table(field, leading) is some(write) and cost([write]) < cost(writes) { writes = [write] }
  if leading.size < count and not rest.is_zero() {
    writes.push(Write { field, first: leading.size, contents: :repeat(count - leading.size, rest) })
  }

  writes
}

// Returns a write for each run of equal items that aren't zero.
fn runs(field: FieldId, items: [Stored]) -> List<Write> {
  claim produce(result, field, items)

  var writes = List<Write>(), first: Size = 0
  for at, item in items {
    invariant first <= at and (at < items.size or first == at)
    invariant produce(writes, field, items[..first])

    if at + 1 < items.size and items[at + 1] == item { continue }
    if not item.is_zero() {
      writes.push(Write { field, first, contents: :repeat(at + 1 - first, item) })
    }

    first = at + 1
  }

  writes
}

// Returns one write for all of the items that aren't zero, unless one of them is an address.
fn table(field: FieldId, items: [Stored]) -> Write? {
  claim if result is some(write) { produce([write], field, items) }

  if not items.all(item => item.is_number()) { return none }
  first = try items.find_where(item => not item.is_zero())
  last = try items.find_last_where(item => not item.is_zero())
  Write { field, first, contents: :table(items[first..last + 1].map(item => item.bits)) }
}
