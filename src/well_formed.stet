// What the reader guarantees of any firmware that it accepts, and the other proofs rely on.
import ./encoding { Rule, Value }
import ./model { Field, Firmware, Initial, Instance, Record, Run }

pub spec fn is_well_formed(firmware: Firmware) -> Bool {
  has_sound_records(firmware)
    and is_visible_throughout(firmware.records)
    and every instance in firmware.instances {
      has_sound_values(firmware.records, instance)
        and if instance.is_const {
          is_pinned(firmware.records, instance.record, instance.values)
        }
    }
}

// Each plain field, at any depth, is pinned unless all of its values have its default's base.
pub spec fn is_pinned(records: [Record], record: Size, values: [Initial]) -> Bool {
  decreases record

  record < records.size and every at, initial in values {
    at < records[record].fields.size
      and if records[record].fields[at].kind is :record(inner) {
        inner < record and every run in initial.runs { is_pinned(records, inner, run.values.value) }
      } else {
        is_pinned_field(records[record].fields[at], initial)
      }
  }
}

pub spec fn is_pinned_field(field: Field, initial: Initial) -> Bool {
  field.pinned_by is not none
    or (initial.rest.base == field.default.base
      and every value in initial.leading { value.base == field.default.base })
}

pub spec fn has_sound_records(firmware: Firmware) -> Bool {
  every r, record in firmware.records {
    is_laid_out(record) and every field in record.fields {
      is_sound_field(firmware, field) and holds_earlier(field, r)
    }
  }
}

// So no record contains itself.
pub spec fn holds_earlier(field: Field, record: Int) -> Bool {
  if field.kind is :record(inner) { inner < record } else { true }
}

// Every field of a record is visible if a visible field holds that record.
pub spec fn is_visible_throughout(records: [Record]) -> Bool {
  every record in records {
    every field in record.fields {
      if field.is_visible and field.kind is :record(inner) {
        inner < records.size and every inside in records[inner].fields { inside.is_visible }
      }
    }
  }
}

pub spec fn has_sound_values(records: [Record], instance: Instance) -> Bool {
  can_start_record(records, instance.record, instance.values)
}

pub spec fn can_start_record(records: [Record], record: Size, values: [Initial]) -> Bool {
  decreases record

  record < records.size
    and values.size == records[record].fields.size
    and every at, initial in values {
      field = records[record].fields[at]
      if field.kind is :record(inner) {
        inner < record
          and are_in_order(initial.runs)
          and end_of_runs(initial.runs) == field.item_count()
          and every run in initial.runs { can_start_record(records, inner, run.values.value) }
      } else {
        can_start(field, initial)
      }
    }
}

// No run is empty, and no two share an element.
pub spec fn are_in_order(runs: [Run]) -> Bool {
  every at, run in runs {
    run.end > 0 and every before in 0..at { runs[before].end < run.end }
  }
}

pub spec fn start_of_run(runs: [Run], at: Int) -> Int {
  if 0 < at <= runs.size { runs[at - 1].end } else { 0 }
}

pub spec fn end_of_runs(runs: [Run]) -> Int { start_of_run(runs, runs.size) }

// Every field is inside the record, and no two share a byte.
pub spec fn is_laid_out(record: Record) -> Bool { are_apart(record.fields, record.size) }

pub spec fn are_apart(fields: [Field], size: Int) -> Bool {
  every at, field in fields {
    end_of(field) <= size and every before in 0..at { end_of(fields[before]) <= field.offset }
  }
}

pub spec fn end_of(field: Field) -> Int { field.offset + field.item_count() * field.item_size }

// A field is as wide as its type, and can hold its default.
pub spec fn is_sound_field(firmware: Firmware, field: Field) -> Bool {
  if field.item_count() == 0 { return false }
  if field.is_plain() and field.item_size != field.width.bytes { return false }
  can_hold(field, field.default) and match field.kind {
    :unsigned | :signed => true
    :boolean => field.width is :one
    :float => field.width is :four | :eight
    :pointer => field.width == firmware.target.pointer_size
    :choice(index) => index < firmware.choices.size and field.width == firmware.choices[index].width
    :record(index) =>
      index < firmware.records.size and field.item_size == firmware.records[index].size
  }
}

// Only a pointer holds an address.
pub spec fn can_hold(field: Field, value: Value) -> Bool {
  field.kind is :pointer or value.base is :nothing
}

pub spec fn can_start(field: Field, initial: Initial) -> Bool {
  initial.leading.size <= field.item_count()
    and can_hold(field, initial.rest)
    and every value in initial.leading { can_hold(field, value) }
}

// Only an integer or a pointer can be subtracted from, and a linker can't flip an address's bits.
pub spec fn suits(field: Field, rule: Rule) -> Bool {
  match rule {
    :original => true
    :relative(origin) => field.kind is :unsigned | :signed | :pointer and can_hold(field, origin)
    :xor(_) => field.kind is not :pointer
  }
}
