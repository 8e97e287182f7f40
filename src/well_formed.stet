// What the reader guarantees of any firmware that it accepts, and the other proofs rely on.
import ./encoding { Rule, Value }
import ./model { Field, Firmware, Initial, Instance, Record }

pub spec fn is_well_formed(firmware: Firmware) -> Bool {
  has_sound_records(firmware)
    and every instance in firmware.instances { has_sound_values(firmware.records, instance) }
}

pub spec fn has_sound_records(firmware: Firmware) -> Bool {
  every record in firmware.records {
    is_laid_out(record) and every field in record.fields { is_sound_field(firmware, field) }
  }
}

pub spec fn has_sound_values(records: [Record], instance: Instance) -> Bool {
  instance.record < records.size
    and instance.values.size == records[instance.record].fields.size
    and every at, initial in instance.values {
      can_start(records[instance.record].fields[at], initial)
    }
}

// Every field is inside the record, and no two share a byte.
pub spec fn is_laid_out(record: Record) -> Bool { are_apart(record.fields, record.size) }

pub spec fn are_apart(fields: [Field], size: Int) -> Bool {
  every at, field in fields {
    end_of(field) <= size and every before in 0..at { end_of(fields[before]) <= field.offset }
  }
}

pub spec fn end_of(field: Field) -> Int { field.offset + field.item_count() * field.item_size }

// A field is as wide as its type, and can hold its default.
pub spec fn is_sound_field(firmware: Firmware, field: Field) -> Bool {
  if field.is_plain() and field.item_size != field.width.bytes { return false }
  can_hold(field, field.default) and match field.kind {
    :unsigned | :signed => true
    :boolean => field.width is :one
    :float => field.width is :four | :eight
    :pointer => field.width == firmware.target.pointer_size
    :choice(index) => index < firmware.choices.size and field.width == firmware.choices[index].width
    :record(index) =>
      index < firmware.records.size and field.item_size == firmware.records[index].size
  }
}

// Only a pointer holds an address.
pub spec fn can_hold(field: Field, value: Value) -> Bool {
  field.kind is :pointer or value.base is :nothing
}

pub spec fn can_start(field: Field, initial: Initial) -> Bool {
  initial.leading.size <= field.item_count()
    and can_hold(field, initial.rest)
    and every value in initial.leading { can_hold(field, value) }
}

// Only an integer or a pointer can be subtracted from, and a linker can't flip an address's bits.
pub spec fn suits(field: Field, rule: Rule) -> Bool {
  match rule {
    :original => true
    :relative(origin) => field.kind is :unsigned | :signed | :pointer and can_hold(field, origin)
    :xor(_) => field.kind is not :pointer
  }
}
