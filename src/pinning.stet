// Finds the fields that a const instance keeps from changing.
//
// A changed pointer is stored as its distance from the default. Unless both have the same base,
// only the startup's code can work that out, and nothing may write to a const instance.
part of reader

fn pin_fields(edit firmware: Firmware) {
  proved require has_sound_records(firmware) and is_visible_throughout(firmware.records)
  proved require every each in firmware.instances { has_sound_values(firmware.records, each) }

  claim is_well_formed(firmware)

  for at, instance in firmware.instances {
    invariant only_pins(old firmware.records, firmware.records)
    invariant every each in firmware.instances { has_sound_values(firmware.records, each) }
    invariant every done in firmware.instances[..at] {
      if done.is_const { is_pinned(firmware.records, done.record, done.values) }
    }

    if not instance.is_const { continue }
    spec before = firmware.records
    pin(edit firmware.records, instance.record, instance.values, at)
    prove every each in firmware.instances {
      keeps(before, firmware.records, each.record, each.values)
    } by {
      pins_only_help(before, firmware.records, each.record, each.values)
    }
  }
}

// Pins each field, at any depth, that has a value with another base than its default.
fn pin(edit records: [Record], record: Size, values: [Initial], instance: Size) {
  proved require can_start_record(records, record, values)

  claim only_pins(old records, records) and is_pinned(records, record, values)

  for index, initial in values {
    invariant only_pins(old records, records)
    invariant every done in 0..index { has_pinned(records, record, done, values[done]) }

    spec before = records
    if records[record].fields[index].kind is :record(inner) {
      for at, run in initial.runs {
        invariant only_pins(before, records)
        invariant every done in 0..at { is_pinned(records, inner, initial.runs[done].values.value) }

        spec earlier = records
        proof pins_only_help(old records, records, inner, run.values.value)
        pin(edit records, inner, run.values.value, instance)

        // Pinning for this run undoes nothing for the others.
        prove every each in initial.runs { keeps(earlier, records, inner, each.values.value) } by {
          pins_only_help(earlier, records, inner, each.values.value)
        }
      }
    } else {
      edit field = records[record].fields[index]
      if field.pinned_by is none and not initial.is_based_on(field.default.base) {
        field.pinned_by = instance
      }
    }

    prove every done in 0..index { has_pinned(records, record, done, values[done]) } by {
      field_stays_pinned(before, records, record, done, values[done])
    }
  }
}
