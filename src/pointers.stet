// Reads a pointer's address, and marks the fields that pointers name.
part of reader

fn Reader.address(edit self, own_record: Size, target: Indexed, path: [Indexed]) -> Value {
  if target.name.text == "self" {
    _ = checked_index(target, none, may_be_past_end: false)
    return Value { base: :own, bits: u64(@follow(own_record, path)) }
  }

  match @names.get(target.name.text) {
    some(:instance(index)) => {
      (record, length) = (@firmware.instances[index].record, @firmware.instances[index].length)
      element = checked_index(target, length, may_be_past_end: path.is_empty())
      start = element * @firmware.records[record].size
      Value { base: :symbol(index), bits: u64(start + @follow(record, path)) }
    }
    some(:extern(index)) => {
      if target.index is not none or not path.is_empty() {
        fail mistake(target.name, "the layout of {target.name.text} isn't known")
      }

      Value { base: :symbol(@firmware.instances.size + index), bits: 0 }
    }
    else => fail mistake(target.name, "there's no instance or extern named {target.name.text}")
  }
}

// Returns the offset that a pointer's path leads to, in which a missing index means the first
// element. If it ends at a plain field, that's added to `pointed_at`.
fn Reader.follow(edit self, record: Size, path: [Indexed]) -> Size {
  var offset: Size = 0
  for at, id in @fields_along(record, path) {
    field = @firmware.field(id)
    index = checked_index(path[at], field.length, may_be_past_end: at == path.size - 1)
    offset += field.offset + index * field.item_size
    if field.is_plain() { @pointed_at.add(id) }
  }

  offset
}

fn mark_pointed_at(edit firmware: Firmware, fields: Set<FieldId>) {
  proved require has_sound_records(firmware) and is_visible_throughout(firmware.records)
  proved require every each in firmware.instances { has_sound_values(firmware.records, each) }

  claim has_sound_records(firmware) and is_visible_throughout(firmware.records)
  claim every each in firmware.instances { has_sound_values(firmware.records, each) }

  for id in fields {
    invariant only_marks(old firmware.records, firmware.records)

    firmware.records[id.record].fields[id.index].is_pointed_at = true
  }

  prove every each in firmware.instances { has_sound_values(firmware.records, each) } by {
    marks_keep_values(old firmware.records, firmware.records, each.record, each.values)
  }
}

// Whether the records are the same, except for which fields are pointed at.
spec fn only_marks(before: [Record], after: [Record]) -> Bool {
  after.size == before.size and every r, record in before {
    after[r].size == record.size
      and after[r].fields.size == record.fields.size
      and every f, field in record.fields {
        after[r].fields[f] == Field { ..field, is_pointed_at: after[r].fields[f].is_pointed_at }
      }
  }
}

proof fn marks_keep_values(before: [Record], after: [Record], record: Size, values: [Initial]) {
  decreases record

  require only_marks(before, after)

  claim if can_start_record(before, record, values) { can_start_record(after, record, values) }

  prove every inner in 0..record {
    every initial in values {
      every run in initial.runs {
        if can_start_record(before, inner, run.values.value) {
          can_start_record(after, inner, run.values.value)
        }
      }
    }
  } by {
    marks_keep_values(before, after, inner, run.values.value)
  }
}
