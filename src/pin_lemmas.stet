// Why pinning a field undoes nothing that's known of any instance.
part of reader

// Whether the records are the same, except that more fields may be pinned.
spec fn only_pins(before: [Record], after: [Record]) -> Bool {
  after.size == before.size and every r, record in before {
    after[r].size == record.size
      and after[r].fields.size == record.fields.size
      and every f, field in record.fields {
        pinned_by = after[r].fields[f].pinned_by
        after[r].fields[f] == Field { ..field, pinned_by }
          and (field.pinned_by is none or pinned_by is not none)
      }
  }
}

// What `is_pinned` asks of one field.
spec fn has_pinned(records: [Record], record: Size, index: Int, initial: Initial) -> Bool {
  field = records.get(record)?.fields.get(index) else return false
  :record(inner) = field.kind else return is_pinned_field(field, initial)
  every run in initial.runs { is_pinned(records, inner, run.values.value) }
}

spec fn keeps(before: [Record], after: [Record], record: Size, values: [Initial]) -> Bool {
  (can_start_record(after, record, values) or not can_start_record(before, record, values))
    and (is_pinned(after, record, values) or not is_pinned(before, record, values))
}

proof fn pins_only_help(before: [Record], after: [Record], record: Size, values: [Initial]) {
  decreases record

  require only_pins(before, after)

  claim keeps(before, after, record, values)

  prove every inner in 0..record {
    every initial in values {
      every run in initial.runs { keeps(before, after, inner, run.values.value) }
    }
  } by {
    pins_only_help(before, after, inner, run.values.value)
  }
}

proof fn field_stays_pinned(
  before: [Record],
  after: [Record],
  record: Size,
  index: Int,
  initial: Initial,
) {
  require only_pins(before, after) and has_pinned(before, record, index, initial)

  claim has_pinned(after, record, index, initial)

  :record(inner) = before[record].fields[index].kind else return
  prove every run in initial.runs { keeps(before, after, inner, run.values.value) } by {
    pins_only_help(before, after, inner, run.values.value)
  }
}
