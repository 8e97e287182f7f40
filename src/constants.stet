// Finds the fields that a const instance keeps from changing.
part of reader

// A changed pointer is stored as its distance from the default. Unless both have the same base,
// only the startup's code can work that out, and nothing may write to a const instance. So this
// pins each field, at any depth, in which the instance has such a value.
fn pin(edit records: [Record], record: Size, values: [Initial], instance: Size) {
  for index, initial in values {
    edit field = records[record].fields[index]
    if field.kind is :record(inner) {
      for run in initial.runs { pin(edit records, inner, run.values.value, instance) }
    } else if field.pinned_by is none and not initial.is_based_on(field.default.base) {
      field.pinned_by = instance
    }
  }
}
