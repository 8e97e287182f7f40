// What a plan costs, as the README states it. This is only for proofs. It shares no arithmetic with
// the planner, which is proved to agree with it, so keep the two apart however alike they look.
import ./encoding { Rule }
import ./model { Cost, Field, Firmware, Initial, Instance, Record, Target }
import ./startup { Startup, Write }

// Every access to a changed field pays for each word of its value.
pub spec fn extra_cycles(target: Target, records: [Record], rules: [List<Rule>]) -> Int {
  range_list(0, records.size).sum(r => {
    record_cycles(target, records[r].fields, rules.get(r) else [])
  })
}

pub spec fn record_cycles(target: Target, fields: [Field], rules: [Rule]) -> Int {
  range_list(0, fields.size)
    .sum(f => if rules.get(f) is some(:original) { 0 } else { field_cycles(target, fields[f]) })
}

pub spec fn field_cycles(target: Target, field: Field) -> Int {
  usage = field.usage else return 0
  (usage.reads + usage.writes) * cost_of(target, field).cycles * words(target, field)
}

// So does every site in the code.
pub spec fn access_flash(target: Target, records: [Record], rules: [List<Rule>]) -> Int {
  range_list(0, records.size).sum(r => {
    record_flash(target, records[r].fields, rules.get(r) else [])
  })
}

pub spec fn record_flash(target: Target, fields: [Field], rules: [Rule]) -> Int {
  range_list(0, fields.size)
    .sum(f => if rules.get(f) is some(:original) { 0 } else { field_flash(target, fields[f]) })
}

pub spec fn field_flash(target: Target, field: Field) -> Int {
  usage = field.usage else return 0
  usage.sites * cost_of(target, field).bytes * words(target, field)
}

spec fn cost_of(target: Target, field: Field) -> Cost {
  match field.kind {
    :float => target.float
    :pointer => target.pointer
    :boolean | :choice(_) => target.choice
    :signed | :unsigned => target.number
    :record(_) => Cost { cycles: 0, bytes: 0 }
  }
}

spec fn words(target: Target, field: Field) -> Int {
  max(field.width.bytes / target.pointer_size.bytes, 1)
}

// Today, a const instance takes its whole size, and so does any other unless it's all zero.
pub spec fn flash_today(firmware: Firmware) -> Int {
  firmware.instances.sum(instance => instance_today(firmware, instance))
}

pub spec fn instance_today(firmware: Firmware, instance: Instance) -> Int {
  record = firmware.records.get(instance.record) else return 0
  size = record.size * (instance.length else 1)
  if instance.is_const { return size }
  if is_all_zero(firmware.records, instance.record, instance.values) { 0 } else { size }
}

pub spec fn is_all_zero(records: [Record], record: Size, values: [Initial]) -> Bool {
  decreases record

  record < records.size and every f, initial in values {
    f < records[record].fields.size
      and if records[record].fields[f].kind is :record(inner) {
        inner < record
          and every run in initial.runs { is_all_zero(records, inner, run.values.value) }
      } else {
        is_zero(records[record].fields[f], initial)
      }
  }
}

pub spec fn is_zero(field: Field, initial: Initial) -> Bool {
  every at in 0..(field.length else 1) {
    value = initial.leading.get(at) else initial.rest
    value.bits == 0 and value.base is :nothing
  }
}

pub spec fn startup_flash(firmware: Firmware, startups: [Startup]) -> Int {
  range_list(0, min(firmware.instances.size, startups.size))
    .sum(at => instance_planned(firmware, firmware.instances[at], startups[at]))
}

// An instance pays for its copy if it keeps one, and for each write that the startup's code makes.
pub spec fn instance_planned(firmware: Firmware, instance: Instance, startup: Startup) -> Int {
  record = firmware.records.get(instance.record) else return 0
  copy_size = if startup.is_copied { record.size * (instance.length else 1) } else { 0 }
  copy_size + startup.writes.sum(write => if startup.is_in_copy(write) {
    0
  } else {
    write_flash(firmware, instance, write)
  })
}

// A write is a store for each word, inside a loop over the instance's elements, one over those of
// each inner array and one over the items, where there are several. A table's items take flash too.
pub spec fn write_flash(firmware: Firmware, instance: Instance, write: Write) -> Int {
  record = firmware.records.get(write.field.record) else return 0
  field = record.fields.get(write.field.index) else return 0
  target = firmware.target
  (item_count, table_bytes) = match write.contents {
    :repeat(count, _) => (count, 0)
    :table(items) => (items.size, items.size * field.width.bytes)
  }

  element_loop = if (instance.length else 1) > 1 { target.loop_bytes } else { 0 }
  item_loop = if item_count > 1 { target.loop_bytes } else { 0 }
  inner_loops = write.within.count(span => span.count > 1) * target.loop_bytes
  words(target, field) * target.store_bytes + element_loop + inner_loops + item_loop + table_bytes
}
