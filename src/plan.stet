// What changing a field means and costs, and the plan that follows from a set of changes.
import ./encoding { Rule }
import ./model { Field, FieldId, Firmware, Instance, Record, Target }
import ./prices
import ./startup { Startup, all_suit, produce_all }
import ./well_formed { can_hold, is_well_formed, suits }

// Why a field's storage can't change, whatever the budget.
pub type Obstacle =
  | visible
  | visible_in(outer: FieldId)
  | already_zero
  | pointed_at
  | uncounted
  | pinned_by(instance: Size)

// If there are several, it's the first of these that the report gives.
pub fn obstacle(field: Field) -> Obstacle? {
  if field.is_visible {
    return if field.visible_in is some(outer) { :visible_in(outer) } else { :visible }
  }

  if field.default.is_zero() { return :already_zero }
  if field.is_pointed_at { return :pointed_at }
  if field.usage is none { return :uncounted }
  if field.pinned_by is some(instance) { return :pinned_by(instance) }
  none
}

// Returns the rule that stores a field's default as zero, if the field may have one.
pub fn changed_rule(field: Field) -> Rule {
  claim if field.is_visible { result is :original }
  claim (result is :original) == (obstacle(field) is not none)
  claim if result is not :original and (field.kind is :pointer or field.default.base is :nothing) {
    result.store_declared(field.width, field.default).is_zero()
  }

  if obstacle(field) is not none { return :original }
  match field.kind {
    :unsigned | :signed | :pointer => :relative(field.default)
    // Subtracting floats would round, so a float's bits are flipped, like those of a choice.
    :boolean | :choice(_) | :float => :xor(field.default.bits)
    :record(_) => panic("only a plain field has a default")
  }
}

// What a change adds to all of the accesses, and to the code that makes them.
pub data Overhead { cycles: i128, code_bytes: Int }

pub fn overhead(target: Target, field: Field) -> Overhead {
  claim result.cycles == prices.field_cycles(target, field)
  claim result.code_bytes == prices.field_flash(target, field)

  usage = field.usage else panic("only a field with access counts can change")
  cost = match field.kind {
    :unsigned | :signed => target.number
    :boolean | :choice(_) => target.choice
    :float => target.float
    :pointer => target.pointer
    :record(_) => panic("only a plain field has access counts")
  }

  words = target.words_in(field.width)
  Overhead {
    cycles: i128(usage.reads + usage.writes) * cost.cycles * words,
    code_bytes: Int(usage.sites) * cost.bytes * words,
  }
}

// There's a rule for each field of each record, and a startup for each instance.
pub data Plan { rules: List<List<Rule>>, startups: List<Startup> }

// `changes` says whether to change each field of each record.
pub fn Plan.new(firmware: Firmware, changes: [List<Bool>]) -> Plan {
  require changes.size == firmware.records.size

  claim leaves_visible_fields(firmware, result)
  claim if is_well_formed(firmware) { is_sound(firmware, result) }

  rules = List.filled_by(changes.size, at => rules_for(firmware.records[at], changes[at]))
  var startups = List<Startup>()
  prove if is_well_formed(firmware) {
    has_sound_rules(firmware, rules) and all_suit(firmware.records, rules)
  }

  for at, instance in firmware.instances {
    invariant startups.size == at
    invariant if is_well_formed(firmware) {
      every done in 0..at {
        starts(firmware, rules, firmware.instances[done], startups[done])
      }
    }

    startups.push(startup.plan(firmware, instance, rules))
  }

  Plan { rules, startups }
}

fn rules_for(record: Record, changes: [Bool]) -> List<Rule> {
  List.filled_by(record.fields.size, at => {
    if changes[at] { changed_rule(record.fields[at]) } else { Rule.original }
  })
}

pub spec fn leaves_visible_fields(firmware: Firmware, plan: Plan) -> Bool {
  plan.rules.size == firmware.records.size and every r, record in firmware.records {
    plan.rules[r].size == record.fields.size and every f, field in record.fields {
      if field.is_visible { plan.rules[r][f] is :original }
    }
  }
}

// What's proved of every plan. guarantees.stet draws the rules that users rely on from this.
pub spec fn is_sound(firmware: Firmware, plan: Plan) -> Bool {
  is_well_formed(firmware)
    and has_sound_rules(firmware, plan.rules)
    and plan.startups.size == firmware.instances.size
    and every at, instance in firmware.instances {
      starts(firmware, plan.rules, instance, plan.startups[at])
    }
}

pub spec fn has_sound_rules(firmware: Firmware, rules: [List<Rule>]) -> Bool {
  rules.size == firmware.records.size and every r, record in firmware.records {
    rules[r].size == record.fields.size
      and every f, field in record.fields { is_sound_rule(field, rules[r][f]) }
  }
}

pub spec fn is_sound_rule(field: Field, rule: Rule) -> Bool {
  can_hold(field, field.default)
    and suits(field, rule)
    and if rule is not :original {
      not field.is_visible
        and not field.is_pointed_at
        and field.pinned_by is none
        and rule.store_declared(field.width, field.default).is_zero()
    }
}

pub spec fn starts(
  firmware: Firmware,
  rules: [List<Rule>],
  instance: Instance,
  startup: Startup,
) -> Bool {
  startup.flash() == prices.instance_planned(firmware, instance, startup)
    and (startup.is_copied or not instance.is_const)
    and produce_all(startup.writes, firmware.records, rules, instance.record, instance.values)
}

// Bytes of flash, by what takes them.
pub data Flash { constants: Int = 0, copies: Int = 0, startup_code: Int = 0, access_code: Int = 0 }

pub fn Flash.for_instances(self) -> Int { @constants + @copies + @startup_code }

pub fn Flash.total(self) -> Int { @for_instances() + @access_code }

fn Flash.add_copy(edit self, instance: Instance, bytes: Size) {
  if instance.is_const { @constants += bytes } else { @copies += bytes }
}

pub data Totals { today: Flash = Flash {}, planned: Flash = Flash {}, cycles: i128 = 0 }

pub fn Plan.totals(self, firmware: Firmware) -> Totals {
  claim result.cycles == prices.extra_cycles(firmware.target, firmware.records, @rules)
  claim result.planned.access_code == prices.access_flash(firmware.target, firmware.records, @rules)
  claim if is_sound(firmware, self) {
    result.today.total() == prices.flash_today(firmware)
      and result.planned.for_instances() == prices.startup_flash(firmware, @startups)
  }

  var totals = Totals {}
  for at, instance in firmware.instances {
    invariant if is_sound(firmware, self) {
      totals.today.total()
          == firmware.instances[..at].sum(done => prices.instance_today(firmware, done))
        and totals.planned.for_instances() == range_list(0, at)
          .sum(done => prices.instance_planned(firmware, firmware.instances[done], @startups[done]))
    }

    totals.today.add_copy(instance, startup.flash_today(firmware, instance))
    totals.planned.add_copy(instance, @startups[at].copy_flash)
    totals.planned.startup_code += @startups[at].code_flash
  }

  for r, record in firmware.records {
    invariant totals.cycles == prices.extra_cycles(firmware.target, firmware.records[..r], @rules)
    invariant totals.planned.access_code
      == prices.access_flash(firmware.target, firmware.records[..r], @rules)

    added = record_overhead(firmware.target, record, @rules[r])
    totals.planned.access_code += added.code_bytes
    totals.cycles += added.cycles
  }

  totals
}

fn record_overhead(target: Target, record: Record, rules: [Rule]) -> Overhead {
  claim result.cycles == prices.record_cycles(target, record.fields, rules)
  claim result.code_bytes == prices.record_flash(target, record.fields, rules)

  var total = Overhead { cycles: 0, code_bytes: 0 }
  for at, field in record.fields {
    invariant total.cycles == prices.record_cycles(target, record.fields[..at], rules)
    invariant total.code_bytes == prices.record_flash(target, record.fields[..at], rules)

    if rules[at] is :original { continue }
    added = overhead(target, field)
    total.code_bytes += added.code_bytes
    total.cycles += added.cycles
  }

  total
}
