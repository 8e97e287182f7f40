// Describes a plan for a person: its storage rules, startup writes, costs and check.
import unicode
import ./encoding { Base, Rule, Stored, Value, Width }
import ./model { Field, Firmware, Initial, Instance }
import ./plan { Obstacle, Totals }
import ./search { Outcome }
import ./spelling { brackets, float_text, hex, signed }
import ./startup { Startup }

// `compared` has how many values the check compared in each instance.
pub fn describe(firmware: Firmware, outcome: Outcome, budget: Size, compared: [Int]) -> Text {
  proved require plan.is_sound(firmware, outcome.plan)

  var out =
    "STORAGE RULES (arithmetic wraps at the field's width, and self is the record's address)\n"
  states = default_states(firmware, outcome.plan.rules)
  for at in List.filled_by(states.size, at => at).sorted_by(at => firmware.records[at].position) {
    add_rules(edit out, firmware, outcome, at, states[at])
  }

  out.add("\nSTARTUP WRITES (after memory is zeroed)\n\n")
  for at, instance in firmware.instances {
    add_startup(edit out, firmware, instance, outcome.plan.startups[at])
  }

  out.add("\nCOST\n\n")
  add_cost(edit out, firmware, outcome, budget)

  out.add("\nCHECK (zeroed memory, then the writes, then each value loaded by its rule)\n\n")
  for at, instance in firmware.instances {
    out.add("{title(instance)}: {compared[at].with_noun("value")} as declared\n")
  }

  visible = firmware.records.sum(
    record => record.fields.count(field => field.is_visible and field.is_plain())
  )
  out.add("Passed, with {visible.with_noun("visible field")} in the original encoding.\n")
  out
}

// How a record's defaults are stored, counting those of the records inside it.
data DefaultState { not_zero: List<Text> = [], has_self_pointer: Bool = false }

fn default_states(firmware: Firmware, rules: [List<Rule>]) -> List<DefaultState> {
  var states = List<DefaultState>()
  for r, record in firmware.records {
    var state = DefaultState {}
    for f, field in record.fields {
      if field.kind is :record(inner) {
        if not states[inner].not_zero.is_empty() { state.not_zero.push(field.name) }
        if states[inner].has_self_pointer { state.has_self_pointer = true }
      } else if rules[r][f] is :original {
        if not field.default.is_zero() { state.not_zero.push(field.name) }
      } else if field.default.base is :own {
        state.has_self_pointer = true
      }
    }

    states.push(state)
  }

  states
}

fn add_rules(
  edit out: Text,
  firmware: Firmware,
  outcome: Outcome,
  index: Size,
  state: DefaultState,
) {
  record = firmware.records[index]
  var rows: List<List<Text>> = [["  field", "default", "cycles", "code", "stored as"]]
  for at, field in record.fields {
    rows.push(row(firmware, field, outcome.plan.rules[index][at], outcome.forgone[index][at]))
  }

  out.add("\n{record.name}, {record.size.with_noun("byte")}: the default state is all zero")
  if not state.not_zero.is_empty() { out.add(" except for {state.not_zero.join(", ")}") }
  out.add("\n{unicode.format_table(rows, [:left, :left, :right, :right])}")
  if state.has_self_pointer {
    out.add(
      "  A byte-for-byte copy of this record would move its relative pointers, even null ones.\n"
    )
  }
}

fn row(firmware: Firmware, field: Field, rule: Rule, forgone: Int) -> List<Text> {
  name = "  {field.name}{brackets(field.length)}"
  if field.kind is :record(inner) {
    return [name, "", "", "", "see {firmware.records[inner].name}"]
  }

  default = value_text(firmware, field, field.default)
  if rule is :original {
    return [name, default, "", "", "unchanged: {why_unchanged(firmware, field, forgone)}"]
  }

  added = plan.overhead(firmware.target, field)
  [name, default, "{added.cycles}", "{added.code_bytes}", rule_text(firmware, field, rule)]
}

fn why_unchanged(firmware: Firmware, field: Field, forgone: Int) -> Text {
  if plan.obstacle(field) is some(obstacle) { return obstacle_text(firmware, obstacle) }
  if forgone <= 0 { return "changing it alone saves no flash" }
  cycles = plan.overhead(firmware.target, field).cycles
  "saving {forgone.with_noun("byte")} would take {cycles} more cycles"
}

fn obstacle_text(firmware: Firmware, obstacle: Obstacle) -> Text {
  match obstacle {
    :visible => "visible"
    :visible_in(id) => "visible in {firmware.records[id.record].name}.{firmware.field(id).name}"
    :already_zero => "its default is already zero"
    :pointed_at => "a declared pointer points at it"
    :uncounted => "it has no access counts"
    :pinned_by(at) => "it would take a write to a const instance ({firmware.instances[at].name})"
  }
}

fn rule_text(firmware: Firmware, field: Field, rule: Rule) -> Text {
  match rule {
    :original => "value"
    :relative(origin) => {
      distance = value_text(firmware, field, origin)
      if distance.strip_prefix("-") is some(size) { return "value + {size}" }
      if distance.contains("+") { "value - ({distance})" } else { "value - {distance}" }
    }
    :xor(pattern) => match field.kind {
      :boolean => "value xor 1: false=1 true=0"
      :choice(index) => {
        codes = firmware.choices[index].codes.map((name, code) => "{name}={code ^ pattern}")
        "value xor {pattern}: {codes.join(" ")}"
      }
      else => "bits xor {hex(pattern, field.width)}"
    }
  }
}

fn add_startup(edit out: Text, firmware: Firmware, instance: Instance, startup: Startup) {
  out.add("{title(instance)}: {startup_summary(instance, startup)}\n")
  for write in startup.writes {
    field = firmware.field(write.field)
    out.add("  +{"{write.offset(firmware)}".pad_end(4)} ")
    var values: [Initial] = instance.values
    for span in reverse write.within {
      out.add("{items_text(firmware.field(span.field), span.first, span.count)}.")
      values = values[span.field.index].element(span.first)
    }

    out.add("{items_text(field, write.first, write.count())} = ")
    match write.contents {
      :repeat(_, stored) => {
        declared = value_text(firmware, field, values[write.field.index].item(write.first))
        out.add("{stored_text(firmware, field.width, stored)}, which loads as {declared}")
      }
      :table(items) => out.add("[{items.map(bits => hex(bits, field.width)).join(", ")}]")
    }

    out.add(
      if startup.is_copied and not startup.is_in_copy(write) { ", after the copy\n" } else { "\n" }
    )
  }
}

fn startup_summary(instance: Instance, startup: Startup) -> Text {
  flash = "{startup.flash().with_noun("byte")} of flash"
  if instance.is_const { return "constant, at {flash}" }
  if startup.writes.is_empty() { return "nothing to write" }
  opening = if startup.is_copied { "an initial copy is smallest, at " } else { "" }
  "{opening}{flash}{if instance.length is none { "" } else { ", to write in each element" }}"
}

fn items_text(field: Field, first: Size, count: Size) -> Text {
  if field.length is none { return field.name }
  if count == 1 { return "{field.name}[{first}]" }
  "{field.name}[{first} to {first + count - 1}]"
}

fn add_cost(edit out: Text, firmware: Firmware, outcome: Outcome, budget: Size) {
  Totals { today, planned, cycles } = outcome.plan.totals(firmware)
  var rows: List<List<Text>> = [["bytes of flash", "today", "planned"]]
  if today.constants > 0 {
    rows.push(cost_row("  constants", today.constants, planned.constants))
  }

  rows += [
    cost_row("  initial copies", today.copies, planned.copies),
    cost_row("  startup writes", today.startup_code, planned.startup_code),
    cost_row("  code at accesses", today.access_code, planned.access_code),
    cost_row("  total", today.total(), planned.total()),
  ]

  out.add(unicode.format_table(rows, [:left, :right, :right]))
  saved = today.total() - planned.total()
  out.add("Saves {saved.with_noun("byte")} for {Int(cycles).with_noun("extra cycle")}, ")
  out.add("out of a budget of {budget.with_commas()}.\n")
  out.add(
    if outcome.is_best {
      "No other set of changes within the budget saves more.\n"
    } else {
      "A record has too many fields and unlike instances to try every set of changes.\n"
    }
  )
}

fn cost_row(label: Str, today: Int, planned: Int) -> List<Text> {
  [label, today.with_commas(), planned.with_commas()]
}

fn title(instance: Instance) -> Text { "{instance.name}{brackets(instance.length)}" }

fn stored_text(firmware: Firmware, width: Width, stored: Stored) -> Text {
  is_negative = signed(stored.bits, :eight) < 0
  var text = hex(if is_negative { stored.bits & width.mask } else { stored.bits }, width)
  if stored.plus is not :nothing { text.add(" + {base_text(firmware, stored.plus)}") }
  if stored.minus is not :nothing { text.add(" - {base_text(firmware, stored.minus)}") }
  text
}

fn base_text(firmware: Firmware, base: Base) -> Text {
  match base {
    :nothing => "0"
    :own => "self"
    :symbol(index) => "&{firmware.symbol_name(index)}"
  }
}

fn value_text(firmware: Firmware, field: Field, value: Value) -> Text {
  if value.base is not :nothing {
    base = base_text(firmware, value.base)
    offset = signed(value.bits, :eight)
    if offset < 0 { return "{base} - {-offset}" }
    return if offset == 0 { base } else { "{base} + {offset}" }
  }

  match field.kind {
    :unsigned => "{value.bits}"
    :signed => "{signed(value.bits, field.width)}"
    :boolean => "{value.bits == 1}"
    :float => float_text(value.bits, field.width)
    :pointer => if value.bits == 0 { "null" } else { hex(value.bits, field.width) }
    :choice(index) => firmware.choices[index].option_name(value.bits)
    :record(_) => panic("only a plain field has a value")
  }
}
