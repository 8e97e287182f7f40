// Writes allzero_startup(), which makes the writes that no initial copy does.
part of c_header

// gcc's optimizer compares each store with those before it, which takes seconds for a long list.
// This stops it from looking any further back, and takes no instructions.
const barrier = "#ifdef __GNUC__\n  __asm__ volatile(\"\" ::: \"memory\");\n#endif\n"
const writes_between_barriers = 32

fn add_startup(edit out: Text, firmware: Firmware, plan: Plan, members: [List<Member>]) {
  proved require is_sound(firmware, plan)

  out.add("\nvoid allzero_startup(void) \{\n")
  writes = code_writes(firmware, plan)
  for first in 0..writes.size by writes_between_barriers {
    if first > 0 { out.add(barrier) }
    for each in writes[first..].first_items(writes_between_barriers) {
      member = members[each.write.field.record][each.write.field.index]
      add_write(edit out, firmware, each.instance, member, each.write)
    }
  }

  out.add("}\n")
}

data CodeWrite { instance: read Instance, write: Write }

// Returns each write that the startup's code makes, in order.
fn code_writes(firmware: Firmware, plan: Plan) -> List<CodeWrite> {
  proved require is_sound(firmware, plan)

  claim every each in result { not each.instance.is_const }

  var found = List<CodeWrite>()
  for at, instance in firmware.instances {
    prove if instance.is_const { plan.startups[at].writes_in_code().is_empty() } by {
      guarantees.nothing_writes_to_a_const_instance(firmware, plan, at)
    }

    for write in take plan.startups[at].writes_in_code() {
      found.push(CodeWrite { instance, write })
    }
  }

  found
}

fn add_write(edit out: Text, firmware: Firmware, instance: Instance, member: Member, write: Write) {
  proved require not instance.is_const

  var loops = "", route = Route { element: instance.name }
  if instance.length is some(length) {
    loops.add("for (size_t az_e = 0; az_e < {length}; az_e++) ")
    route.element.add("[az_e]")
  }

  // No option can be hidden by one of these counters, since an option can't start with a digit.
  for depth, span in reverse write.within {
    counter: Text? = if span.count > 1 { "az_{depth}" } else { none }
    if counter is some(name) {
      loops.add("for (size_t {name} = 0; {name} < {span.count}; {name}++) ")
    }

    route.enter(firmware.field(span.field), span.first, counter)
  }

  var item = ""
  if write.count() > 1 or write.contents is :table(_) {
    loops.add("for (size_t az_i = 0; az_i < {write.count()}; az_i++) ")
    item = "[{write.first} + az_i]"
  } else if member.field.length is not none {
    item = "[{write.first}]"
  }

  match write.contents {
    :repeat(_, stored) => {
      out.add("  {loops}")
      route.add_to(edit out)
      out.add(".{member.name}{item} = {literal(firmware, member, stored, route)};\n")
    }
    :table(items) => {
      values = items.map(bits => literal(firmware, member, Stored { bits }, route)).join(", ")
      out.add("  \{\n    static {member_type(firmware, member)} const az_table[]")
      out.add(" = \{ {values} };\n    {loops}")
      route.add_to(edit out)
      out.add(".{member.name}{item} = az_table[az_i];\n  }\n")
    }
  }
}
