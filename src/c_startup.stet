// Writes allzero_startup(), which makes the writes that no initial copy does.
part of c_header

// gcc's optimizer compares each store with those before it, which takes seconds for a long list.
// This stops it from looking any further back, and takes no instructions.
const barrier = "#ifdef __GNUC__\n  __asm__ volatile(\"\" ::: \"memory\");\n#endif\n"
const writes_between_barriers = 32

fn add_startup(edit out: Text, firmware: Firmware, plan: Plan, members: [List<Member>]) {
  proved require is_sound(firmware, plan)

  out.add("\nvoid allzero_startup(void) \{\n")
  for at, batch in statements(firmware, plan, members).chunks(writes_between_barriers).list() {
    if at > 0 { out.add(barrier) }
    for text in batch { out.add(text) }
  }

  out.add("}\n")
}

// Returns a statement for each write that the startup's code makes.
fn statements(firmware: Firmware, plan: Plan, members: [List<Member>]) -> List<Text> {
  proved require is_sound(firmware, plan)

  var found = List<Text>()
  for at, instance in firmware.instances {
    prove if instance.is_const { plan.startups[at].writes_in_code().is_empty() } by {
      guarantees.nothing_writes_to_a_const_instance(firmware, plan, at)
    }

    for write in plan.startups[at].writes_in_code() {
      member = members[write.field.record][write.field.index]
      found.push(statement(firmware, instance, member, write))
    }
  }

  found
}

fn statement(firmware: Firmware, instance: Instance, member: Member, write: Write) -> Text {
  proved require not instance.is_const

  var loops = "", route = Route { element: instance.name }
  if instance.length is some(length) {
    loops.add("for (size_t az_e = 0; az_e < {length}; az_e++) ")
    route.element.add("[az_e]")
  }

  // No option can be hidden by one of these counters, since an option can't start with a digit.
  for depth, span in reverse write.within {
    counter: Text? = if span.count > 1 { "az_{depth}" } else { none }
    if counter is some(name) {
      loops.add("for (size_t {name} = 0; {name} < {span.count}; {name}++) ")
    }

    route.enter(firmware.field(span.field), span.first, counter)
  }

  var place = route.record() + ".{member.name}"
  if write.count() > 1 or write.contents is :table(_) {
    loops.add("for (size_t az_i = 0; az_i < {write.count()}; az_i++) ")
    place.add("[{write.first} + az_i]")
  } else if member.field.length is not none {
    place.add("[{write.first}]")
  }

  match write.contents {
    :repeat(_, stored) => "  {loops}{place} = {literal(firmware, member, stored, route)};\n"
    :table(items) => {
      values = items.map(bits => literal(firmware, member, Stored { bits }, route)).join(", ")
      definition = "static {member_type(firmware, member)} const az_table[] = \{ {values} };"
      "  \{\n    {definition}\n    {loops}{place} = az_table[az_i];\n  }\n"
    }
  }
}
