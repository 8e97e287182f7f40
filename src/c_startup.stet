// Writes allzero_startup(), which makes the writes that no initial copy does.
part of c_header

// gcc's optimizer compares each store with those before it, which takes seconds for a long list.
// This stops it from looking any further back, and takes no instructions.
const barrier = "#ifdef __GNUC__\n  __asm__ volatile(\"\" ::: \"memory\");\n#endif\n"
const writes_between_barriers = 32

fn add_write(edit out: Text, firmware: Firmware, instance: Instance, member: Member, write: Write) {
  proved require not instance.is_const

  var loops = "", route = Route(instance, :looped("az_e"))
  if instance.length is some(length) {
    loops.add("for (size_t az_e = 0; az_e < {length}; az_e++) ")
  }

  // No option can be hidden by one of these counters, since an option can't start with a digit.
  for depth, span in reverse write.within {
    counter: Text? = if span.count > 1 { "az_{depth}" } else { none }
    if counter is some(name) {
      loops.add("for (size_t {name} = 0; {name} < {span.count}; {name}++) ")
    }

    route.enter(firmware.field(span.field), span.first, counter)
  }

  var place = "{route.record()}.{member.name}"
  if write.count() > 1 or write.contents is :table(_) {
    loops.add("for (size_t az_i = 0; az_i < {write.count()}; az_i++) ")
    place.add("[{write.first} + az_i]")
  } else if member.field.length is not none {
    place.add("[{write.first}]")
  }

  match write.contents {
    :repeat(_, stored) => {
      out.add("  {loops}{place} = {literal(firmware, member, stored, route)};\n")
    }
    :table(items) => {
      values = items.map(bits => literal(firmware, member, Stored { bits }, route)).join(", ")
      out.add(
        "  \{\n    static {member_type(firmware, member)} const az_table[] = \{ {values} };\n"
      )
      out.add("    {loops}{place} = az_table[az_i];\n  }\n")
    }
  }
}
