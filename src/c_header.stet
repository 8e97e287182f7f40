// Writes a plan as a C header: the records, an accessor pair for each field, and the startup.
part c_accessors, c_initializers, c_startup, c_types, c_values

import ./accessors { Accessors, Step, Type }
import ./c_names { Member }
import ./encoding { Base, Stored, Value, Width }
import ./guarantees
import ./model { Choice, Field, Firmware, Instance, Record }
import ./plan { Plan, is_sound }
import ./spelling { brackets, float_text, hex, hex_float, signed }
import ./startup { Startup, Write }

const opening = """
  // Generated by allzero. Declare each extern before you include this. Define ALLZERO_DEFINE first
  // in one source file, and call allzero_startup() before anything uses an instance.
  #ifndef ALLZERO_H
  #define ALLZERO_H
  #include <math.h>
  #include <stdbool.h>
  #include <stddef.h>
  #include <stdint.h>

  // A compiler may take the sum of an address and a distance to be inside the address's object, and
  // then drop a write through it. This hides where the sum came from.
  static inline uintptr_t az_hide(uintptr_t az_value) \{
  #ifdef __GNUC__
    __asm__("" : "+r"(az_value));
    return az_value;
  #else
    volatile uintptr_t az_hidden = az_value;
    return az_hidden;
  #endif
  }

  """

pub fn generate(firmware: Firmware, plan: Plan) -> Text fails c_names.Clash {
  proved require is_sound(firmware, plan)

  members =
    List.filled_by(plan.rules.size, at => { c_names.members(firmware.records[at], plan.rules[at]) })

  c_names.refuse_clashes(firmware, members)

  var out = "{opening}\n"
  add_type_sizes(edit out, firmware)
  for choice in firmware.choices { add_choice(edit out, choice) }
  for at, record in firmware.records { add_struct(edit out, firmware, record, members[at]) }

  out.add("\nvoid allzero_startup(void);\n")
  for instance in firmware.instances { out.add("extern {variable(firmware, instance)};\n") }
  for at, record in firmware.records {
    for member in members[at] {
      if member.field.is_plain() { add_accessors(edit out, firmware, record, member) }
    }
  }

  out.add("\n#ifdef ALLZERO_DEFINE\n")
  for at, instance in firmware.instances {
    add_definition(edit out, firmware, instance, members, plan.startups[at])
  }

  add_startup(edit out, firmware, plan, members)
  out + "#endif\n#endif\n"
}

fn variable(firmware: Firmware, instance: Instance) -> Text {
  qualifier = if instance.is_const { "const " } else { "" }
  "{qualifier}{firmware.records[instance.record].name} {instance.name}{brackets(instance.length)}"
}
