// Writes the header's types: the choices, the structs, and the assertions on their layout.
part of c_header

// C doesn't fix these sizes. A record's layout needn't show that one is wrong, since padding can
// hide it, and a changed field's member is an integer.
fn add_type_sizes(edit out: Text, firmware: Firmware) {
  out.add(
    "_Static_assert(sizeof(void *) == {firmware.target.pointer_size.bytes}, \"pointer_size\");\n"
  )

  fields = firmware.records.flat_map(record => record.fields)
  for of in Set.of(fields.map(field => Type { kind: field.kind, width: field.width })) {
    if of.kind is not :boolean | :float { continue }
    name = type_name(firmware, of)
    out.add("_Static_assert(sizeof({name}) == {of.width.bytes}, \"the size of {name}\");\n")
  }
}

fn add_choice(edit out: Text, choice: Choice) {
  out.add("\ntypedef {integer_type(choice.width, choice.is_signed)} {choice.name};\n")
  var constants = ""
  for option, code in choice.codes {
    name = c_names.option(choice, option)
    number = if choice.is_signed { signed_literal(code, choice.width) } else { "{code}u" }
    if c_names.is_macro(choice, code) {
      out.add("#define {name} (({choice.name}){number})\n")
    } else {
      constants.add("  {name} = {number},\n")
    }
  }

  if not constants.is_empty() { out.add("enum \{\n{constants}};\n") }
}

fn add_struct(edit out: Text, firmware: Firmware, record: Record, members: [Member]) {
  out.add("\ntypedef struct {record.name} \{\n")
  for member in members {
    // An inner record's own members are volatile. If it were too, its accessors wouldn't take it.
    qualifier = if member.field.is_visible and member.field.is_plain() { " volatile" } else { "" }
    out.add("  {member_type(firmware, member)}{qualifier}")
    out.add(" {member.name}{brackets(member.field.length)};\n")
  }

  out.add("} {record.name};\n")
  out.add("_Static_assert(sizeof({record.name}) == {record.size}, \"max_align\");\n")
  for member in members {
    offset = "offsetof({record.name}, {member.name})"
    out.add("_Static_assert({offset} == {member.field.offset}, \"max_align\");\n")
  }
}

fn member_type(firmware: Firmware, member: Member) -> Text {
  type_name(firmware, Accessors(member.field, member.rule).member)
}

fn type_name(firmware: Firmware, of: Type) -> Text {
  match of.kind {
    :unsigned | :signed => integer_type(of.width, of.kind is :signed)
    :boolean => "bool"
    :float => float_type(of.width)
    :pointer => "void *"
    :choice(index) => firmware.choices[index].name
    :record(index) => firmware.records[index].name
  }
}

fn float_type(width: Width) -> Text {
  if width is :four { "float" } else { "double" }
}

fn integer_type(width: Width, is_signed: Bool = false) -> Text {
  "{if is_signed { "" } else { "u" }}int{8 * width.bytes}_t"
}
