// Writes a plan as a C header: the records, an accessor pair for each field, and the startup.
import ./accessors { Accessors, Step, Type }
import ./c_names { Member }
import ./encoding { Base, Stored, Value, Width }
import ./guarantees
import ./model { Choice, Field, Firmware, Instance, Record }
import ./plan { Plan, is_sound }
import ./spelling { brackets, float_text, hex, hex_float, signed }
import ./startup { Startup, Write }

const opening = """
  // Generated by allzero. Declare each extern before you include this. Define ALLZERO_DEFINE first
  // in one source file, and call allzero_startup() before anything uses an instance.
  #ifndef ALLZERO_H
  #define ALLZERO_H
  #include <math.h>
  #include <stdbool.h>
  #include <stddef.h>
  #include <stdint.h>

  // A compiler may take the sum of an address and a distance to be inside the address's object, and
  // then drop a write through it. This hides where the sum came from.
  static inline uintptr_t az_hide(uintptr_t az_value) \{
  #ifdef __GNUC__
    __asm__("" : "+r"(az_value));
    return az_value;
  #else
    volatile uintptr_t az_hidden = az_value;
    return az_hidden;
  #endif
  }

  """

// gcc's optimizer compares each store with those before it, which takes seconds for a long list.
// This stops it from looking any further back, and takes no instructions.
const barrier = "#ifdef __GNUC__\n  __asm__ volatile(\"\" ::: \"memory\");\n#endif\n"
const writes_between_barriers = 32

pub fn generate(firmware: Firmware, plan: Plan) -> Text fails c_names.Clash {
  proved require is_sound(firmware, plan)

  members =
    List.filled_by(plan.rules.size, at => { c_names.members(firmware.records[at], plan.rules[at]) })

  c_names.refuse_clashes(firmware, members)

  var out = "{opening}\n"
  add_type_sizes(edit out, firmware)
  for choice in firmware.choices { add_choice(edit out, choice) }
  for at, record in firmware.records { add_struct(edit out, firmware, record, members[at]) }

  out.add("\nvoid allzero_startup(void);\n")
  for instance in firmware.instances { out.add("extern {variable(firmware, instance)};\n") }
  for at, record in firmware.records {
    for member in members[at] {
      if member.field.is_plain() { add_accessors(edit out, firmware, record, member) }
    }
  }

  out.add("\n#ifdef ALLZERO_DEFINE\n")
  for at, instance in firmware.instances {
    add_definition(edit out, firmware, instance, members, plan.startups[at])
  }

  out.add("\nvoid allzero_startup(void) \{\n")
  var write_count = 0
  for at, instance in firmware.instances {
    prove if instance.is_const { plan.startups[at].writes_in_code().is_empty() } by {
      guarantees.nothing_writes_to_a_const_instance(firmware, plan, at)
    }

    for write in plan.startups[at].writes_in_code() {
      if write_count > 0 and write_count % writes_between_barriers == 0 { out.add(barrier) }
      write_count += 1
      add_write(edit out, firmware, instance, members[write.field.record][write.field.index], write)
    }
  }

  out + "}\n#endif\n#endif\n"
}

// C doesn't fix these sizes. A record's layout needn't show that one is wrong, since padding can
// hide it, and a changed field's member is an integer.
fn add_type_sizes(edit out: Text, firmware: Firmware) {
  out.add(
    "_Static_assert(sizeof(void *) == {firmware.target.pointer_size.bytes}, \"pointer_size\");\n"
  )

  fields = firmware.records.flat_map(record => record.fields)
  for of in Set.of(fields.map(field => Type { kind: field.kind, width: field.width })) {
    if of.kind is not :boolean | :float { continue }
    name = type_name(firmware, of)
    out.add("_Static_assert(sizeof({name}) == {of.width.bytes}, \"the size of {name}\");\n")
  }
}

fn add_choice(edit out: Text, choice: Choice) {
  out.add("\ntypedef {integer_type(choice.width, choice.is_signed)} {choice.name};\n")
  var constants = ""
  for option, code in choice.codes {
    name = c_names.option(choice, option)
    number = if choice.is_signed { signed_literal(code, choice.width) } else { "{code}u" }
    if c_names.is_macro(choice, code) {
      out.add("#define {name} (({choice.name}){number})\n")
    } else {
      constants.add("  {name} = {number},\n")
    }
  }

  if not constants.is_empty() { out.add("enum \{\n{constants}};\n") }
}

fn add_struct(edit out: Text, firmware: Firmware, record: Record, members: [Member]) {
  out.add("\ntypedef struct {record.name} \{\n")
  for member in members {
    // An inner record's own members are volatile. If it were too, its accessors wouldn't take it.
    qualifier = if member.field.is_visible and member.field.is_plain() { " volatile" } else { "" }
    out.add("  {member_type(firmware, member)}{qualifier}")
    out.add(" {member.name}{brackets(member.field.length)};\n")
  }

  out.add("} {record.name};\n")
  out.add("_Static_assert(sizeof({record.name}) == {record.size}, \"max_align\");\n")
  for member in members {
    offset = "offsetof({record.name}, {member.name})"
    out.add("_Static_assert({offset} == {member.field.offset}, \"max_align\");\n")
  }
}

fn member_type(firmware: Firmware, member: Member) -> Text {
  type_name(firmware, Accessors(member.field, member.rule).member)
}

fn type_name(firmware: Firmware, of: Type) -> Text {
  match of.kind {
    :unsigned | :signed => integer_type(of.width, of.kind is :signed)
    :boolean => "bool"
    :float => float_type(of.width)
    :pointer => "void *"
    :choice(index) => firmware.choices[index].name
    :record(index) => firmware.records[index].name
  }
}

fn float_type(width: Width) -> Text {
  if width is :four { "float" } else { "double" }
}

fn integer_type(width: Width, is_signed: Bool = false) -> Text {
  "{if is_signed { "" } else { "u" }}int{8 * width.bytes}_t"
}

fn add_accessors(edit out: Text, firmware: Firmware, record: Record, member: Member) {
  field = member.field
  (index, item) = if field.length is none { ("", "") } else { (", size_t az_i", "[az_i]") }
  place = "self->{member.name}{item}"
  accessors = Accessors(field, member.rule)
  value = type_name(firmware, accessors.value)
  loaded = expression(firmware, field.width, place, accessors.getter)
  stored = expression(firmware, field.width, "az_value", accessors.setter)
  (getter, setter) = c_names.accessors(record, field)
  out.add("""

    static inline {value} {getter}(const {record.name} *self{index}) \{
      return {loaded};
    }
    static inline void {setter}({record.name} *self{index}, {value} az_value) \{
      {place} = {stored};
    }

    """)
}

// Applies the steps to `input`. Constants are padded to `width`, which doesn't change their type.
fn expression(firmware: Firmware, width: Width, input: Str, steps: [Step]) -> Text {
  var text: Text = input, needs_parentheses = false
  for step in steps {
    operand = if needs_parentheses { "({text})" } else { copy text }
    needs_parentheses = step is :add(_) | :subtract(_) | :xor(_)
    text = match step {
      :cast(to) => "({type_name(firmware, to)}){operand}"
      :bits_to_float(size) =>
        "((union \{ {integer_type(size)} bits; {float_type(size)} value; })\{ {text} }).value"
      :float_to_bits(size) =>
        "((union \{ {float_type(size)} value; {integer_type(size)} bits; })\{ {text} }).bits"
      :add(origin) => "{operand} + ({distance(firmware, width, origin)})"
      :subtract(origin) => "{operand} - ({distance(firmware, width, origin)})"
      :xor(pattern) => "{operand} ^ {hex(pattern, width)}u"
      :hide => "az_hide({text})"
    }
  }

  text
}

fn distance(firmware: Firmware, width: Width, origin: Value) -> Text {
  sum(firmware, width, Stored { bits: origin.bits, plus: origin.base }, "self")
}

// The way from an instance's element to a record that's inside it, or is the element itself.
data Route {
  element: Text,
  members: Text = "",
  offset: Size = 0,
  loop_offsets: Text = "",  // What each loop on the way adds to the offset.
}

fn Route.address(self) -> Text { "&{@element}{@members}" }

// With a loop's counter, it goes to the element that's so many after `index`.
fn Route.enter(edit self, field: Field, index: Size, counter: Str? = none) {
  @members.add(".{field.name}")
  @offset += field.offset_of(index)
  if counter is some(name) {
    @members.add("[{index} + {name}]")
    @loop_offsets.add(" + {name} * {field.item_size}")
  } else if field.length is not none {
    @members.add("[{index}]")
  }
}

// Returns a route to each record that a write reaches in one element.
fn routes(firmware: Firmware, element: Str, write: Write) -> List<Route> {
  var reached: List<Route> = [Route { element }]
  for span in reverse write.within {
    reached = reached.flat_map(outer => List.filled_by(span.count, at => {
      var route = copy outer
      route.enter(firmware.field(span.field), span.first + at)
      route
    }))
  }

  reached
}

fn variable(firmware: Firmware, instance: Instance) -> Text {
  qualifier = if instance.is_const { "const " } else { "" }
  "{qualifier}{firmware.records[instance.record].name} {instance.name}{brackets(instance.length)}"
}

fn add_definition(
  edit out: Text,
  firmware: Firmware,
  instance: Instance,
  members: [List<Member>],
  startup: Startup,
) {
  if not startup.is_copied { return out.add("{variable(firmware, instance)};\n") }
  writes = startup.writes_in_copy()

  // C11 has no empty braces, and with no initializer a const instance could be put in RAM.
  if instance.is_const and writes.is_empty() {
    return out.add("{variable(firmware, instance)} = \{0};\n")
  }

  out.add("{variable(firmware, instance)} = \{\n")
  for at in 0..instance.element_count() {
    element = if instance.length is none { "" } else { "[{at}]" }
    var fills = List<Fill>()
    for write in writes {
      member = members[write.field.record][write.field.index]
      for route in take routes(firmware, "{instance.name}{element}", write) {
        fills.push(Fill { path: "{element}{route.members}.{member.name}", route, member, write })
      }
    }

    fills.sort_by_int(fill => fill.route.offset + fill.member.field.offset_of(fill.write.first))
    add_fills(edit out, firmware, fills, from: 0, indent: "  ")
  }

  out.add("};\n")
}

// What one write puts in one plain field of an initial copy. `path` is the field's designator.
data Fill { path: Text, route: Route, member: read Member, write: read Write }

// Adds fills that are in order, and whose paths agree up to `from`. Each array or record is named
// just once, with braces around its parts, since gcc copies all of it each time that it's named.
fn add_fills(edit out: Text, firmware: Firmware, fills: [Fill], from: Size, indent: Str) {
  for group in fills.chunks_by(fill => step_at(fill.path, from)) {
    (first, last) = (group[0], group[group.size - 1])
    var end = from
    while end < first.path.size and step_at(first.path, end) == step_at(last.path, end) {
      end += step_at(first.path, end).size
    }

    out.add("{indent}{first.path[from..end]} = ")
    if end < first.path.size {
      out.add("\{\n")
      add_fills(edit out, firmware, group, end, "{indent}  ")
      out.add("{indent}},\n")
    } else if first.member.field.length is none {
      out.add("{first.value(firmware, 0)},\n")
    } else {
      out.add("\{\n")
      for fill in group {
        for at in 0..fill.write.count() {
          out.add("{indent}  [{fill.write.first + at}] = {fill.value(firmware, at)},\n")
        }
      }

      out.add("{indent}},\n")
    }
  }
}

const step_starts = ascii_set(".[")

// Returns the `.name` or the `[index]` that starts at this position in a designator.
fn step_at(path: Str, at: Size) -> Str {
  path[at..at + 1 + (path[at + 1..].find_in(step_starts) else path.size - at - 1)]
}

fn Fill.value(self, firmware: Firmware, position: Size) -> Text {
  literal(firmware, @member, @write.item(position), @route)
}

fn add_write(edit out: Text, firmware: Firmware, instance: Instance, member: Member, write: Write) {
  proved require not instance.is_const

  var loops = "", route = Route { element: instance.name }
  if instance.length is some(length) {
    loops.add("for (size_t az_e = 0; az_e < {length}; az_e++) ")
    route.element.add("[az_e]")
  }

  // No option can be hidden by one of these counters, since an option can't start with a digit.
  for depth, span in reverse write.within {
    counter: Text? = if span.count > 1 { "az_{depth}" } else { none }
    if counter is some(name) {
      loops.add("for (size_t {name} = 0; {name} < {span.count}; {name}++) ")
    }

    route.enter(firmware.field(span.field), span.first, counter)
  }

  var place = "{route.element}{route.members}.{member.name}"
  if write.count() > 1 or write.contents is :table(_) {
    loops.add("for (size_t az_i = 0; az_i < {write.count()}; az_i++) ")
    place.add("[{write.first} + az_i]")
  } else if member.field.length is not none {
    place.add("[{write.first}]")
  }

  match write.contents {
    :repeat(_, stored) => {
      out.add("  {loops}{place} = {literal(firmware, member, stored, route)};\n")
    }
    :table(items) => {
      values = items.map(bits => literal(firmware, member, Stored { bits }, route)).join(", ")
      out.add(
        "  \{\n    static {member_type(firmware, member)} const az_table[] = \{ {values} };\n"
      )
      out.add("    {loops}{place} = az_table[az_i];\n  }\n")
    }
  }
}

// Returns an expression of the member's type. `route` leads to the member's record.
fn literal(firmware: Firmware, member: Member, stored: Stored, route: Route) -> Text {
  field = member.field
  if member.rule is not :original { return sum(firmware, field.width, stored, route.address()) }
  match field.kind {
    :unsigned => "{stored.bits}u"
    :signed => signed_literal(stored.bits, field.width)
    :boolean => "{stored.bits == 1}"
    :float => float_literal(stored.bits, field.width)
    :choice(index) => {
      choice = firmware.choices[index]
      c_names.option(choice, choice.option_name(stored.bits))
    }
    :pointer => match stored.plus {
      :nothing => "(void *)(uintptr_t){hex(stored.bits, field.width)}u"
      :symbol(index) => "(char *)&{firmware.symbol_name(index)} + {stored.bits}"
      // It starts from the whole element, since C doesn't let a pointer leave an inner record.
      :own => {
        offset = route.offset + signed(stored.bits, :eight)
        "(char *)&{route.element} + {offset}{route.loop_offsets}"
      }
    }
    :record(_) => panic("only a plain field is written")
  }
}

fn sum(firmware: Firmware, width: Width, stored: Stored, own: Str) -> Text {
  var text = "{hex(stored.bits, width)}u"
  if pointer_to(firmware, stored.plus, own) is some(base) { text.add(" + (uintptr_t){base}") }
  if pointer_to(firmware, stored.minus, own) is some(base) { text.add(" - (uintptr_t){base}") }
  text
}

fn pointer_to(firmware: Firmware, base: Base, own: Str) -> Text? {
  match base {
    :nothing => none
    :own => own
    :symbol(index) => "&{firmware.symbol_name(index)}"
  }
}

// C has no negative literals, so it can't spell the least 64-bit number directly.
fn signed_literal(bits: u64, width: Width) -> Text {
  number = signed(bits, width)
  if number == Int.min_value() { "INT64_MIN" } else { "{number}" }
}

// C lets a compiler round a decimal constant twice, or either way. A hexadecimal one needs no
// rounding, and its suffix keeps a compiler's options from reading it as a narrower type.
fn float_literal(bits: u64, width: Width) -> Text {
  text = float_text(bits, width)
  match text[..] {
    "inf" => "INFINITY"
    "-inf" => "-INFINITY"
    "nan" => "NAN"
    else => "{hex_float(bits, width)}{if width is :four { "f" } else { "L" }} /* {text} */"
  }
}
