// Writes a field's getter and setter, from their steps in accessors.stet.
part of c_header

fn add_accessors(edit out: Text, firmware: Firmware, record: Record, member: Member) {
  field = member.field
  (index, item) = if field.length is none { ("", "") } else { (", size_t az_i", "[az_i]") }
  place = "self->{member.name}{item}"
  accessors = Accessors(field, member.rule)
  value = type_name(firmware, accessors.value)
  loaded = expression(firmware, field.width, place, accessors.getter)
  stored = expression(firmware, field.width, "az_value", accessors.setter)
  (getter, setter) = c_names.accessors(record, field)
  out.add("""

    static inline {value} {getter}(const {record.name} *self{index}) \{
      return {loaded};
    }
    static inline void {setter}({record.name} *self{index}, {value} az_value) \{
      {place} = {stored};
    }

    """)
}

// Applies the steps to `input`. Constants are padded to `width`, which doesn't change their type.
fn expression(firmware: Firmware, width: Width, input: Str, steps: [Step]) -> Text {
  var text: Text = input, needs_parentheses = false
  for step in steps {
    operand = if needs_parentheses { "({text})" } else { copy text }
    needs_parentheses = step is :add(_) | :subtract(_) | :xor(_)
    text = match step {
      :cast(to) => "({type_name(firmware, to)}){operand}"
      :bits_to_float(size) =>
        "((union \{ {integer_type(size)} bits; {float_type(size)} value; })\{ {text} }).value"
      :float_to_bits(size) =>
        "((union \{ {float_type(size)} value; {integer_type(size)} bits; })\{ {text} }).bits"
      :add(origin) => "{operand} + ({distance(firmware, width, origin)})"
      :subtract(origin) => "{operand} - ({distance(firmware, width, origin)})"
      :xor(pattern) => "{operand} ^ {hex(pattern, width)}u"
      :hide => "az_hide({text})"
    }
  }

  text
}

fn distance(firmware: Firmware, width: Width, origin: Value) -> Text {
  sum(firmware, width, Stored { bits: origin.bits, plus: origin.base }, () => "self")
}
