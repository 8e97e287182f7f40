// Reads defaults and initial values, once every name and offset is known.
part of reader

fn Reader.add_defaults(edit self, record: Size, declared: syntax.Record) {
  claim if succeeds and has_sound_records(old @firmware) { has_sound_records(@firmware) }

  for index, field in declared.fields {
    invariant if has_sound_records(old @firmware) { has_sound_records(@firmware) }

    if field.default is some(literal) {
      value = @value(record, @firmware.records[record].fields[index], literal)
      @firmware.records[record].fields[index].default = value
    } else if @firmware.records[record].fields[index].kind is :choice(choice)
        and not @firmware.choices[choice].codes.any((_, code) => code == 0) {
      fail mistake(field.name, "{field.name.text} needs a default, since none of its options is 0")
    }
  }
}

fn Reader.add_values(edit self, index: Size, declared: syntax.Instance) {
  proved require has_sound_records(@firmware)

  claim @firmware.instances.size == (old @firmware.instances).size
  claim if succeeds {
    has_sound_values(@firmware.records, @firmware.instances[index])
  }

  claim every at, other in old @firmware.instances {
    at == index or identical(@firmware.instances[at], other)
  }

  record = @firmware.instances[index].record
  fields = @firmware.records[record].fields
  var values = fields.map(field => Initial { rest: field.default }), seen = Set<Size>()
  for (name, initializer) in declared.values {
    at = @field_index(record, name)
    if seen.has(at) { fail mistake(name, "{name.text} is set twice") }
    seen.add(at)
    match initializer {
      :single(literal) => values[at].rest = @instance_value(index, fields[at], literal)
      :list(items) => {
        length = fields[at].length else fail mistake(name, "{name.text} isn't an array")
        if items.size > length { fail mistake(name, "{name.text} has more values than items") }
        values[at].leading = items.map(item => @instance_value(index, fields[at], item))
      }
    }
  }

  @firmware.instances[index].values = values
}

// An instance that points at itself by name has a self-pointer, just as if it had said `self`.
fn Reader.instance_value(self, index: Size, field: Field, literal: Literal) -> Value {
  claim if succeeds { can_hold(field, result) }

  instance = @firmware.instances[index]
  value = @value(instance.record, field, literal)
  if field.default.base is :own and value.base == :symbol(index) and instance.element_count() == 1 {
    return Value { base: :own, bits: value.bits }
  }

  value
}

fn Reader.value(self, record: Size, field: Field, literal: Literal) -> Value {
  claim if succeeds { can_hold(field, result) }

  match literal {
    :word(word) => Value { bits: @bits(field, word) }
    :address(target, inner) => {
      if field.kind is not :pointer { fail mistake(target.name, "{field.name} isn't a pointer") }
      @address(record, target, inner)
    }
  }
}

fn Reader.bits(self, field: Field, word: Word) -> u64 {
  match field.kind {
    :pointer if word.text == "null" => 0
    :unsigned | :pointer => integer_bits(word, integer_in(word), false, field.width)
    :signed => integer_bits(word, integer_in(word), true, field.width)
    :boolean =>
      u64(["false", "true"].find(word.text) else fail mistake(word, "expected true or false"))
    :float if is_octal_in_c(word.text) => fail mistake(word, "expected a number with no leading 0")
    :float =>
      float_bits(word.text, field.width) else fail mistake(word, "expected a float that fits")
    :choice(index) => {
      choice = @firmware.choices[index]
      choice.codes.get(word.text) else fail mistake(word, "{choice.name} has no option {word.text}")
    }
    :record(_) => panic("only a plain field takes a value")
  }
}

fn is_octal_in_c(text: Str) -> Bool {
  digits = text.trim_prefix("-").trim_prefix("+")
  digits.size > 1 and digits.starts_with("0") and digits.bytes.all(byte => byte.is_digit())
}

fn float_bits(text: Str, width: Width) -> u64? {
  is_single = width is :four
  match text {
    "inf" => if is_single { 0x7f80_0000 } else { 0x7ff0_0000_0000_0000 }
    "-inf" => if is_single { 0xff80_0000 } else { 0xfff0_0000_0000_0000 }
    "nan" => if is_single { 0x7fc0_0000 } else { 0x7ff8_0000_0000_0000 }
    else => if is_single { u64((try text.to_f32()).bits()) } else { (try text.to_float()).bits() }
  }
}

fn Reader.address(self, own_record: Size, target: Indexed, inner: Indexed?) -> Value {
  if target.name.text == "self" {
    _ = checked_index(target, none, may_be_past_end: false)
    return Value { base: :own, bits: u64(@field_offset(own_record, inner)) }
  }

  match @names.get(target.name.text) {
    some(:instance(index)) => {
      instance = @firmware.instances[index]
      element = checked_index(target, instance.length, may_be_past_end: inner is none)
      start = element * @firmware.records[instance.record].size
      Value { base: :symbol(index), bits: u64(start + @field_offset(instance.record, inner)) }
    }
    some(:extern(index)) => {
      if target.index is not none or inner is not none {
        fail mistake(target.name, "the layout of {target.name.text} isn't known")
      }

      Value { base: :symbol(@firmware.instances.size + index), bits: 0 }
    }
    else => fail mistake(target.name, "there's no instance or extern named {target.name.text}")
  }
}

fn Reader.field_offset(self, record: Size, named: Indexed?) -> Size {
  indexed = named else return 0
  field = @firmware.records[record].fields[@field_index(record, indexed.name)]
  field.offset + checked_index(indexed, field.length, may_be_past_end: true) * field.item_size
}

fn Reader.field_index(self, record: Size, name: Word) -> Size {
  @field_indexes[record].get(name.text)
    else fail mistake(name, "{@firmware.records[record].name} has no field {name.text}")
}

// As in C, a pointer may be just past the end of an array.
fn checked_index(indexed: Indexed, length: Size?, may_be_past_end: Bool) -> Size {
  name = indexed.name
  index = indexed.index else return 0
  end = length else fail mistake(name, "{name.text} isn't an array")
  if index > end or (index == end and not may_be_past_end) {
    fail mistake(name, "{name.text} has no item {index}")
  }

  index
}

type FieldName { record: Text, field: Text }

// Returns each field that a default or an initial value takes the address of.
fn fields_pointed_at(file: syntax.File) -> Set<FieldName> {
  records = Map.of(file.instances, each => (each.variable.name.text, each.record.text))
  var named = Set<FieldName>()
  for record in file.records {
    named.extend(record.fields.filter_map(field => {
      field_named(try field.default, record.name.text, records)
    }))
  }

  for instance in file.instances {
    own = instance.record.text
    for (_, initializer) in instance.values {
      match initializer {
        :single(literal) => if field_named(literal, own, records) is some(name) { named.add(name) }
        :list(items) => named.extend(items.filter_map(item => field_named(item, own, records)))
      }
    }
  }

  named
}

// `own` is the record that `self` is, and `records` has each instance's. An unknown instance names
// no field here, and is refused when the value is read.
fn field_named(literal: Literal, own: Str, records: Map<Text, Text>) -> FieldName? {
  :address(target, some(inner)) = literal else return none
  record: Str = if target.name.text == "self" { own } else { try records.get(target.name.text) }
  FieldName { record, field: inner.name.text }
}
