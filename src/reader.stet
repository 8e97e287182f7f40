// Turns a file of declarations into Firmware, and refuses one that doesn't make sense.
part assignments, nesting, pin_lemmas, pinning, pointers, self_pointers, values

import graph
import scan
import ./encoding { Base, Value, Width }
import ./model { Choice, Field, FieldId, Firmware, Initial, Instance, Kind, Record, Run, Target }
import ./syntax { Indexed, Literal, Word }
import ./well_formed {
  are_apart, are_in_order, can_hold, can_start, can_start_record, end_of_runs, holds_earlier,
  is_visible_throughout, has_sound_records, has_sound_values, is_pinned, is_pinned_field,
  is_sound_field, is_well_formed,
}

type Mistake { at: Size, message: Text }

fn mistake(word: Word, message: Str) -> Mistake { Mistake { at: word.at, message } }

// What has been read so far, with the position of each name.
type Reader {
  firmware: Firmware = Firmware {},
  names: Map<Text, Meaning> = Map(),
  field_indexes: List<Map<Text, Size>> = [],
  pointed_at: Set<FieldId> = Set(),  // The plain fields that the pointers so far have named.
}

type Meaning = choice(Size) | record(Size) | instance(Size) | extern(Size)

pub fn read(text: Str) -> Firmware fails scan.ParseError {
  claim if succeeds { is_well_formed(result) }

  // As in C compilers, a lone CR ends a line too, and so ends a comment.
  source = text.replace("\r\n", "\n").replace("\r", "\n")
  file = syntax.parse(source)
  var reader = Reader {}
  reader.add_file(file) catch e { fail scan.new(source).error_at(e.at, e.message) }
  reader.firmware
}

fn Reader.add_file(edit self, file: syntax.File) {
  proved require @firmware.records.is_empty() and @firmware.instances.is_empty()

  claim if succeeds { is_well_formed(@firmware) }

  @add_settings(file.settings)
  for choice in file.choices { @add_choice(choice) }
  for position in @inner_first(file.records) { @add_record(file.records[position], position) }

  @add_instances(file.instances)
  for name in file.externs {
    @declare(name, :extern(@firmware.externs.size))
    @firmware.externs.push(name.text)
  }

  for index in 0..@firmware.records.size {
    @add_defaults(index, file.records[@firmware.records[index].position])
  }

  spread_visibility(edit @firmware)
  defaults = default_values(@firmware)
  for index, instance in file.instances {
    invariant every done in 0..index {
      has_sound_values(@firmware.records, @firmware.instances[done])
    }

    @add_values(index, instance, defaults)
  }

  mark_pointed_at(edit @firmware, @pointed_at)
  pin_fields(edit @firmware)
}

fn Reader.declare(edit self, name: Word, meaning: Meaning) {
  if name.text == "self" or name.text.starts_with("az_") or @built_in_type(name.text) is not none {
    fail mistake(name, "{name.text} is a reserved name")
  }

  if @names.has(name.text) { fail mistake(name, "{name.text} is declared twice") }
  @names[name.text] = meaning
}

fn Reader.add_settings(edit self, settings: [(Word, Size)]) {
  var seen = Set<Text>()
  for (name, value) in settings {
    if seen.has(name.text) { fail mistake(name, "{name.text} is set twice") }
    seen.add(name.text)
    if name.text == "budget" {
      @firmware.budget = value
    } else {
      set(edit @firmware.target, name, value)
    }
  }
}

fn set(edit target: Target, name: Word, value: Size) {
  match name.text[..] {
    "pointer_size" => target.pointer_size = width_setting(name, value, [:two, :four, :eight])
    "max_align" => target.max_align = width_setting(name, value, Width.all)
    "store_bytes" => target.store_bytes = cost_setting(name, value)
    "loop_bytes" => target.loop_bytes = cost_setting(name, value)
    "number_cycles" => target.number.cycles = cost_setting(name, value)
    "number_bytes" => target.number.bytes = cost_setting(name, value)
    "choice_cycles" => target.choice.cycles = cost_setting(name, value)
    "choice_bytes" => target.choice.bytes = cost_setting(name, value)
    "float_cycles" => target.float.cycles = cost_setting(name, value)
    "float_bytes" => target.float.bytes = cost_setting(name, value)
    "pointer_cycles" => target.pointer.cycles = cost_setting(name, value)
    "pointer_bytes" => target.pointer.bytes = cost_setting(name, value)
    else => fail mistake(name, "there's no setting named {name.text}")
  }
}

fn width_setting(name: Word, value: Size, allowed: [Width]) -> Width {
  allowed.first_where(width => width.bytes == value)
    else fail mistake(name, "{name.text} has to be one of {allowed.map(width => width.bytes)}")
}

fn cost_setting(name: Word, value: Size) -> u16 {
  u16.of(value) else fail mistake(name, "{name.text} has to fit in 16 bits")
}

fn Reader.built_in_type(self, name: Str) -> (Kind, Width)? {
  match name {
    "u8" => (:unsigned, :one)
    "u16" => (:unsigned, :two)
    "u32" => (:unsigned, :four)
    "u64" => (:unsigned, :eight)
    "i8" => (:signed, :one)
    "i16" => (:signed, :two)
    "i32" => (:signed, :four)
    "i64" => (:signed, :eight)
    "f32" => (:float, :four)
    "f64" => (:float, :eight)
    "bool" => (:boolean, :one)
    "ptr" => (:pointer, @firmware.target.pointer_size)
    else => none
  }
}

fn Reader.field_type(self, name: Word) -> (Kind, Width) {
  match @names.get(name.text) {
    some(:choice(index)) => (:choice(index), @firmware.choices[index].width)
    some(:record(index)) => (:record(index), @firmware.records[index].widest)
    else => @built_in_type(name.text)
      else fail mistake(name, "{name.text} isn't a type that a field can have")
  }
}

// As in C, an option with no number has the one after the option before it.
fn Reader.add_choice(edit self, declared: syntax.Choice) {
  @declare(declared.name, :choice(@firmware.choices.size))
  if @built_in_type(declared.kind.text) is not some((:unsigned | :signed, _)) {
    fail mistake(declared.kind, "expected an integer type")
  }

  (kind, width) = @field_type(declared.kind)
  is_signed = kind is :signed
  var codes = Map<Text, u64>(), number = i128(-1)
  for (option, code) in declared.options {
    if codes.has(option.text) { fail mistake(option, "{option.text} is declared twice") }
    number = if code is some(word) { integer_in(word) } else { number + 1 }
    codes[option.text] = integer_bits(code else option, number, is_signed, width)
  }

  @firmware.choices.push(Choice { name: declared.name.text, is_signed, width, codes })
}

fn integer_in(word: Word) -> i128 {
  syntax.integer(word.text)
    else fail mistake(word, "expected an integer of up to 64 bits, with no leading 0")
}

fn integer_bits(word: Word, number: i128, is_signed: Bool, width: Width) -> u64 {
  high = i128(if is_signed { width.mask / 2 } else { width.mask })
  low = if is_signed { -high - 1 } else { 0 }
  if not (low <= number <= high) { fail mistake(word, "{number} isn't from {low} to {high}") }
  u64(number.floor_mod(i128(width.mask) + 1))
}

// Lays the fields out as C does: in order, each aligned to its width, with padding at the end.
fn Reader.add_record(edit self, declared: syntax.Record, position: Size) {
  claim if succeeds and has_sound_records(old @firmware) { has_sound_records(@firmware) }

  @declare(declared.name, :record(@firmware.records.size))
  var fields = List<Field>(), indexes = Map<Text, Size>(), end: Size = 0, widest = Width.one
  for field in declared.fields {
    invariant are_apart(fields, end)
    invariant every each in fields {
      is_sound_field(@firmware, each) and holds_earlier(each, @firmware.records.size)
    }

    if indexes.has(field.name.text) {
      fail mistake(field.name, "{field.name.text} is declared twice")
    }

    indexes[field.name.text] = fields.size
    (kind, width) = @field_type(field.kind.name)
    if kind is :record(_) { refuse_default_or_counts(field) }

    item_size = if kind is :record(inner) { @firmware.records[inner].size } else { width.bytes }
    if width.bytes > widest.bytes { widest = width }
    offset = @aligned(end, width)
    end = @in_memory(field.name, offset + i128(count_of(field.kind)) * item_size)
    fields.push(Field {
      name: field.name.text,
      kind,
      width,
      item_size,
      length: field.kind.index,
      offset,
      is_visible: field.is_visible or declared.is_visible,
      usage: field.usage,
    })
  }

  size = @aligned(end, widest)
  @firmware.records.push(Record { name: declared.name.text, position, fields, size, widest })
  @field_indexes.push(indexes)
}

fn Reader.aligned(self, offset: Size, width: Width) -> Size {
  offset.round_up(min(width.bytes, @firmware.target.max_align.bytes))
}

fn Reader.add_instances(edit self, instances: [syntax.Instance]) {
  claim if succeeds {
    @firmware.instances.size == (old @firmware.instances).size + instances.size
  }

  var used: Size = 0
  for declared in instances {
    name = declared.variable.name
    @declare(name, :instance(@firmware.instances.size))
    some(:record(record)) = @names.get(declared.record.text)
      else fail mistake(declared.record, "there's no record named {declared.record.text}")

    size = i128(@firmware.records[record].size) * count_of(declared.variable)
    used = @in_memory(name, used + size)
    @firmware.instances.push(Instance {
      name: name.text,
      record,
      length: declared.variable.index,
      is_const: declared.is_const,
      values: [],
    })
  }
}

fn count_of(declared: Indexed) -> Size {
  if declared.index == 0 { fail mistake(declared.name, "an array can't be empty") }
  declared.index else 1
}

// The check builds each record in real memory, so even a 64-bit target is held to 4 GiB.
fn Reader.in_memory(self, name: Word, bytes: i128) -> Size {
  limit = if @firmware.target.pointer_size is :two { 1 << 16 } else { 1 << 32 }
  if bytes > limit {
    fail mistake(name, "{name.text} doesn't fit in {limit.with_commas()} bytes of memory")
  }

  Size(bytes)
}
