// Reads defaults and initial values, once every name and offset is known.
part of reader

fn Reader.add_defaults(edit self, record: Size, declared: syntax.Record) {
  claim if succeeds and has_sound_records(old @firmware) { has_sound_records(@firmware) }

  for index, field in declared.fields {
    invariant if has_sound_records(old @firmware) { has_sound_records(@firmware) }

    if field.default is some(literal) {
      value = @value(record, @firmware.records[record].fields[index], literal)
      @firmware.records[record].fields[index].default = value
    } else if @firmware.records[record].fields[index].kind is :choice(choice)
        and not @firmware.choices[choice].codes.any((_, code) => code == 0) {
      fail mistake(field.name, "{field.name.text} needs a default, since none of its options is 0")
    }
  }
}

fn Reader.add_values(
  edit self,
  index: Size,
  declared: syntax.Instance,
  defaults: [Frozen<List<Initial>>],
) {
  proved require has_sound_records(@firmware)
  proved require Layouts { records: @firmware.records, defaults }.is_sound()

  claim @firmware.instances.size == (old @firmware.instances).size
  claim if succeeds {
    has_sound_values(@firmware.records, @firmware.instances[index])
  }

  claim every at, other in old @firmware.instances {
    at == index or identical(@firmware.instances[at], other)
  }

  record = @firmware.instances[index].record
  var assignments = List<Frozen<Assignment>>(), seen = Set<List<Step>>()
  for (path, initializer) in declared.values {
    steps = @steps(record, path)
    name = path[path.size - 1].name
    if seen.has(steps) { fail set_twice(name) }
    seen.add(steps)
    field = @firmware.field(steps[steps.size - 1].field)
    as_declared = @given(record, field, name, initializer)
    given = @respelled(index, steps, as_declared)
    assignments.push(Frozen.of(Assignment { steps, name, given }))
  }

  layouts = Layouts { records: @firmware.records, defaults }
  values = layouts.values(record, assignments, depth: 0, offset: 0)
  @firmware.instances[index].values = values
}

// Reads the path on the left of an `=`.
fn Reader.steps(self, record: Size, path: [Indexed]) -> List<Step> {
  claim if succeeds {
    result.size > 0
      and result[0].field.record == record
      and is_path(@firmware.records, result.map(step => step.field))
  }

  claim if succeeds and has_sound_records(@firmware) {
    every at, step in result {
      field = @firmware.records[step.field.record].fields[step.field.index]
      (step.index else 0) < field.item_count() and (at < result.size - 1 or field.is_plain())
    }
  }

  fields = @fields_along(record, path)
  steps = List.filled_by(path.size, at => {
    index = checked_index(path[at], @firmware.field(fields[at]).length, may_be_past_end: false)
    Step { field: fields[at], index: if path[at].index is none { none } else { index } }
  })

  (last, name) = (steps[steps.size - 1], path[path.size - 1].name)
  if not @firmware.field(last.field).is_plain() {
    fail mistake(name, "{name.text} is a record, so it can't be given a value as a whole")
  }

  if last.index is not none {
    fail mistake(name, "{name.text} takes a value or a list, and no index")
  }

  steps
}

// `record` is what `self` is.
fn Reader.given(
  edit self,
  record: Size,
  field: Field,
  name: Word,
  initializer: syntax.Initializer,
) -> Given {
  claim if succeeds { result.fits(field) }

  match initializer {
    :single(literal) => :single(@value(record, field, literal))
    :list(items) => {
      length = field.length else fail mistake(name, "{name.text} isn't an array")
      if items.size > length { fail mistake(name, "{name.text} has more values than items") }
      :list(items.map(item => @value(record, field, item)))
    }
  }
}

fn Reader.value(edit self, record: Size, field: Field, literal: Literal) -> Value {
  claim if succeeds { can_hold(field, result) }

  match literal {
    :word(word) => Value { bits: @bits(field, word) }
    :address(target, path) => {
      if field.kind is not :pointer { fail mistake(target.name, "{field.name} isn't a pointer") }
      @address(record, target, path)
    }
  }
}

fn Reader.bits(self, field: Field, word: Word) -> u64 {
  match field.kind {
    :pointer if word.text == "null" => 0
    :unsigned | :pointer => integer_bits(word, integer_in(word), false, field.width)
    :signed => integer_bits(word, integer_in(word), true, field.width)
    :boolean =>
      u64(["false", "true"].find(word.text) else fail mistake(word, "expected true or false"))
    :float if is_octal_in_c(word.text) => fail mistake(word, "expected a number with no leading 0")
    :float =>
      float_bits(word.text, field.width) else fail mistake(word, "expected a float that fits")
    :choice(index) => {
      choice = @firmware.choices[index]
      choice.codes.get(word.text) else fail mistake(word, "{choice.name} has no option {word.text}")
    }
    :record(_) => panic("only a plain field takes a value")
  }
}

fn is_octal_in_c(text: Str) -> Bool {
  digits = text.trim_prefix("-").trim_prefix("+")
  digits.size > 1 and digits.starts_with("0") and digits.bytes.all(byte => byte.is_digit())
}

fn float_bits(text: Str, width: Width) -> u64? {
  is_single = width is :four
  match text {
    "inf" => if is_single { 0x7f80_0000 } else { 0x7ff0_0000_0000_0000 }
    "-inf" => if is_single { 0xff80_0000 } else { 0xfff0_0000_0000_0000 }
    "nan" => if is_single { 0x7fc0_0000 } else { 0x7ff8_0000_0000_0000 }
    else => if is_single { u64((try text.to_f32()).bits()) } else { (try text.to_float()).bits() }
  }
}

// Returns the field that each step of a path names.
fn Reader.fields_along(self, outer: Size, path: [Indexed]) -> List<FieldId> {
  claim if succeeds {
    result.size == path.size and every at, id in result {
      if at == 0 {
        id.record == outer
      } else {
        leads_to(@firmware.records, result[at - 1], id.record)
      }
    }
  }

  var fields = List<FieldId>(), record = outer
  for step in path {
    if fields.last() is some(id) {
      before = @firmware.field(id)
      :record(inner) = before.kind else fail mistake(
        step.name,
        "{before.name} isn't a record, so it has no field {step.name.text}",
      )
      record = inner
    }

    fields.push(FieldId { record, index: @field_index(record, step.name) })
  }

  fields
}

fn Reader.field_index(self, record: Size, name: Word) -> Size {
  @field_indexes[record].get(name.text)
    else fail mistake(name, "{@firmware.records[record].name} has no field {name.text}")
}

// As in C, a pointer may be just past the end of an array.
fn checked_index(indexed: Indexed, length: Size?, may_be_past_end: Bool) -> Size {
  name = indexed.name
  index = indexed.index else return 0
  end = length else fail mistake(name, "{name.text} isn't an array")
  if index > end or (index == end and not may_be_past_end) {
    fail mistake(name, "{name.text} has no item {index}")
  }

  index
}
