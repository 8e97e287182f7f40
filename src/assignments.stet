// Lays what an instance sets over the defaults of its record, and of the records inside that.
part of reader

// One `path = …;`. In its values, `self` is still the instance's element.
type Assignment { steps: List<Step>, name: Word, given: Given }

// With no index, a step goes to every element.
type Step { field: FieldId, index: Size? }

type Given = single(Value) | list(List<Value>)

// Whether each step leads to the next, and the last one to a plain field that can take the value.
spec fn Assignment.fits(self, records: [Record]) -> Bool {
  is_path(records, @steps.map(step => step.field)) and every at, step in @steps {
    field = records[step.field.record].fields[step.field.index]
    (step.index else 0) < field.item_count()
      and if at == @steps.size - 1 { field.is_plain() and @given.fits(field) } else { true }
  }
}

// Whether each of the fields exists, and holds the record of the next one.
spec fn is_path(records: [Record], fields: [FieldId]) -> Bool {
  every at, id in fields {
    id.record < records.size
      and id.index < records[id.record].fields.size
      and if at + 1 < fields.size { leads_to(records, id, fields[at + 1].record) } else { true }
  }
}

spec fn leads_to(records: [Record], id: FieldId, inner: Size) -> Bool {
  records.get(id.record)?.fields.get(id.index)?.kind == :record(inner)
}

// Whether the assignment fits, and gets to this record after so many steps.
spec fn Assignment.reaches(self, records: [Record], record: Size, depth: Int) -> Bool {
  @fits(records) and 0 <= depth < @steps.size and @steps[depth].field.record == record
}

spec fn Given.fits(self, field: Field) -> Bool {
  match self {
    :single(value) => can_hold(field, value)
    :list(values) => values.size <= field.item_count()
      and every value in values { can_hold(field, value) }
  }
}

// Returns the values of each record where nothing is set. Its holders share them, however deep.
fn default_values(firmware: Firmware) -> List<Frozen<List<Initial>>> {
  proved require has_sound_records(firmware)

  claim Layouts { records: firmware.records, defaults: result }.is_sound()

  var defaults = List<Frozen<List<Initial>>>()
  for record in firmware.records {
    values = record.fields.map(field => {
      :record(inner) = field.kind else return Initial { rest: field.default }
      Initial { runs: [Run { end: field.item_count(), values: defaults[inner] }] }
    })

    defaults.push(Frozen.of(values))
  }

  defaults
}

type Layouts { records: [Record], defaults: [Frozen<List<Initial>>] }

spec fn Layouts.is_sound(self) -> Bool {
  @defaults.size == @records.size
    and every record in @records {
      every field in record.fields { can_hold(field, field.default) }
    }
    and every r, values in @defaults { can_start_record(@records, r, values.value) }
}

// Returns the values of the record that's `offset` bytes into the instance's element. Each of the
// assignments reaches it after `depth` steps.
fn Layouts.values(
  self,
  record: Size,
  assignments: [Frozen<Assignment>],
  depth: Size,
  offset: Size,
) -> List<Initial> fails Mistake {
  proved require @is_sound()
  proved require every each in assignments { each.value.reaches(@records, record, depth) }

  claim if succeeds { can_start_record(@records, record, result) }

  var values = copy @defaults[record].value
  for index, group in assignments.group_by(each => each.steps[depth].field.index) {
    field = @records[record].fields[index]
    prove every each in group {
      assignments.has(each) and each.steps[depth].field.index == index
    }

    prove if field.is_plain() {
      every each in group { each.given.fits(field) }
    }

    values[index] = if field.kind is :record(inner) {
      Initial { runs: @runs(field, inner, group, depth, offset) }
    } else {
      plain_initial(field, group, offset)
    }
  }

  values
}

// An element that an assignment picks out has a run to itself. So does every element if they all
// get a pointer from `self`, since each is at another distance from it.
fn Layouts.runs(
  self,
  field: Field,
  inner: Size,
  assignments: [Frozen<Assignment>],
  depth: Size,
  offset: Size,
) -> List<Run> fails Mistake {
  proved require @is_sound()
  proved require every each in assignments {
    each.value.reaches(@records, inner, depth + 1)
      and (each.steps[depth].index else 0) < field.item_count()
  }

  claim if succeeds {
    are_in_order(result)
      and end_of_runs(result) == field.item_count()
      and every run in result { can_start_record(@records, inner, run.values.value) }
  }

  by_index = assignments.group_by(each => each.steps[depth].index)
  for_all: [Frozen<Assignment>] = by_index.get(none) else []
  all_differ = for_all.any(each => each.given.uses_self())
  picked = assignments.filter_map(each => each.steps[depth].index).sorted()
  var runs = List<Run>(), first: Size = 0
  while first < field.item_count() {
    invariant are_in_order(runs) and end_of_runs(runs) == first <= field.item_count()

    reaching = for_all + (by_index.get(first) else [])
    end = if all_differ or by_index.has(first) {
      first + 1
    } else {
      picked.get(picked.partition_point(index => index <= first)) else field.item_count()
    }

    values = if reaching.is_empty() {
      @defaults[inner]
    } else {
      Frozen.of(@values(inner, reaching, depth + 1, offset + field.offset_of(first)))
    }

    runs.push(Run { end, values })
    first = end
  }

  runs
}

// Any two assignments to a plain field would both set its first item.
fn plain_initial(field: Field, assignments: [Frozen<Assignment>], offset: Size) -> Initial {
  claim if succeeds
      and can_hold(field, field.default)
      and every each in assignments { each.given.fits(field) } {
    can_start(field, result)
  }

  if assignments.size > 1 {
    fail set_twice(assignments.sorted_by(each => each.name.at)[1].name)
  }

  match assignments[0].given {
    :single(value) => Initial { rest: seen_from(offset, value) }
    :list(values) => Initial {
      leading: values.map(value => seen_from(offset, value)),
      rest: field.default,
    }
  }
}

fn set_twice(name: Word) -> Mistake { mistake(name, "{name.text} is set twice") }
