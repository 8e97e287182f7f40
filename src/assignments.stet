// Lays what an instance sets over the defaults of its record, and of the records inside that.
part of reader

// One `path = …;`. In its values, `self` is still the instance's element.
type Assignment { steps: List<Step>, name: Word, given: Given }

// With no index, a step goes to every element.
type Step { field: FieldId, index: Size? }

type Given = single(Value) | list(List<Value>)

fn Given.uses_self(self) -> Bool {
  match self {
    :single(value) => value.base is :own
    :list(values) => values.any(value => value.base is :own)
  }
}

// Returns the values of each record where nothing is set. Its holders share them, however deep.
fn default_values(records: [Record]) -> List<Frozen<List<Initial>>> {
  var defaults = List<Frozen<List<Initial>>>()
  for record in records {
    values = record.fields.map(field => {
      :record(inner) = field.kind else return Initial { rest: field.default }
      Initial { runs: [Run { end: field.item_count(), values: defaults[inner] }] }
    })

    defaults.push(Frozen.of(values))
  }

  defaults
}

type Layouts { records: [Record], defaults: [Frozen<List<Initial>>] }

// Returns the values of the record that's `offset` bytes into the instance's element. Each of the
// assignments reaches it after `depth` steps.
fn Layouts.values(
  self,
  record: Size,
  assignments: [Frozen<Assignment>],
  depth: Size,
  offset: Size,
) -> List<Initial> fails Mistake {
  var values = copy @defaults[record].value
  for index, group in assignments.group_by(each => each.steps[depth].field.index) {
    field = @records[record].fields[index]
    values[index] = if field.kind is :record(inner) {
      Initial { runs: @runs(field, inner, group, depth, offset) }
    } else {
      plain_initial(field, group, offset)
    }
  }

  values
}

// An element that an assignment picks out has a run to itself. So does every element if they all
// get a pointer from `self`, since each is at another distance from it.
fn Layouts.runs(
  self,
  field: Field,
  inner: Size,
  assignments: [Frozen<Assignment>],
  depth: Size,
  offset: Size,
) -> List<Run> fails Mistake {
  by_index = assignments.group_by(each => each.steps[depth].index)
  for_all: [Frozen<Assignment>] = by_index.get(none) else []
  all_differ = for_all.any(each => each.given.uses_self())
  picked = by_index.filter_map((index, _) => index).sorted()
  var runs = List<Run>(), first: Size = 0
  while first < field.item_count() {
    reaching = for_all + (by_index.get(first) else [])
    end = if all_differ or by_index.has(first) {
      first + 1
    } else {
      picked.get(picked.partition_point(index => index <= first)) else field.item_count()
    }

    values = if reaching.is_empty() {
      @defaults[inner]
    } else {
      Frozen.of(@values(inner, reaching, depth + 1, offset + field.offset_of(first)))
    }

    runs.push(Run { end, values })
    first = end
  }

  runs
}

// Any two assignments to a plain field would both set its first item.
fn plain_initial(field: Field, assignments: [Frozen<Assignment>], offset: Size) -> Initial {
  if assignments.size > 1 {
    fail set_twice(assignments.sorted_by(each => each.name.at)[1].name)
  }

  match assignments[0].given {
    :single(value) => Initial { rest: seen_from(offset, value) }
    :list(values) => Initial {
      leading: values.map(value => seen_from(offset, value)),
      rest: field.default,
    }
  }
}

fn set_twice(name: Word) -> Mistake { mistake(name, "{name.text} is set twice") }

// Makes a pointer from the instance's element into one from the record at this offset inside it.
fn seen_from(offset: Size, value: Value) -> Value {
  if value.base is :own { Value { base: :own, bits: value.bits -% u64(offset) } } else { value }
}
