// Names each value in a record, at any depth, and says what it's declared to be. This is only for
// proofs.
import ./encoding { Value }
import ./model { Initial, Record, Run }
import ./well_formed { end_of_runs, start_of_run }

// An item of a plain field, or a place in one element of a field that holds records.
pub type Place = item(field: Size, index: Size) | inside(field: Size, index: Size, Place)

pub spec fn Place.outer_field(self) -> Int {
  match self {
    :item(field, _) | :inside(field, _, _) => field
  }
}

// `start` is the offset of the record that declares the field, from the outermost one.
pub spec data Item { record: Size, field: Size, index: Size, start: Int, value: Value }

// Whether the record's declaration has this place.
pub spec fn is_place(records: [Record], record: Size, place: Place) -> Bool {
  fields = records.get(record)?.fields else return false
  match place {
    :item(f, index) => f < fields.size and index < fields[f].item_count() and fields[f].is_plain()
    :inside(f, index, rest) => f < fields.size
      and index < fields[f].item_count()
      and fields[f].kind is :record(inner)
      and is_place(records, inner, rest)
  }
}

// Returns what's at a place in a record that starts with these values.
pub spec fn item_at(records: [Record], record: Size, values: [Initial], place: Place) -> Item? {
  claim if result is some(item) {
    item.record < records.size and item.field < records[item.record].fields.size
  }

  fields = (try records.get(record)).fields
  match place {
    :item(f, index) => {
      (field, initial) = (try fields.get(f), try values.get(f))
      if index >= field.item_count() or not field.is_plain() { return none }
      Item { record, field: f, index, start: 0, value: initial.item(index) }
    }
    :inside(f, index, rest) => {
      (field, runs) = (try fields.get(f), (try values.get(f)).runs)
      :record(inner) = field.kind else return none
      if index >= field.item_count() { return none }
      item = try item_at(records, inner, runs[try run_at(runs, index)].values.value, rest)
      Item { ..item, start: field.offset + index * field.item_size + item.start }
    }
  }
}

// Returns the position of the run that has this element.
pub spec fn run_at(runs: [Run], index: Int) -> Int? {
  claim if result is some(at) { 0 <= at < runs.size and index < runs[at].end }
  claim if result is some(at) and index >= 0 { start_of_run(runs, at) <= index }
  claim if 0 <= index < end_of_runs(runs) { result is not none }

  runs.find_where(run => index < run.end)
}
