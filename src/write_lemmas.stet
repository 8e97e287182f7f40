// Why the writes for one field are right, and leave out no place in it.
part of startup

proof fn plain_field_is_produced(
  writes: [Write],
  index: Size,
  records: [Record],
  rules: [List<Rule>],
  record: Size,
  values: [Initial],
) {
  require all_suit(records, rules) and can_start_record(records, record, values)
  require index < values.size and records[record].fields[index].is_plain()

  spec items = stored_items(records[record].fields[index], rules[record][index], values[index])

  require produce(writes, FieldId { record, index }, items)

  claim produce_fields(writes, index, index + 1, records, rules, record, values)

  prove every place: Place {
    if place.outer_field() == index and needs_write(place, records, rules, record, values) {
      any write in writes { write.sets(place) }
    }
  } by {
    if place is :item(_, at) { prove at < items.size and not items[at].is_zero() }
  }
}

proof fn inner_field_is_produced(
  writes: [Write],
  by_run: [List<Write>],
  index: Size,
  inner: Size,
  records: [Record],
  rules: [List<Rule>],
  record: Size,
  values: [Initial],
) {
  require all_suit(records, rules) and can_start_record(records, record, values)
  require index < values.size and records[record].fields[index].kind == :record(inner)

  spec (id, runs) = (FieldId { record, index }, values[index].runs)

  require spread(writes, id, runs, by_run)
  require every at, run in runs {
    produce_all(by_run[at], records, rules, inner, run.values.value)
  }

  claim produce_fields(writes, index, index + 1, records, rules, record, values)

  prove every place: Place {
    if place.outer_field() == index and needs_write(place, records, rules, record, values) {
      any write in writes { write.sets(place) }
    }
  } by {
    // The element's run has a write for the rest of the place, and one of these writes makes it.
    if place is :inside(_, element, rest) and run_at(runs, element) is some(at) {
      if by_run[at].first_where(write => write.sets(rest)) is some(wanted)
          and writes.first_where(write => makes(write, id, runs, at, wanted)) is some(made) {
        prove made.sets(place)
      }
    }
  }
}
