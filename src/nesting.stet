// Reads what follows from one record holding another.
part of reader

// Returns the records' positions, with each after those of the records that it holds.
fn Reader.inner_first(self, records: [syntax.Record]) -> List<Size> {
  var positions = Map<Text, Size>()
  for at, record in records {
    // A record with another type's name is refused when it's declared.
    name = record.name.text
    if @built_in_type(name) is none and not @names.has(name) and not positions.has(name) {
      positions[name] = at
    }
  }

  holds = graph.Graph.of(records, (edges, record) => {
    edges.add_all(record.fields.filter_map(field => positions.get(field.kind.name.text)))
  })

  order = holds.reverse_toposort() catch cycle {
    (first, last) = (records[cycle.nodes[0]], records[cycle.nodes[cycle.nodes.size - 1]])
    closing = last.fields.first_where(field => field.kind.name.text == first.name.text)
      else panic("a cycle's last record holds its first")

    fail mistake(
      closing.kind.name,
      "{first.name.text} contains itself, through {last.name.text}.{closing.name.text}",
    )
  }

  order.map(at => Size(at))
}

fn refuse_default_or_counts(field: syntax.Field) {
  name = field.name
  if field.default is not none {
    fail mistake(name, "{name.text} is a record, so it can't have a default")
  }

  if field.usage is not none {
    fail mistake(name, "{name.text} is a record, so it can't have counts")
  }
}

// Makes everything inside a visible field visible too, working from the outermost records inward.
fn spread_visibility(edit firmware: Firmware) {
  proved require has_sound_records(firmware)

  claim has_sound_records(firmware) and is_visible_throughout(firmware.records)

  positions = firmware.records.map(record => record.position)

  // For each record, the first marked field in the file that holds it at any depth.
  var causes = List<FieldId?>.filled(positions.size, none)
  for r in reverse 0..positions.size {
    invariant has_sound_records(firmware) and firmware.records.size == causes.size
    invariant every done in r..causes.size {
      every field in firmware.records[done].fields { is_spread(field, done, causes) }
    }

    for index in 0..firmware.records[r].fields.size {
      invariant has_sound_records(firmware) and firmware.records.size == causes.size
      invariant every done in r + 1..causes.size {
        every field in firmware.records[done].fields { is_spread(field, done, causes) }
      }

      invariant every done in 0..index { is_spread(firmware.records[r].fields[done], r, causes) }

      edit field = firmware.records[r].fields[index]
      var cause = causes[r]
      if field.is_visible {
        cause = first_declared(positions, cause, FieldId { record: r, index })
      } else if cause is not none {
        field.is_visible = true
        field.visible_in = cause
      }

      if field.kind is :record(inner) and cause is some(id) {
        causes[inner] = first_declared(positions, causes[inner], id)
      }
    }
  }
}

// Whether a field has taken its record's visibility, and passed its own on.
spec fn is_spread(field: Field, record: Int, causes: [FieldId?]) -> Bool {
  0 <= record < causes.size
    and (field.is_visible or causes[record] is none)
    and if field.is_visible and field.kind is :record(inner) {
      inner < causes.size and causes[inner] is not none
    } else {
      true
    }
}

fn first_declared(positions: [Size], known: FieldId?, id: FieldId) -> FieldId {
  other = known else return id
  if (positions[other.record], other.index) < (positions[id.record], id.index) { other } else { id }
}
