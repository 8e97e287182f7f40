// Writes each instance's definition, with an initializer if it's const or keeps its initial copy.
part of c_header

fn add_definition(
  edit out: Text,
  firmware: Firmware,
  instance: Instance,
  members: [List<Member>],
  startup: Startup,
) {
  if not startup.is_copied { return out.add("{variable(firmware, instance)};\n") }
  writes = startup.writes_in_copy()

  // C11 has no empty braces, and with no initializer a const instance could be put in RAM.
  if instance.is_const and writes.is_empty() {
    return out.add("{variable(firmware, instance)} = \{0};\n")
  }

  out.add("{variable(firmware, instance)} = \{\n")
  for at in 0..instance.element_count() {
    element = if instance.length is none { "" } else { "[{at}]" }
    var fills = List<Fill>()
    for write in writes {
      member = members[write.field.record][write.field.index]
      for route in take routes(firmware, "{instance.name}{element}", write) {
        fills.push(Fill { path: "{element}{route.members}.{member.name}", route, member, write })
      }
    }

    fills.sort_by_int(fill => fill.route.offset + fill.member.field.offset_of(fill.write.first))
    add_fills(edit out, firmware, fills, from: 0, indent: "  ")
  }

  out.add("};\n")
}

// Returns a route to each record that a write reaches in one element.
fn routes(firmware: Firmware, element: Str, write: Write) -> List<Route> {
  var reached: List<Route> = [Route { element }]
  for span in reverse write.within {
    reached = reached.flat_map(outer => List.filled_by(span.count, at => {
      var route = copy outer
      route.enter(firmware.field(span.field), span.first + at)
      route
    }))
  }

  reached
}

// What one write puts in one plain field of an initial copy. `path` is the field's designator.
data Fill { path: Text, route: Route, member: read Member, write: read Write }

// Adds fills that are in order, and whose paths agree up to `from`. Each array or record is named
// just once, with braces around its parts, since gcc copies all of it each time that it's named.
fn add_fills(edit out: Text, firmware: Firmware, fills: [Fill], from: Size, indent: Str) {
  for group in fills.chunks_by(fill => step_at(fill.path, from)) {
    (first, last) = (group[0], group[group.size - 1])
    var end = from
    while end < first.path.size and step_at(first.path, end) == step_at(last.path, end) {
      end += step_at(first.path, end).size
    }

    out.add("{indent}{first.path[from..end]} = ")
    if end < first.path.size {
      out.add("\{\n")
      add_fills(edit out, firmware, group, end, "{indent}  ")
      out.add("{indent}},\n")
    } else if first.member.field.length is none {
      out.add("{first.value(firmware, 0)},\n")
    } else {
      out.add("\{\n")
      for fill in group {
        for at in 0..fill.write.count() {
          out.add("{indent}  [{fill.write.first + at}] = {fill.value(firmware, at)},\n")
        }
      }

      out.add("{indent}},\n")
    }
  }
}

const step_starts = ascii_set(".[")

// Returns the `.name` or the `[index]` that starts at this position in a designator.
fn step_at(path: Str, at: Size) -> Str {
  path[at..at + 1 + (path[at + 1..].find_in(step_starts) else path.size - at - 1)]
}

fn Fill.value(self, firmware: Firmware, position: Size) -> Text {
  literal(firmware, @member, @write.item(position), @route)
}
