// Writes each instance's definition, with an initializer if it's const or keeps its initial copy.
part of c_header

fn add_definition(
  edit out: Text,
  firmware: Firmware,
  instance: Instance,
  members: [List<Member>],
  startup: Startup,
) {
  if not startup.is_copied { return out.add("{variable(firmware, instance)};\n") }
  writes = startup.writes_in_copy()

  // C11 has no empty braces, and with no initializer a const instance could be put in RAM. Any
  // other instance only keeps its copy if that has a write in it.
  if instance.is_const and writes.is_empty() {
    return out.add("{variable(firmware, instance)} = \{0};\n")
  }

  out.add("{variable(firmware, instance)} = \{\n")
  if instance.length is some(length) {
    for at in 0..length {
      out.add("  [{at}]")
      fills = fills_in(firmware, "{instance.name}[{at}]", members, writes)
      add_part(edit out, firmware, fills, from: 0, indent: "  ")
    }
  } else {
    fills = fills_in(firmware, instance.name, members, writes)
    add_parts(edit out, firmware, fills, from: 0, indent: "  ")
  }

  out.add("};\n")
}

// Returns what the writes put in one element, in the order of their offsets.
fn fills_in(
  firmware: Firmware,
  element: Str,
  members: [List<Member>],
  writes: [Write],
) -> List<Fill> {
  var fills = List<Fill>()
  for write in writes {
    member = members[write.field.record][write.field.index]
    for route in take routes(firmware, element, write) { fills.push(Fill { route, member, write }) }
  }

  fills.sort_by_int(fill => fill.route.offset + fill.member.field.offset_of(fill.write.first))
  fills
}

// Returns a route to each record that a write reaches in one element.
fn routes(firmware: Firmware, element: Str, write: Write) -> List<Route> {
  var reached: List<Route> = [Route { element }]
  for span in reverse write.within {
    field = firmware.field(span.field)

    // This is the usual case. Extending the routes, and not copying them, keeps deep nesting quick.
    if span.count == 1 {
      for edit route in reached { route.enter(field, span.first) }
      continue
    }

    reached = reached.flat_map(outer => List.filled_by(span.count, at => {
      var route = copy outer
      route.enter(field, span.first + at)
      route
    }))
  }

  reached
}

// What one write puts in one plain field of an initial copy.
data Fill { route: Route, member: read Member, write: read Write }

// A fill's designator is its route's selectors, and then its member.
fn Fill.selector_count(self) -> Size { @route.selectors.size + 1 }

fn Fill.selector(self, at: Size) -> Selector {
  if at < @route.selectors.size { @route.selectors[at] } else { :member(@member.name) }
}

// Adds fills that are in order, and have the same first `from` selectors. Each array or record is
// named just once, with braces around its parts, since gcc copies all of it each time that it's
// named.
fn add_parts(edit out: Text, firmware: Firmware, fills: [Fill], from: Size, indent: Str) {
  for chunk in fills.chunks_by(fill => fill.selector(from)) {
    out.add(indent)
    add_part(edit out, firmware, chunk, from, indent)
  }
}

// Adds all of the further selectors that the fills share, and then what they put there.
fn add_part(edit out: Text, firmware: Firmware, fills: [Fill], from: Size, indent: Str) {
  (first, last) = (fills[0], fills[fills.size - 1])
  for at in from..first.selector_count() {
    if first.selector(at) != last.selector(at) {
      out.add(" = \{\n")
      add_parts(edit out, firmware, fills, at, "{indent}  ")
      return out.add("{indent}},\n")
    }

    first.selector(at).add_to(edit out)
  }

  add_field(edit out, firmware, fills, indent)
}

// Adds what follows a plain field's designator. Only an array has more than one fill.
fn add_field(edit out: Text, firmware: Firmware, fills: [Fill], indent: Str) {
  if fills[0].member.field.length is none { return out.add(" = {fills[0].value(firmware, 0)},\n") }
  out.add(" = \{\n")
  for fill in fills {
    for at in 0..fill.write.count() {
      out.add("{indent}  [{fill.write.first + at}] = {fill.value(firmware, at)},\n")
    }
  }

  out.add("{indent}},\n")
}

fn Fill.value(self, firmware: Firmware, position: Size) -> Text {
  literal(firmware, @member, @write.item(position), @route)
}
