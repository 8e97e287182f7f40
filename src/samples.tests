// Generates declarations for other modules' tests.
import random { Rng }

// Each type has few values, so that instances often agree with each other and with the default.
const types: List<(Text, List<Text>)> = [
  ("u8", ["0", "1", "255"]),
  ("i16", ["0", "-32768", "32767"]),
  ("u32", ["0", "115200", "0xffffffff"]),
  ("i64", ["0", "-1", "-9223372036854775808"]),
  ("bool", ["false", "true", "true"]),
  ("Mode", ["off", "failed", "running"]),
  ("f32", ["0", "-0.0", "nan"]),
  ("f64", ["0", "0.1", "-inf"]),
  ("ptr", ["null", "&self", "&self.f0"]),
  ("ptr", ["&x0_0", "&handler", "0x4000"]),
  ("ptr", ["&self.f0", "&x0_0.f0", "&handler"]),
]

// Each record has up to `max_fields` fields and up to `max_instances` instances.
pub fn declarations(seed: u32, records: Size, max_fields: Size, max_instances: Size) -> Text {
  var rng = random.new(seed)
  var text = """
    set pointer_size = {[2, 4, 8][rng.below(3)]}; set store_bytes = {2 + rng.below(8)};
    set max_align = {[1, 2, 4, 8][rng.below(4)]};
    choice Mode: i8 \{ off, running, failed = -1 } extern handler;
    """

  for record in 0..records {
    var fields = List<(Size, Size?)>()
    text.add("\nrecord R{record} \{")
    for at in 0..1 + rng.below(max_fields) {
      kind = rng.below(types.size)
      length: Size? = if rng.below(4) == 0 { 1 + rng.below(12) } else { none }
      fields.push((kind, length))
      text.add("\n  f{at}: {types[kind].0}{brackets(length)} = {value(edit rng, kind)}")
      if rng.below(8) == 0 { text.add(" visible") }
      if rng.below(10) > 0 {
        text.add(" reads {rng.below(20)} writes {rng.below(3)} sites 1")
      }

      text.add(";")
    }

    text.add("\n}")
    for at in 0..1 + rng.below(max_instances) {
      length: Size? = if rng.below(5) == 0 { 1 + rng.below(4) } else { none }
      text.add("\ninstance x{record}_{at}{brackets(length)}: R{record} \{")
      text.add("{overrides(edit rng, fields)} }")
    }
  }

  text
}

// Records with too many fields and unlike instances for the search to try everything. Each instance
// is on the edge of keeping its copy.
pub fn crowded(seed: u32, records: Size) -> Text {
  var rng = random.new(seed), text = ""
  for record in 0..records {
    field_count = 9 + rng.below(4)
    text.add("record R{record} \{")
    for at in 0..field_count {
      reads = [1, 10, 100][rng.below(3)] * (1 + rng.below(9))
      text.add(" f{at}: u32 = 1 reads {reads} writes 0 sites {1 + rng.below(4)};")
    }

    text.add(" buffer: u8[{4 + 4 * rng.below(3)}]; }\n")
    for at in 0..12 + rng.below(12) {
      text.add("instance x{record}_{at}: R{record} \{")
      for field in 0..field_count { text.add(" f{field} = {[0, 1, 1, 1, 1, 2][rng.below(6)]};") }
      text.add(" }\n")
    }
  }

  text
}

// Records that hold the ones after them, each with two plain fields and up to `max_instances`
// instances. They're small, so many instances are on the edge of keeping their copies.
pub fn nested(seed: u32, records: Size, max_instances: Size) -> Text {
  var rng = random.new(seed)
  var text = "set store_bytes = {2 + rng.below(8)}; set loop_bytes = {rng.below(8)};"
  var held = List<List<Size>>.filled(records, [])
  for record in reverse 0..records {
    text.add(
      "\nrecord R{record} \{ n: u16 = 1 {counts(edit rng)}; p: ptr = &self {counts(edit rng)};"
    )
    for at in 0..min(records - 1 - record, 2) {
      held[record].push(record + 1 + rng.below(records - 1 - record))
      mark = if rng.below(12) == 0 { " visible" } else { "" }
      text.add(" r{at}: R{held[record][at]}[{2 + rng.below(2)}]{mark};")
    }

    text.add(" buffer: u8[{1 + rng.below(8)}]; }")
  }

  for record in 0..records {
    for at in 0..rng.below(max_instances + 1) {
      text.add("\ninstance x{record}_{at}{["", "", "[2]"][rng.below(3)]}: R{record} \{")
      text.add(" {path(edit rng, held, record)}n = {rng.below(3)};")
      text.add(
        " {path(edit rng, held, record)}p = {["null", "&self", "&x{record}_0"][rng.below(3)]}; }"
      )
    }
  }

  text
}

// Records that hold a Link, or a Node with a Link in it. `inner_fields` may change in those two,
// and `own_fields` in each of the others. The instances are on the edge of keeping their copies,
// and a record with more than eight such fields has eight of them.
pub fn linked(seed: u32, inner_fields: Size, own_fields: [Size]) -> Text {
  var rng = random.new(seed)
  in_node = rng.below(inner_fields)
  in_link = inner_fields - 1 - in_node
  var text = """
    set store_bytes = {5 + rng.below(4)}; set number_bytes = {rng.below(4)};
    record Link \{ next: ptr = &self {counts(edit rng)}; {numbers(edit rng, in_link)} }
    record Node \{ link: Link; {numbers(edit rng, in_node)} }
    instance head: Link; instance root: Node \{ {some_numbers(edit rng, "", in_node)} }
    """

  for record, count in own_fields {
    has_node = record == 0 or rng.below(2) == 0
    (held, link) = if has_node { ("Node", "inner.link") } else { ("Link", "inner") }
    text.add("\nrecord R{record} \{ inner: {held}; {numbers(edit rng, count)} }")
    for at in 0..if count > 8 { 8 } else { 6 + rng.below(8) } {
      text.add("\ninstance x{record}_{at}: R{record} \{ {some_numbers(edit rng, "", count)}")
      text.add(some_numbers(edit rng, "{link}.", in_link))
      if has_node { text.add(some_numbers(edit rng, "inner.", in_node)) }
      text.add(if rng.below(6) == 0 { " {link}.next = &head; }" } else { " }" })
    }
  }

  text
}

fn numbers(edit rng: Rng, count: Size) -> Text {
  List.filled_by(count, at => "n{at}: u32 = 1 {counts(edit rng)};").join(" ")
}

fn some_numbers(edit rng: Rng, path: Str, count: Size) -> Text {
  var text = ""
  for at in 0..count {
    if rng.below(4) == 0 { text.add(" {path}n{at} = {[0, 2][rng.below(2)]};") }
  }

  text
}

// Makes about a third of the instances const, in any of the declarations above.
pub fn with_constants(declarations: Str, seed: u32) -> Text {
  var rng = random.new(seed), text = ""
  for line in declarations.lines() {
    is_const = line.starts_with("instance ") and rng.below(3) == 0
    text.add("{if is_const { line.replace(" \{", " const \{") } else { Text(line) }}\n")
  }

  text
}

fn counts(edit rng: Rng) -> Text { "reads {rng.below(30)} writes 0 sites {1 + rng.below(3)}" }

// Returns the steps to a record inside this one, or none. `held` has the records that each holds.
fn path(edit rng: Rng, held: [List<Size>], record: Size) -> Text {
  at = rng.below(held[record].size + 1)
  inner = held[record].get(at) else return ""
  "r{at}{["", "[0]", "[1]"][rng.below(3)]}.{path(edit rng, held, inner)}"
}

fn overrides(edit rng: Rng, fields: [(Size, Size?)]) -> Text {
  var text = ""
  for at, (kind, length) in fields {
    if rng.below(4) > 0 { continue }
    var items = List<Text>()
    for _ in 0..rng.below((length else 0) + 1) { items.push(value(edit rng, kind)) }
    initial = if items.is_empty() { value(edit rng, kind) } else { "[{items.join(", ")}]" }
    text.add(" f{at} = {initial};")
  }

  text
}

fn value(edit rng: Rng, kind: Size) -> Text { types[kind].1[rng.below(3)] }

fn brackets(length: Size?) -> Text {
  if length is some(count) { "[{count}]" } else { "" }
}
