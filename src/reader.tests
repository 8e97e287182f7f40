fn mistake_in(text: Str) -> Text {
  _ = read(text) catch e { return e.message }
  "no mistake"
}

const mixed = "record R \{ a: u8; b: u64; c: i16[3]; d: ptr; e: bool; }"

// Returns the offset of each field, and then the record's size.
fn layout(text: Str) -> List<Size> {
  record = read(text).records[0]
  record.fields.map(field => field.offset) + [record.size]
}

test "fields are laid out as the target's C compiler would" {
  expect layout(mixed) == [0, 8, 16, 24, 28, 32]
  expect layout("set pointer_size = 8; {mixed}") == [0, 8, 16, 24, 32, 40]
  expect layout("{mixed} set pointer_size = 2; set max_align = 1;") == [0, 1, 9, 15, 17, 18]
}

test "options are numbered as in C" {
  expect read("choice C: i8 \{ a, b = -2, c, d, e = 127 }").choices[0].codes.values()
    == [0, 0xfe, 0xff, 0, 127]
}

test "every field of a visible record is visible" {
  expect read("record R visible \{ a: u8; b: u8; }").records[0].fields.all(f => f.is_visible)
}

test "each setting reaches its own place" {
  firmware = read("""
    set budget = 1; set store_bytes = 2; set loop_bytes = 3;
    set number_cycles = 4; set number_bytes = 5; set choice_cycles = 6; set choice_bytes = 7;
    set float_cycles = 8; set float_bytes = 9; set pointer_cycles = 10; set pointer_bytes = 11;
    """)

  target = firmware.target
  expect firmware.budget == 1 and target.store_bytes == 2 and target.loop_bytes == 3
  expect [target.number, target.choice, target.float, target.pointer].map(
    cost => (cost.cycles, cost.bytes)
  ) == [(4, 5), (6, 7), (8, 9), (10, 11)]
}

test "mistakes in settings and declarations" {
  expect mistake_in("set speed = 1;") == "there's no setting named speed"
  expect mistake_in("set budget = 1; set budget = 2;") == "budget is set twice"
  expect mistake_in("set pointer_size = 1;") == "pointer_size has to be one of [2, 4, 8]"
  expect mistake_in("set loop_bytes = 65536;") == "loop_bytes has to fit in 16 bits"
  expect mistake_in("choice C: f32 \{ a }") == "expected an integer type"
  expect mistake_in("choice C: u8 \{ a = 255, b }") == "256 isn't from 0 to 255"
  expect mistake_in("choice C: u8 \{ a, a }") == "a is declared twice"
  expect mistake_in("record R \{ a: u8; a: u8; }") == "a is declared twice"
  expect mistake_in("record R \{ a: S; }") == "S isn't a type that a field can have"
  expect mistake_in("record R \{ a: u8[0]; }") == "an array can't be empty"
  expect mistake_in("{mixed} extern R;") == "R is declared twice"
  expect mistake_in("{mixed} instance x: R; instance x: R;") == "x is declared twice"
  expect mistake_in("extern self;") == "self is a reserved name"
  expect mistake_in("extern az_value;") == "az_value is a reserved name"
  expect mistake_in("instance x: R;") == "there's no record named R"
}

test "the instances have to fit in memory" {
  small = "set pointer_size = 2; record R \{ a: u8[1024]; } instance x[64]: R;"
  expect mistake_in(small) == "no mistake"
  expect mistake_in("{small} instance y: R;") == "y doesn't fit in 65,536 bytes of memory"
  expect mistake_in("record R \{ a: u64[0x100_0000_0000_0000]; }")
    == "a doesn't fit in 4,294,967,296 bytes of memory"
}

fn default_of(field: Str) -> Value {
  firmware = read("""
    choice Mode: u8 \{ off, on = 7 }
    record R \{ f: {field}; buffer: u16[4]; }
    instance one: R; instance pool[3]: R; extern handler;
    """)

  firmware.records[0].fields[0].default
}

test "a default of each type is read as its bits" {
  expect default_of("u32") == Value { bits: 0 }
  expect default_of("i16 = -32768").bits == 0x8000
  expect default_of("i64 = -1").bits == u64.max_value()
  expect default_of("bool = true").bits == 1 and default_of("Mode = on").bits == 7
  expect default_of("f32 = -0.0").bits == 0x8000_0000
  expect default_of("f64 = 1.5e0").bits == 0x3ff8_0000_0000_0000
  expect F32.from_bits(u32(default_of("f32 = nan").bits)).is_nan()
  expect default_of("f64 = -inf").bits == (-F64.infinity()).bits()
}

test "no type of field reads a whole number as another than C does" {
  (kind, sign) = (each("u8", "i64", "ptr", "f32", "f64"), each("", "-", "+"))
  (spelled, in_c) = each(("10", 10), ("010", 8), ("0010", 8), ("0x10", 16), ("0b10", 2))
  value = default_of("{kind} = {sign}{spelled}") catch _ {
    expect spelled != "10" or sign != ""
    return
  }

  expect value == default_of("{kind} = {sign}{in_c}")
}

test "a pointer is read as an offset from nothing, from self or from a name" {
  expect default_of("ptr = null") == Value { bits: 0 }
  expect default_of("ptr = 0x4000_0000") == Value { bits: 0x4000_0000 }
  expect default_of("ptr = &self") == Value { base: :own, bits: 0 }
  expect default_of("ptr = &self.buffer[4]") == Value { base: :own, bits: 12 }
  expect default_of("ptr = &pool[2].buffer[1]") == Value { base: :symbol(1), bits: 30 }
  expect default_of("ptr = &pool[3]") == Value { base: :symbol(1), bits: 36 }
  expect default_of("ptr = &handler") == Value { base: :symbol(2), bits: 0 }
}

test "an instance overrides defaults, and items that it doesn't list keep theirs" {
  firmware = read("""
    record R \{ a: u8 = 1; b: u8[3] = 2; c: u8[3] = 3; }
    instance x: R \{ c = 9; b = [8]; }
    """)

  items = firmware.instances[0].values.map(value => [0, 2].map(at => value.item(at).bits))
  expect items == [[1, 1], [8, 2], [9, 9]]
}

test "an instance's own name is a self-pointer, unless it names an array of them" {
  firmware = read("""
    record R \{ next: ptr = &self; }
    instance x: R \{ next = &x; }
    instance pool[2]: R \{ next = &pool; }
    """)

  expect firmware.instances.map(instance => instance.values[0].rest.base) == [:own, :symbol(1)]
}

test "a field is pointed at if a default or an initial value names it, in that record alone" {
  firmware = read("""
    record A \{ whole: ptr = &self; list: ptr[2] = &self.a[2]; a: u8[2]; b: u8; c: u8; }
    record B \{ a: u8; b: u8; c: u8; p: ptr = &x; }
    instance x: A \{ list = [null, &y[1].b]; }
    instance y[2]: B \{ p = &self.c; }
    """)

  expect firmware.records.map(record => {
    record.fields.filter(field => field.is_pointed_at).map(field => field.name).join(" ")
  }) == ["a", "b c"]
}

test "a comment ends with its line, however lines end" {
  end = each("\n", "\r\n", "\r")
  firmware = read("record R \{ a: u8 // The DMA engine reads this.{end}visible;{end}b: u8; }")
  expect firmware.records[0].fields.map(field => field.is_visible) == [true, false]
  expect read("{mixed} // One.{end}instance x: R;{end}").instances.size == 1
  expect read("// One.{end}{end}  oops") fails scan.ParseError { line: 3, column: 3, .. }
}

test "mistakes in values" {
  expect mistake_in("record R \{ a: u8 = 256; }") == "256 isn't from 0 to 255"
  expect mistake_in("record R \{ a: u8 = -1; }") == "-1 isn't from 0 to 255"
  expect mistake_in("record R \{ a: i8 = 0x80; }") == "128 isn't from -128 to 127"
  expect mistake_in("record R \{ a: bool = 1; }") == "expected true or false"
  expect mistake_in("record R \{ a: f32 = 1e39; }") == "expected a float that fits"
  expect mistake_in("record R \{ a: f32 = 010; }") == "expected a number with no leading 0"
  expect mistake_in("record R \{ a: u32 = &self; }") == "a isn't a pointer"
  expect mistake_in("record R \{ a: ptr = &x; }") == "there's no instance or extern named x"
  expect mistake_in("record R \{ a: ptr = &x.b; } extern x;") == "the layout of x isn't known"
  expect mistake_in("record R \{ a: ptr = &self[0]; }") == "self isn't an array"
  expect mistake_in("record R \{ a: ptr[2] = &self.a[3]; }") == "a has no item 3"
  expect mistake_in("record R \{ a: ptr = &x[2].a; } instance x[2]: R;") == "x has no item 2"
  expect mistake_in("choice C: u8 \{ a } record R \{ f: C = b; }") == "C has no option b"
  expect mistake_in("choice C: u8 \{ a = 1 } record R \{ f: C; }")
    == "f needs a default, since none of its options is 0"
  expect mistake_in("{mixed} instance x: R \{ z = 1; }") == "R has no field z"
  expect mistake_in("{mixed} instance x: R \{ a = 1; a = 1; }") == "a is set twice"
  expect mistake_in("{mixed} instance x: R \{ a = [1]; }") == "a isn't an array"
  expect mistake_in("{mixed} instance x: R \{ c = [1, 2, 3, 4]; }")
    == "c has more values than items"
}

test "an inner record is laid out as a nested struct, wherever it's declared" {
  outer = "record Outer \{ a: u8; inner: Inner[2]; b: u8; small: Small; }"
  inner = "record Inner \{ wide: u64; small: Small; } record Small \{ a: u8; b: u16; }"
  (align, expected) =
    each((8, [0, 8, 40, 42, 48]), (4, [0, 4, 28, 30, 36]), (1, [0, 1, 23, 24, 27]))
  records = read("set max_align = {align}; {each(outer + inner, inner + outer)}").records
  expect records.map(record => record.name) == ["Small", "Inner", "Outer"]
  expect records[2].fields.map(field => field.offset) + [records[2].size] == expected
}

test "mistakes in nesting" {
  expect mistake_in("record R \{ a: R; }") == "R contains itself, through R.a"
  expect mistake_in("record u8 \{ a: u8; }") == "u8 is a reserved name"
  expect mistake_in("choice C: u8 \{ a } record C \{ a: C; }") == "C is declared twice"
  expect mistake_in("record A \{ b: B; } record B \{ c: C[2]; } record C \{ n: u8; b: B; }")
    == "B contains itself, through C.b"
  expect read("record A \{ b: B; }\nrecord B \{ a: A; }") fails scan.ParseError {
    line: 2,
    column: 15,
    ..,
  }

  expect mistake_in("{mixed} record S \{ r: R = 0; }")
    == "r is a record, so it can't have a default"
  expect mistake_in("{mixed} record S \{ r: R reads 0 writes 0 sites 0; }")
    == "r is a record, so it can't have counts"
  expect mistake_in("record A \{ b: B[0x100_0000_0000_0000]; } record B \{ a: u8[0x1_0000_0000]; }")
    == "b doesn't fit in 4,294,967,296 bytes of memory"
}

const parts = """
  record Link \{ next: ptr = &self; prev: ptr = &self; }
  record Timer \{ period: u16 = 9; link: Link; marks: u8[4]; }
  """

fn pointer_in_task(pointer: Str) -> Value {
  read(
    "{parts} record Task \{ p: ptr = {pointer}; timers: Timer[3]; }"
  ).records[2].fields[0].default
}

test "a pointer takes a path, in which a missing index means the first element" {
  expect ["timers", "timers.link", "timers[2].link.prev", "timers[1].marks[4]", "timers[3]"].map(
    path => pointer_in_task("&self.{path}").bits
  ) == [4, 8, 44, 36, 52]
  expect pointer_in_task("&self.timers[3].link") fails scan.ParseError {
    message: "timers has no item 3",
    ..,
  }

  expect pointer_in_task("&self.timers.link[0]") fails scan.ParseError {
    message: "link isn't an array",
    ..,
  }

  expect pointer_in_task("&self.timers.next") fails scan.ParseError {
    message: "Timer has no field next",
    ..,
  }

  expect pointer_in_task("&self.timers.period.low") fails scan.ParseError {
    message: "period isn't a record, so it has no field low",
    ..,
  }
}

test "only a pointer to a plain field holds it back" {
  firmware = read("""
    record Task \{ timer: Timer; a: ptr = &self.timer.link; b: ptr = &self.timer.link.prev; }
    {parts}
    """)

  expect firmware.records
      .flat_map(record => record.fields)
      .filter(field => field.is_pointed_at)
      .map(field => field.name)
    == ["prev"]
}

fn task_with(assignments: Str) -> Text {
  "{parts} record Task \{ id: u8; timers: Timer[4]; } instance x: Task \{ {assignments} }"
}

// Returns what `value` finds in each timer.
fn in_timers(assignments: Str, value: fn([Initial]) -> Value) -> List<Int> {
  timers = read(task_with(assignments)).instances[0].values[1]
  List.filled_by(4, at => Int.wrap(value(timers.element(at)).bits))
}

test "a path sets one element, or every element if it has no index" {
  expect in_timers("timers[2].period = 5; timers[0].period = 6;", timer => timer[0].rest)
    == [6, 9, 5, 9]
  expect in_timers("timers[1].marks = 1; timers.period = 5;", timer => timer[0].rest)
    == [5, 5, 5, 5]
  expect in_timers("timers[1].marks = [1, 2]; timers.period = 5;", timer => timer[2].item(1))
    == [0, 2, 0, 0]
}

test "in an instance's values self is the whole instance, and in a default it's the inner record" {
  pointer = "&{each("self", "x")}.timers[1].link"
  one_by_one = List.filled_by(4, at => "timers[{at}].link.next = {pointer};").join(" ")
  expect in_timers(one_by_one, timer => timer[1].element(0)[0].rest) == [16, 0, -16, -32]

  // For all of the timers at once, it's an offset from the instance's name.
  timers = read(task_with("timers.link.next = {pointer};")).instances[0].values[1]
  expect timers.element(each(0..4))[1].element(0)[0].rest == Value { base: :symbol(0), bits: 24 }

  expect in_timers("timers.link.next = &self;", timer => timer[1].element(0)[1].rest)
    == [0, 0, 0, 0]
}

test "the items that a list leaves out keep a default that's relative to their own record" {
  firmware = read("""
    record Inner \{ p: ptr[2] = &self; } record Outer \{ n: u32; inner: Inner; }
    instance x: Outer \{ inner.p = [&self]; }
    """)

  pointers = firmware.instances[0].values[1].element(0)[0]
  expect [0, 1].map(at => Int.wrap(pointers.item(at).bits)) == [-4, 0]
}

test "mistakes in paths" {
  expect mistake_in(task_with(each("timers = 1;", "timers[1] = [1];")))
    == "timers is a record, so it can't be given a value as a whole"
  expect mistake_in(task_with("timers.speed = 1;")) == "Timer has no field speed"
  expect mistake_in(task_with("timers[4].period = 1;")) == "timers has no item 4"
  expect mistake_in(task_with("timers.link[0].next = null;")) == "link isn't an array"
  expect mistake_in(task_with("timers.marks[0] = 1;"))
    == "marks takes a value or a list, and no index"
  expect mistake_in(task_with("id.low = 1;")) == "id isn't a record, so it has no field low"
}

test "two paths can't set the same item, and the later one is blamed" {
  (first, second) = each(("", ""), ("", "[3]"), ("[3]", ""), ("[3]", "[3]"))
  declarations = task_with("timers{first}.marks = [1];\ntimers{second}.marks = 1;")
  expect read(declarations) fails scan.ParseError { message: "marks is set twice", line: 3, .. }
}

test "paths that cross set the same item just if every step overlaps" {
  grid = "record C \{ n: u8; } record R \{ c: C[2]; } record G \{ r: R[2]; } instance g: G"
  expect mistake_in("{grid} \{ r[0].c.n = 1; r.c[1].n = 2; }") == "n is set twice"
  expect mistake_in("{grid} \{ r[0].c.n = 1; r[1].c[1].n = 2; }") == "no mistake"
}
