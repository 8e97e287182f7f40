fn mistake_in(text: Str) -> Text {
  _ = read(text) catch e { return e.message }
  "no mistake"
}

const mixed = "record R \{ a: u8; b: u64; c: i16[3]; d: ptr; e: bool; }"

// Returns the offset of each field, and then the record's size.
fn layout(text: Str) -> List<Size> {
  record = read(text).records[0]
  record.fields.map(field => field.offset) + [record.size]
}

test "fields are laid out as the target's C compiler would" {
  expect layout(mixed) == [0, 8, 16, 24, 28, 32]
  expect layout("set pointer_size = 8; {mixed}") == [0, 8, 16, 24, 32, 40]
  expect layout("{mixed} set pointer_size = 2; set max_align = 1;") == [0, 1, 9, 15, 17, 18]
}

test "options are numbered as in C" {
  expect read("choice C: i8 \{ a, b = -2, c, d, e = 127 }").choices[0].codes.values()
    == [0, 0xfe, 0xff, 0, 127]
}

test "every field of a visible record is visible" {
  expect read("record R visible \{ a: u8; b: u8; }").records[0].fields.all(f => f.is_visible)
}

test "each setting reaches its own place" {
  firmware = read("""
    set budget = 1; set store_bytes = 2; set loop_bytes = 3;
    set number_cycles = 4; set number_bytes = 5; set choice_cycles = 6; set choice_bytes = 7;
    set float_cycles = 8; set float_bytes = 9; set pointer_cycles = 10; set pointer_bytes = 11;
    """)

  target = firmware.target
  expect firmware.budget == 1 and target.store_bytes == 2 and target.loop_bytes == 3
  expect [target.number, target.choice, target.float, target.pointer].map(
    cost => (cost.cycles, cost.bytes)
  ) == [(4, 5), (6, 7), (8, 9), (10, 11)]
}

test "mistakes in settings and declarations" {
  expect mistake_in("set speed = 1;") == "there's no setting named speed"
  expect mistake_in("set budget = 1; set budget = 2;") == "budget is set twice"
  expect mistake_in("set pointer_size = 1;") == "pointer_size has to be one of [2, 4, 8]"
  expect mistake_in("set loop_bytes = 65536;") == "loop_bytes has to fit in 16 bits"
  expect mistake_in("choice C: f32 \{ a }") == "expected an integer type"
  expect mistake_in("choice C: u8 \{ a = 255, b }") == "256 isn't from 0 to 255"
  expect mistake_in("choice C: u8 \{ a, a }") == "a is declared twice"
  expect mistake_in("record R \{ a: u8; a: u8; }") == "a is declared twice"
  expect mistake_in("record R \{ a: R; }") == "R isn't a type that a field can have"
  expect mistake_in("record R \{ a: u8[0]; }") == "an array can't be empty"
  expect mistake_in("{mixed} extern R;") == "R is declared twice"
  expect mistake_in("extern self;") == "self is a reserved name"
  expect mistake_in("instance x: R;") == "there's no record named R"
}

test "the instances have to fit in memory" {
  small = "set pointer_size = 2; record R \{ a: u8[1024]; } instance x[64]: R;"
  expect mistake_in(small) == "no mistake"
  expect mistake_in("{small} instance y: R;") == "y doesn't fit in 65,536 bytes of memory"
  expect mistake_in("record R \{ a: u64[0x100_0000_0000_0000]; }")
    == "a doesn't fit in 4,294,967,296 bytes of memory"
}
