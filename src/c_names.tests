import ./reader

fn member_names(fields: Str, rules: [Rule]) -> List<Text> {
  members(reader.read("record R \{ {fields} }").records[0], rules).map(member => member.name)
}

test "only a changed field is renamed" {
  expect member_names("a: u8; b: u8;", [:xor(1), :original]) == ["a_stored", "b"]
}

test "a changed field never takes a name that was declared" {
  fields = "a: u8; a_stored: u8; a_stored_: u8;"
  expect member_names(fields, [:xor(1), :original, :original])
    == ["a_stored__", "a_stored", "a_stored_"]
  expect member_names(fields, [:xor(1), :xor(1), :xor(1)])
    == ["a_stored__", "a_stored_stored", "a_stored__stored"]
}

// Describes the first clash, when no field changes.
fn clash_in(declarations: Str) -> Text {
  firmware = reader.read(declarations)
  unchanged = firmware.records.map(record => members(record, record.fields.map(_ => Rule.original)))
  refuse_clashes(firmware, unchanged) catch e { return "{e.name}: {e.first}, {e.second}" }
  "no clash"
}

test "joined names can clash with each other, and with declared ones" {
  expect clash_in("choice A: u8 \{ b } extern A_b;") == "A_b: an extern, option b of A"
  expect clash_in("record A \{ b_get_c: u8; } record A_get_b \{ c: u8; }")
    == "A_get_b_get_c: the getter of A.b_get_c, the getter of A_get_b.c"
  expect clash_in("record R \{ a: u8; } instance R_set_a: R;")
    == "R_set_a: an instance, the setter of R.a"
}

// The loop `for (size_t az_i = 0; …) x.a[az_i] = az_i;` would compile, and store the wrong values.
test "an option can't be hidden by one of the header's variables" {
  expect clash_in("choice az: u8 \{ i }") == "az_i: one of the header's own names, option i of az"
}

test "names that C has taken" {
  expect clash_in("choice size: u8 \{ t }") == "size_t: a standard type, option t of size"
  expect clash_in("record R \{ default: u8; }") == "default: a keyword, a field of R"
  expect clash_in("record log \{ a: u8; }") == "log: a standard function, a record"
}

test "a field may have any name that C allows it, and an extern may be a standard function" {
  expect clash_in("record R \{ R: u8; log: u8; size_t: u8; az_i: u8; f: ptr = &sin; } extern sin;")
    == "no clash"
}

test "an option that's too large for a 16-bit int is a macro, so no field can have its name" {
  clashes = [
    "i32 \{ a = -32769 }",
    "i32 \{ a = -32768 }",
    "u16 \{ a = 32767 }",
    "u16 \{ a = 32768 }",
  ].map(choice => clash_in("choice C: {choice} record R \{ C_a: u8; }"))
  clash = "C_a: option a of C, a field of R"
  expect clashes == [clash, "no clash", "no clash", clash]
}
