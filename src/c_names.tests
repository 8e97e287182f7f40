import ./reader

fn member_names(fields: Str, rules: [Rule]) -> List<Text> {
  members(reader.read("record R \{ {fields} }").records[0], rules).map(member => member.name)
}

test "only a changed field is renamed" {
  expect member_names("a: u8; b: u8;", [:xor(1), :original]) == ["a_stored", "b"]
}

test "a changed field never takes a name that was declared" {
  fields = "a: u8; a_stored: u8; a_stored_: u8;"
  expect member_names(fields, [:xor(1), :original, :original])
    == ["a_stored__", "a_stored", "a_stored_"]
  expect member_names(fields, [:xor(1), :xor(1), :xor(1)])
    == ["a_stored__", "a_stored_stored", "a_stored__stored"]
}
