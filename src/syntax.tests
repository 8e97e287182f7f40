fn mistake_in(text: Str) -> Text {
  _ = parse(text) catch e { return "{e.line}:{e.column}: {e.message}" }
  "no mistake"
}

test "each kind of declaration is parsed" {
  file = parse("""
    set budget = 1_000;  // A comment.
    extern on_byte; /* Another. */
    choice Parity: u8 \{ off, odd = 0x3, }
    record Uart \{
      control: u32 = 5 visible;
      cursor: ptr = &self.buffer[2] reads 7 writes 8 sites 9;
      buffer: u8[16];
    }
    instance console: Uart;
    instance spare[2]: Uart \{ buffer = [1, 2]; control = 0; }
    """)

  expect file.settings.map(((name, value)) => "{name.text} {value}") == ["budget 1000"]
  expect file.externs.map(name => name.text) == ["on_byte"]
  expect file.choices[0].options.map(option => option.1?.text) == [none, "0x3"]
  fields = file.records[0].fields
  expect fields.map(field => field.is_visible) == [true, false, false]
  expect fields[1].usage == Usage { reads: 7, writes: 8, sites: 9 }
  expect fields[1].default is some(:address(_, [Indexed { index: some(2), .. }]))
  expect fields[2].kind.index == 16 and fields[2].default is none
  expect file.instances.map(instance => instance.variable.index) == [none, 2]
  expect file.instances[1].values[0].1 is :list([_, _])
}

test "a field can be marked visible after its counts, and can be named by a keyword" {
  file = parse("record R \{ visible: u8 reads 1 writes 1 sites 1 visible; reads: u8; }")
  expect file.records[0].fields.map(field => field.is_visible) == [true, false]
}

test "an integer is decimal, hex or binary, and has up to 64 bits" {
  expect ["0", "-128", "0xFf", "0b1_01"].map(text => integer(text)) == [0, -128, 255, 5]
  expect integer("18446744073709551615") == i128(u64.max_value())
  expect integer(each("", "-", "0x", "_1", "010", "--1", "1.5", "0b2", "18446744073709551616"))
    is none
}

test "a mistake is reported with its place" {
  expect mistake_in("\n  struct") == "2:3: expected set, extern, choice, record or instance"
  expect mistake_in("record R \{}") == "1:11: expected a name"
  expect mistake_in("record R \{ a: u8 = ; }") == "1:20: expected a value"
  expect mistake_in("record R \{ a: u8 visibel; }") == "1:18: expected `;`"
  expect mistake_in("record R \{ a: u8 reads 1; }") == "1:25: expected writes and a count"
  expect mistake_in("record R \{ a: u8 reads 1 writes 0 sites 0; }")
    == "1:42: a field that's accessed has a site"
  expect mistake_in("set budget = -1;") == "1:14: expected a whole number from 0 to 2^56"
}

test "const can follow an instance's record, and can still be a name" {
  file = parse("""
    record const \{ const: u8; }
    instance const: const; instance b[2]: const const; instance c: const const\{ const = 1; }
    """)

  expect file.instances.map(instance => instance.is_const) == [false, true, true]
}

test "const is refused except after an instance's record" {
  expect mistake_in("record R const \{ a: u8; }") == "1:10: expected `\{`"
  expect mistake_in("record R \{ a: u8 const; }") == "1:18: expected `;`"
  expect mistake_in("record R \{ a: const u8; }") == "1:21: expected `;`"
  expect mistake_in("instance x: const R;") == "1:19: expected `;`"
  expect mistake_in("instance x: R const const;") == "1:21: expected `;`"
  expect mistake_in("instance x: R constant;") == "1:15: expected `;`"
}
