// The firmware as it's declared today: its records, their layout and their initial values.
import ./encoding { Base, Value, Width }
import ./syntax { Usage }

// What a rule adds for each word of a value: cycles to an access, and bytes of code to a site.
pub data Cost { cycles: u16, bytes: u16 }

// The default costs are rough figures for a Cortex-M.
pub data Target {
  pointer_size: Width = :four,
  max_align: Width = :eight,
  store_bytes: u16 = 8,  // The code for one word that's stored at startup.
  loop_bytes: u16 = 8,   // The code for a loop around such a store.
  number: Cost = Cost { cycles: 1, bytes: 4 },
  choice: Cost = Cost { cycles: 1, bytes: 4 },
  float: Cost = Cost { cycles: 3, bytes: 8 },
  pointer: Cost = Cost { cycles: 2, bytes: 6 },
}

// Returns how many of the machine's words a value takes. A word is as wide as a pointer.
pub fn Target.words_in(self, width: Width) -> Int { width.bytes.ceil_div(@pointer_size.bytes) }

pub data Choice { name: Text, is_signed: Bool, width: Width, codes: Map<Text, u64> }

pub fn Choice.option_name(self, code: u64) -> Text {
  for name, other in @codes {
    if other == code { return name }
  }

  panic("a declared value is one of its choice's options")
}

pub type Kind = unsigned | signed | boolean | float | pointer | choice(Size) | record(Size)

pub data FieldId { record: Size, index: Size }

// An array's `width` and `default` are those of each item. A field that holds a record has the
// width of the widest value inside, which sets its alignment. Any other field is a *plain* one.
pub data Field {
  name: Text,
  kind: Kind,
  width: Width,
  item_size: Size,
  length: Size?,
  offset: Size,
  default: Value = Value { bits: 0 },
  is_visible: Bool,
  visible_in: FieldId? = none,  // The outer field that makes it visible, if it isn't marked itself.
  // Whether a declared pointer names it, and so gets around its accessors.
  is_pointed_at: Bool = false,
  // The first const instance that would need a write at startup if this pointer were changed.
  pinned_by: Size? = none,
  usage: Usage?,
}

pub fn Field.item_count(self) -> Size { @length else 1 }

pub fn Field.offset_of(self, index: Size) -> Size { @offset + index * @item_size }

pub fn Field.is_plain(self) -> Bool { @kind is not :record(_) }

// `position` is how many records are declared before it.
pub data Record { name: Text, position: Size, fields: List<Field>, size: Size, widest: Width }

// A field's initial value. A plain array may list its first items, and all the others are `rest`.
// A field that holds records has `runs` in their place.
pub data Initial {
  leading: List<Value> = [],
  rest: Value = Value { bits: 0 },
  runs: List<Run> = [],
}

// Inner records that start with the same values, from the end of the run before up to `end`.
pub data Run { end: Size, values: Frozen<List<Initial>> }

pub fn Initial.element(self, index: Size) -> [Initial] {
  @runs[@runs.partition_point(run => run.end <= index)].values.value
}

pub fn Initial.item(self, index: Size) -> Value {
  if index < @leading.size { @leading[index] } else { @rest }
}

pub fn Initial.is_based_on(self, base: Base) -> Bool {
  @rest.base == base and @leading.all(value => value.base == base)
}

// A variable, with a value for each of its record's fields. If it's an array of records, each
// element starts with the same values. A const one stays in flash, and is only ever read.
pub data Instance { name: Text, record: Size, length: Size?, is_const: Bool, values: List<Initial> }

pub fn Instance.element_count(self) -> Size { @length else 1 }

// Each record comes after those that it holds. The symbols are numbered from 0: first the
// instances, and then the externs.
pub data Firmware {
  target: Target = Target {},
  budget: Size? = none,
  choices: List<Choice> = [],
  records: List<Record> = [],
  instances: List<Instance> = [],
  externs: List<Text> = [],
}

pub fn Firmware.field(self, id: FieldId) -> read Field { @records[id.record].fields[id.index] }

pub fn Firmware.size_of(self, instance: Instance) -> Size {
  @records[instance.record].size * instance.element_count()
}

pub fn Firmware.symbol_name(self, symbol: Size) -> Str {
  if symbol < @instances.size {
    @instances[symbol].name
  } else {
    @externs[symbol - @instances.size]
  }
}
