// Parses a file of declarations. What its names and values mean is left to reader.stet, since a
// name may be used before it's declared.
import scan { Scanner }

// A name or a number, with its offset in the file.
pub data Word { text: Text, at: Size }

// A name that may have a number in brackets after it, such as `u8[16]` or `pool[2]`.
pub data Indexed { name: Word, index: Size? }

pub type Literal =
  | word(Word)
  | address(target: Indexed, path: List<Indexed>)  // `&target` or `&target.inner.field`

pub type Initializer = single(Literal) | list(List<Literal>)

// `sites` is how many places in the code make the reads and writes.
pub data Usage { reads: Size, writes: Size, sites: u32 }

pub data Field { name: Word, kind: Indexed, default: Literal?, is_visible: Bool, usage: Usage? }
pub data Record { name: Word, is_visible: Bool, fields: List<Field> }
pub data Choice { name: Word, kind: Word, options: List<(Word, Word?)> }

pub data Instance {
  variable: Indexed,
  record: Word,
  is_const: Bool,
  values: List<(List<Indexed>, Initializer)>,
}

pub data File {
  settings: List<(Word, Size)> = [],
  externs: List<Word> = [],
  choices: List<Choice> = [],
  records: List<Record> = [],
  instances: List<Instance> = [],
}

const name_bytes = ascii_set_where(c => c is 'a'..='z' | 'A'..='Z' | '0'..='9' | '_')
const value_bytes = ascii_set_where(c => name_bytes.has(c) or c is '+' | '-' | '.')

pub fn parse(text: Str) -> File {
  var s = scan.new(text, scan.Comments { line: "//", open: "/*", close: "*/" }), file = File {}
  while s.skip_to_token() is not none {
    start = s.offset()
    match s.eat_word(name_bytes) {
      "set" => file.settings.push(parse_setting(edit s))
      "extern" => {
        file.externs.push(parse_name(edit s))
        s.expect_token(";")
      }
      "choice" => file.choices.push(parse_choice(edit s))
      "record" => file.records.push(parse_record(edit s))
      "instance" => file.instances.push(parse_instance(edit s))
      else => fail s.error_at(start, "expected set, extern, choice, record or instance")
    }
  }

  file
}

// Reads a decimal, hex or binary integer. A decimal can't start with 0, which means octal in C.
// Returns none for one that's too large for 64 bits.
pub fn integer(text: Str) -> i128? {
  unsigned = text.trim_prefix("-")
  radix = if unsigned.starts_with("0x") { 16 } else if unsigned.starts_with("0b") { 2 } else { 10 }
  digits = unsigned.bytes[if radix == 10 { 0 } else { 2 }..].filter(byte => byte != '_')
  if digits.is_empty() or unsigned.starts_with("_") { return none }
  if radix == 10 and digits.size > 1 and digits[0] == '0' { return none }

  var number = i128(0)
  for digit in digits {
    number = number * radix + (try digit.to_digit(radix))
    if number > u64.max_value() { return none }
  }

  if text.starts_with("-") { -number } else { number }
}

fn parse_setting(edit s: Scanner) -> (Word, Size) {
  name = parse_name(edit s)
  s.expect_token("=")
  value = parse_count(edit s)
  s.expect_token(";")
  (name, value)
}

fn parse_choice(edit s: Scanner) -> Choice {
  name = parse_name(edit s)
  s.expect_token(":")
  var choice = Choice { name, kind: parse_name(edit s), options: [] }
  s.expect_token("\{")
  loop {
    option = parse_name(edit s)
    choice.options.push((option, if s.eat_token("=") { parse_word(edit s) } else { none }))
    if ends_list(edit s, "}") { return choice }
  }
}

fn parse_record(edit s: Scanner) -> Record {
  name = parse_name(edit s)
  var record = Record { name, is_visible: s.eat_keyword("visible", name_bytes), fields: [] }
  s.expect_token("\{")
  loop {
    record.fields.push(parse_field(edit s))
    if s.eat_token("}") { return record }
  }
}

fn parse_field(edit s: Scanner) -> Field {
  name = parse_name(edit s)
  s.expect_token(":")
  kind = parse_indexed(edit s)
  default: Literal? = if s.eat_token("=") { parse_literal(edit s) } else { none }

  // The mark is accepted on either side of the counts.
  var is_visible = s.eat_keyword("visible", name_bytes)
  usage = parse_usage(edit s)
  if not is_visible { is_visible = s.eat_keyword("visible", name_bytes) }
  s.expect_token(";")
  Field { name, kind, default, is_visible, usage }
}

fn parse_usage(edit s: Scanner) -> Usage? {
  if not s.eat_keyword("reads", name_bytes) { return none }
  reads = parse_count(edit s)
  if not s.eat_keyword("writes", name_bytes) { fail s.error("expected writes and a count") }
  writes = parse_count(edit s)
  if not s.eat_keyword("sites", name_bytes) { fail s.error("expected sites and a count") }
  sites = u32.of(parse_count(edit s)) else fail s.error("sites has to fit in 32 bits")
  if sites == 0 and reads + writes > 0 { fail s.error("a field that's accessed has a site") }
  Usage { reads, writes, sites }
}

fn parse_instance(edit s: Scanner) -> Instance {
  variable = parse_indexed(edit s)
  s.expect_token(":")
  record = parse_name(edit s)
  is_const = s.eat_keyword("const", name_bytes)
  var instance = Instance { variable, record, is_const, values: [] }
  if not s.eat_token("\{") {
    s.expect_token(";")
    return instance
  }

  while not s.eat_token("}") {
    path = parse_path(edit s)
    s.expect_token("=")
    instance.values.push((path, parse_initializer(edit s)))
    s.expect_token(";")
  }

  instance
}

fn parse_initializer(edit s: Scanner) -> Initializer {
  if not s.eat_token("[") { return :single(parse_literal(edit s)) }
  var items = List<Literal>()
  loop {
    items.push(parse_literal(edit s))
    if ends_list(edit s, "]") { return :list(items) }
  }
}

// Consumes the comma or the closer after an item, or both, and returns whether the list has ended.
fn ends_list(edit s: Scanner, closer: Str) -> Bool {
  if s.eat_token(",") { return s.eat_token(closer) }
  s.expect_token(closer)
  true
}

fn parse_literal(edit s: Scanner) -> Literal {
  if not s.eat_token("&") { return :word(parse_word(edit s)) }
  target = parse_indexed(edit s)
  :address(target, if s.eat_token(".") { parse_path(edit s) } else { [] })
}

fn parse_path(edit s: Scanner) -> List<Indexed> {
  var path: List<Indexed> = [parse_indexed(edit s)]
  while s.eat_token(".") { path.push(parse_indexed(edit s)) }
  path
}

fn parse_indexed(edit s: Scanner) -> Indexed {
  name = parse_name(edit s)
  if not s.eat_token("[") { return Indexed { name, index: none } }
  index = parse_count(edit s)
  s.expect_token("]")
  Indexed { name, index }
}

fn parse_count(edit s: Scanner) -> Size {
  word = parse_word(edit s)
  if integer(word.text) is some(number) and Size.of(number) is some(count) { return count }
  fail s.error_at(word.at, "expected a whole number from 0 to 2^56")
}

fn parse_name(edit s: Scanner) -> Word {
  word = eat_word(edit s, name_bytes)
  if word.text.is_empty() or word.text[0].is_digit() { fail s.error_at(word.at, "expected a name") }
  word
}

fn parse_word(edit s: Scanner) -> Word {
  word = eat_word(edit s, value_bytes)
  if word.text.is_empty() { fail s.error("expected a value") }
  word
}

fn eat_word(edit s: Scanner, bytes: AsciiSet) -> Word {
  _ = s.skip_to_token()
  at = s.offset()
  Word { text: s.eat_while(bytes), at }
}
