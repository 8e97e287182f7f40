import ./check
import ./reader
import ./search

fn report_on(declarations: Str, budget: Size) -> Text {
  firmware = reader.read(declarations)
  outcome = search.best_plan(firmware, budget)
  describe(firmware, outcome, budget, check.verify(firmware, outcome.plan, budget))
}

test "a whole report, worked by hand" {
  declarations = """
    choice Mode: u8 \{ off, idle, busy }
    record Motor \{
      control: u8 = 3 visible;
      mode: Mode = busy reads 4 writes 1 sites 1;
      trim: i16[4] = -2 reads 10 writes 0 sites 1;
      next: ptr = &self.log reads 5 writes 5 sites 1;
      speed: u32 = 7 reads 900 writes 0 sites 1;
      log: u8[80];
    }
    instance left: Motor \{ control = 0; speed = 0; trim = [-2, 5]; }
    instance rest[3]: Motor \{ control = 0; log = [0, 1, 2, 3]; }
    instance right: Motor \{ next = null; }
    """

  expect report_on(declarations, 100) == """
    STORAGE RULES (arithmetic wraps at the field's width, and self is the record's address)

    Motor, 100 bytes: the default state is all zero except for control, speed
      field    default    cycles  code  stored as
      control  3                        unchanged: visible
      mode     busy            5     4  value xor 2: off=2 idle=3 busy=0
      trim[4]  -2             10     4  value + 2
      next     self + 20      20     6  value - (self + 20)
      speed    7                        unchanged: saving 12 bytes would take 900 more cycles
      log[80]  0                        unchanged: its default is already zero
      A byte-for-byte copy of this record would move its relative pointers, even null ones.

    STARTUP WRITES (after memory is zeroed)

    left: 8 bytes of flash
      +4    trim[1] = 0x0007, which loads as 5
    rest[3]: 43 bytes of flash, to write in each element
      +16   speed = 0x00000007, which loads as 7
      +21   log[1 to 3] = [0x01, 0x02, 0x03]
    right: 24 bytes of flash
      +0    control = 0x03, which loads as 3
      +12   next = 0xffffffec - self, which loads as null
      +16   speed = 0x00000007, which loads as 7

    COST

    bytes of flash      today  planned
      initial copies      500        0
      startup writes        0       75
      code at accesses      0       14
      total               500       89
    Saves 411 bytes for 35 extra cycles, out of a budget of 100.
    No other set of changes within the budget saves more.

    CHECK (zeroed memory, then the writes, then each value loaded by its rule)

    left: 88 values as declared
    rest[3]: 264 values as declared
    right: 88 values as declared
    Passed, with 1 visible field in the original encoding.

    """
}

test "the report says which field a pointer keeps from changing" {
  expect report_on("record R \{ a: u8 = 1 reads 1 writes 1 sites 1; p: ptr = &self.a; }", 9)
    .contains("unchanged: a declared pointer points at it")
}

test "an instance that keeps its copy has what's in it listed" {
  expect report_on("record R \{ a: u8 = 1; b: u8; } instance x: R;", 0).contains("""
    x: an initial copy is smallest, at 2 bytes of flash
      +0    a = 0x01, which loads as 1
    """)
}

test "records are listed as declared, each with what's inside it at any depth" {
  declarations = """
    record Task \{ timers: Timer[3]; count: Count; }
    record Timer \{ link: Link; period: u16 = 9; }
    record Link \{ next: ptr = &self reads 1 writes 0 sites 1; }
    record Count \{ n: u8; }
    instance links[9]: Link;
    """

  expect report_on(declarations, 2).contains("""
    Task, 28 bytes: the default state is all zero except for timers
      field      default  cycles  code  stored as
      timers[3]                         see Timer
      count                             see Count
      A byte-for-byte copy of this record would move its relative pointers, even null ones.

    Timer, 8 bytes: the default state is all zero except for period
      field   default  cycles  code  stored as
      link                           see Link
      period  9                      unchanged: it has no access counts
      A byte-for-byte copy of this record would move its relative pointers, even null ones.

    Link, 4 bytes: the default state is all zero
    """)
}

// Returns the end of each row that's about a visible field, and then the report's last line.
fn visible_rows(declarations: Str) -> List<Text> {
  report_on(declarations, 0)
    .lines()
    .filter(line => line.contains("visible"))
    .map(line => { Text(line.cut_text("unchanged: ").1 else line) })
}

test "a field that's visible from outside names the first marked field that holds it" {
  link = "record Link \{ next: ptr; own: u8 visible; } record Timer \{ link: Link; }"
  dma = "record Dma \{ n: u8; timer: Timer visible; link: Link visible; }"
  shared = "record Shared visible \{ links: Link[2]; dma: Dma; }"
  passed = "visible fields in the original encoding."
  expect visible_rows(link + dma) == ["visible in Dma.timer", "visible", "Passed, with 2 {passed}"]
  expect visible_rows(dma + shared + link)
    == ["visible in Shared.dma", "visible in Dma.timer", "visible", "Passed, with 3 {passed}"]
  expect visible_rows(shared + link + dma)
    == ["visible in Shared.links", "visible", "visible in Shared.dma", "Passed, with 3 {passed}"]
}

test "a visible field doesn't make its neighbors visible, or the record that holds it" {
  expect visible_rows("""
    record A \{ a: u8; } record B \{ b: u8; } record Pair \{ a: A visible; b: B; }
    record Top \{ pair: Pair; n: u8; }
    """)
    == ["visible in Pair.a", "Passed, with 1 visible field in the original encoding."]
}

// Returns the lines about the startup, for a plan with a budget to spare.
fn writes_in(declarations: Str) -> List<Text> {
  report_on(declarations, 99)
    .lines()
    .filter(line => line.starts_with("  +"))
    .map(line => Text(line.trim()))
}

test "a changed field that's given its default needs no write, however that's spelled" {
  (default, given) = each(
    ("&self", "&self.link"),
    ("&self", "&x.link"),
    ("&x.link", "&x.link"),
    ("&x.link", "&self.link"),
  )

  expect writes_in("""
    record Link \{ next: ptr = {default} reads 0 writes 0 sites 0; }
    record Task \{ buffer: u8[64]; link: Link; }
    instance x: Task \{ link.next = {given}; } instance y: Task;
    """)
    == []
}

test "an instance's own field needs no write for self, if its default names the instance" {
  expect writes_in("""
    record R \{ next: ptr = &x reads 0 writes 0 sites 0; buffer: u8[64]; }
    instance x: R \{ next = &self; } instance y: R;
    """)
    == []
}

test "self is still written where the default names another place in the instance" {
  expect writes_in("""
    record R \{ next: ptr = &x reads 0 writes 0 sites 0; buffer: u8[64]; }
    instance x: R \{ next = &self.buffer; } instance y: R;
    """)
    == ["+0    next = 0x00000004 + self - &x, which loads as self + 4"]
}

test "a pointer to the instance is listed from each inner record, and the writes by offset" {
  expect writes_in("""
    set pointer_size = 2;
    record Part \{ owner: ptr; n: u16 = 1; } record Whole \{ parts: Part[2]; buffer: u8[64]; }
    instance x[2]: Whole \{ parts.owner = &self; parts[1].n = 2; }
    """)
    == [
      "+0    parts[0].owner = 0x0000 + self, which loads as self",
      "+2    parts[0].n = 0x0001, which loads as 1",
      "+4    parts[1].owner = 0xfffc + self, which loads as self - 4",
      "+6    parts[1].n = 0x0002, which loads as 2",
    ]
}

fn writes_in_grid(assignments: Str) -> List<Text> {
  writes_in("""
    record Cell \{ n: u8; items: u8[3]; p: ptr; buffer: u8[92]; }
    record Row \{ cells: Cell[3]; spare: Cell; } record Grid \{ rows: Row[3]; }
    instance x: Grid \{ {assignments} }
    """)
    .map(line => Text(line.cut_text(" = ").0[6..]))
}

test "neighboring elements share a field's writes, whatever their other fields hold" {
  expect writes_in_grid("rows.cells.n = 1; rows[1].cells[1].items = [0, 2]; rows[1].spare.n = 1;")
    == ["rows[0 to 2].cells[0 to 2].n", "rows[1].cells[1].items[1]", "rows[1].spare.n"]
  expect writes_in_grid("rows[1].spare.n = 1; rows[0].spare.n = 1;") == ["rows[0 to 1].spare.n"]
  expect writes_in_grid("rows[0].spare.p = &self.rows[1]; rows[1].spare.p = &self.rows[2];")
    == ["rows[0 to 1].spare.p"]
}

// Returns the writes for a path through two rows of three cells. `THIS` stands for the instance.
fn writes_in_pool(field: Str, instance: Str, assignment: Str, this: Str) -> List<Text> {
  writes_in("""
    record Cell \{ p: ptr[2] {field}; buffer: u8[92]; }
    record Row \{ cells: Cell[3]; spare: Cell; } record Pool \{ rows: Row[2]; }
    instance {instance}: Pool \{ {assignment.replace("THIS", this)}; } instance cells[9]: Cell;
    """)
}

test "several elements share a pointer into their instance, however it's spelled" {
  field = each("", "= &self", "= &x", "= &x.rows[1]") + each("", " reads 1 writes 0 sites 1")
  (path, span) = each(
    ("rows.cells", "rows[0 to 1].cells[0 to 2]"),
    ("rows[0].cells", "rows[0].cells[0 to 2]"),
    ("rows.cells[1]", "rows[0 to 1].cells[1]"),
    ("rows.spare", "rows[0 to 1].spare"),
  )

  assignment = "{path}.p = {each("&THIS.rows[0].cells[1]", "[&THIS.rows[0].spare, null]")}"
  instance = each("x", "x[1]")
  writes = writes_in_pool(field, instance, assignment, "self")
  expect writes == writes_in_pool(field, instance, assignment, "x")
  expect writes.any(line => line.contains(" {span}.p[0") and line.contains("loads as &x + "))
}

test "elements don't share if they're apart, or if any of the field's writes differs" {
  expect writes_in_grid("rows[0].spare.n = 1; rows[2].spare.n = 1;")
    == ["rows[0].spare.n", "rows[2].spare.n"]
  expect writes_in_grid("rows.cells[0].n = 1; rows[2].cells[2].n = 2;")
    == ["rows[0 to 1].cells[0].n", "rows[2].cells[0].n", "rows[2].cells[2].n"]
}

test "a const instance is listed as a copy is, and has its own row of costs" {
  expect report_on(
    """
      record R \{ a: u8[4]; } instance live: R \{ a = 1; }
      instance steps[2]: R const \{ a = [1, 2, 3]; } instance blank: R const;
      """,
    0,
  )
    .contains("""
      steps[2]: constant, at 8 bytes of flash
        +0    a[0 to 2] = [0x01, 0x02, 0x03]
      blank: constant, at 4 bytes of flash

      COST

      bytes of flash      today  planned
        constants            12       12
        initial copies        4        4
        startup writes        0        0
        code at accesses      0        0
        total                16       16
      """)
}

test "the report names the first const instance that keeps a field from changing, at any depth" {
  counts = "reads 1 writes 0 sites 1"
  expect report_on(
    """
      record Link \{ next: ptr = &self {counts}; prev: ptr = &self {counts}; spare: ptr = &self; }
      record Task \{ links: Link[3]; buffer: u8[64]; }
      instance live: Task \{ links[0].prev = null; } instance plain: Task const;
      instance first: Task const \{ links[2].next = null; links[0].prev = &self; links.spare = null; }
      instance second: Link const \{ next = &live; } instance pool[9]: Link;
      """,
    9,
  )
    .contains("""
      next   self                   unchanged: it would take a write to a const instance (first)
        prev   self          2     6  value - self
        spare  self                   unchanged: it has no access counts
      """)
}
