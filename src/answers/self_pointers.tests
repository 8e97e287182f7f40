// Whole reports on instances that point into themselves, by `self` or by name.
import server/scenarios
import ../main { expect_output }

test "self is the default that names its instance" with scenarios {
  declarations = """
    set budget = 100;
    record Node \{
      head: ptr = &root reads 10 writes 0 sites 1;
      data: u8[28];
    }
    instance root: Node \{ head = &self; }
    instance leaf: Node;
    """

  expect_output(
    declarations,
    "",
    """
      STORAGE RULES (arithmetic wraps at the field's width, and self is the record's address)

      Node, 32 bytes: the default state is all zero
        field     default  cycles  code  stored as
        head      &root        20     6  value - &root
        data[28]  0                      unchanged: its default is already zero

      STARTUP WRITES (after memory is zeroed)

      root: nothing to write
      leaf: nothing to write

      COST

      bytes of flash      today  planned
        initial copies       64        0
        startup writes        0        0
        code at accesses      0        6
        total                64        6
      Saves 58 bytes for 20 extra cycles, out of a budget of 100.
      No other set of changes within the budget saves more.

      CHECK (zeroed memory, then the writes, then each value loaded by its rule)

      root: 29 values as declared
      leaf: 29 values as declared
      Passed, with 0 visible fields in the original encoding.

      """,
  )
}

test "inner elements that name their instance share a write" with scenarios {
  expect_output(
    """
      set budget = 0;
      record Node \{ next: ptr = &self; }
      record Pool \{ nodes: Node[100]; }
      instance pool: Pool \{ nodes.next = &pool; }
      """,
    "",
    """
      STORAGE RULES (arithmetic wraps at the field's width, and self is the record's address)

      Node, 4 bytes: the default state is all zero except for next
        field  default  cycles  code  stored as
        next   self                   unchanged: it has no access counts

      Pool, 400 bytes: the default state is all zero except for nodes
        field       default  cycles  code  stored as
        nodes[100]                         see Node

      STARTUP WRITES (after memory is zeroed)

      pool: 16 bytes of flash
        +0    nodes[0 to 99].next = 0x00000000 + &pool, which loads as &pool

      COST

      bytes of flash      today  planned
        initial copies      400        0
        startup writes        0       16
        code at accesses      0        0
        total               400       16
      Saves 384 bytes for 0 extra cycles, out of a budget of 0.
      No other set of changes within the budget saves more.

      CHECK (zeroed memory, then the writes, then each value loaded by its rule)

      pool: 100 values as declared
      Passed, with 0 visible fields in the original encoding.

      """,
  )
}

test "inner elements that are all given self share a write, by their instance's name"
    with scenarios {
  expect_output(
    """
      set budget = 0;
      record Node \{ next: ptr; data: u8[28]; }
      record Pool \{ nodes: Node[100]; }
      instance pool: Pool \{ nodes.next = &self; }
      """,
    "",
    """
      STORAGE RULES (arithmetic wraps at the field's width, and self is the record's address)

      Node, 32 bytes: the default state is all zero
        field     default  cycles  code  stored as
        next      null                   unchanged: its default is already zero
        data[28]  0                      unchanged: its default is already zero

      Pool, 3,200 bytes: the default state is all zero
        field       default  cycles  code  stored as
        nodes[100]                         see Node

      STARTUP WRITES (after memory is zeroed)

      pool: 16 bytes of flash
        +0    nodes[0 to 99].next = 0x00000000 + &pool, which loads as &pool

      COST

      bytes of flash      today  planned
        initial copies    3,200        0
        startup writes        0       16
        code at accesses      0        0
        total             3,200       16
      Saves 3,184 bytes for 0 extra cycles, out of a budget of 0.
      No other set of changes within the budget saves more.

      CHECK (zeroed memory, then the writes, then each value loaded by its rule)

      pool: 2,900 values as declared
      Passed, with 0 visible fields in the original encoding.

      """,
  )
}

test "inner elements share a changed pointer's write, even where it gives one its default"
    with scenarios {
  expect_output(
    """
      set budget = 100;
      record Node \{
        next: ptr = &self reads 10 writes 0 sites 1;
        data: u8[28];
      }
      record Pool \{ count: u32; nodes: Node[10]; }
      instance pool: Pool \{ nodes.next = &self.nodes; }
      instance spare[4]: Node;
      """,
    "",
    """
      STORAGE RULES (arithmetic wraps at the field's width, and self is the record's address)

      Node, 32 bytes: the default state is all zero
        field     default  cycles  code  stored as
        next      self         20     6  value - self
        data[28]  0                      unchanged: its default is already zero
        A byte-for-byte copy of this record would move its relative pointers, even null ones.

      Pool, 324 bytes: the default state is all zero
        field      default  cycles  code  stored as
        count      0                      unchanged: its default is already zero
        nodes[10]                         see Node
        A byte-for-byte copy of this record would move its relative pointers, even null ones.

      STARTUP WRITES (after memory is zeroed)

      pool: 16 bytes of flash
        +4    nodes[0 to 9].next = 0x00000004 + &pool - self, which loads as &pool + 4
      spare[4]: nothing to write

      COST

      bytes of flash      today  planned
        initial copies      452        0
        startup writes        0       16
        code at accesses      0        6
        total               452       22
      Saves 430 bytes for 20 extra cycles, out of a budget of 100.
      No other set of changes within the budget saves more.

      CHECK (zeroed memory, then the writes, then each value loaded by its rule)

      pool: 291 values as declared
      spare[4]: 116 values as declared
      Passed, with 0 visible fields in the original encoding.

      """,
  )
}

test "one element, an array of instances and a const one don't name their instance" with scenarios {
  expect_output(
    """
      set budget = 0;
      record Node \{ next: ptr = &self; data: u8[28]; }
      record Pool \{ nodes: Node[3]; }
      instance one: Pool \{ nodes[2].next = &one; }
      instance many[2]: Pool \{ nodes.next = &self; }
      instance fixed: Pool const \{ nodes.next = &fixed; }
      """,
    "",
    """
      STORAGE RULES (arithmetic wraps at the field's width, and self is the record's address)

      Node, 32 bytes: the default state is all zero except for next
        field     default  cycles  code  stored as
        next      self                   unchanged: it has no access counts
        data[28]  0                      unchanged: its default is already zero

      Pool, 96 bytes: the default state is all zero except for nodes
        field     default  cycles  code  stored as
        nodes[3]                         see Node

      STARTUP WRITES (after memory is zeroed)

      one: 24 bytes of flash
        +0    nodes[0 to 1].next = 0x00000000 + self, which loads as self
        +64   nodes[2].next = 0xffffffc0 + self, which loads as self - 64
      many[2]: 48 bytes of flash, to write in each element
        +0    nodes[0].next = 0x00000000 + self, which loads as self
        +32   nodes[1].next = 0xffffffe0 + self, which loads as self - 32
        +64   nodes[2].next = 0xffffffc0 + self, which loads as self - 64
      fixed: constant, at 96 bytes of flash
        +0    nodes[0].next = 0x00000000 + self, which loads as self
        +32   nodes[1].next = 0xffffffe0 + self, which loads as self - 32
        +64   nodes[2].next = 0xffffffc0 + self, which loads as self - 64

      COST

      bytes of flash      today  planned
        constants            96       96
        initial copies      288        0
        startup writes        0       72
        code at accesses      0        0
        total               384      168
      Saves 216 bytes for 0 extra cycles, out of a budget of 0.
      No other set of changes within the budget saves more.

      CHECK (zeroed memory, then the writes, then each value loaded by its rule)

      one: 87 values as declared
      many[2]: 174 values as declared
      fixed: 87 values as declared
      Passed, with 0 visible fields in the original encoding.

      """,
  )
}
