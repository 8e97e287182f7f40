// Whole reports on files where it's hard to choose which fields to change.
import server/scenarios
import ../main { expect_output }

test "two records that hold a link, which is best left alone" with scenarios {
  expect_output(
    """
      set budget = 210;
      record Link \{ next: ptr = &self reads 50 writes 0 sites 1; }
      record A \{ link: Link;
        a: u32 = 1 reads 90 writes 0 sites 1; b: u32 = 1 reads 70 writes 0 sites 1;
        c: u32 = 1 reads 20 writes 0 sites 1; d: u32 = 1 reads 40 writes 0 sites 1; }
      record B \{ link: Link;
        a: u32 = 1 reads 50 writes 0 sites 1; b: u32 = 1 reads 10 writes 0 sites 1;
        c: u32 = 1 reads 70 writes 0 sites 1; d: u32 = 1 reads 60 writes 0 sites 1;
        e: u32 = 1 reads 10 writes 0 sites 1; }
      instance a0: A \{ c = 2; } instance a1: A \{ a = 2; } instance a2: A;
      instance a3: A \{ d = 2; } instance a4: A \{ b = 2; }
      instance b0: B \{ a = 2; } instance b1: B \{ b = 2; } instance b2: B \{ d = 2; }
      instance b3: B \{ c = 2; } instance b4: B;
      """,
    "",
    """
      STORAGE RULES (arithmetic wraps at the field's width, and self is the record's address)

      Link, 4 bytes: the default state is all zero except for next
        field  default  cycles  code  stored as
        next   self                   unchanged: saving 34 bytes would take 100 more cycles

      A, 20 bytes: the default state is all zero except for link, a, b, c, d
        field  default  cycles  code  stored as
        link                          see Link
        a      1                      unchanged: changing it alone saves no flash
        b      1                      unchanged: changing it alone saves no flash
        c      1                      unchanged: changing it alone saves no flash
        d      1                      unchanged: changing it alone saves no flash

      B, 24 bytes: the default state is all zero except for link
        field  default  cycles  code  stored as
        link                          see Link
        a      1            50     4  value - 1
        b      1            10     4  value - 1
        c      1            70     4  value - 1
        d      1            60     4  value - 1
        e      1            10     4  value - 1

      STARTUP WRITES (after memory is zeroed)

      a0: an initial copy is smallest, at 20 bytes of flash
        +0    link.next = 0x00000000 + self, which loads as self
        +4    a = 0x00000001, which loads as 1
        +8    b = 0x00000001, which loads as 1
        +12   c = 0x00000002, which loads as 2
        +16   d = 0x00000001, which loads as 1
      a1: an initial copy is smallest, at 20 bytes of flash
        +0    link.next = 0x00000000 + self, which loads as self
        +4    a = 0x00000002, which loads as 2
        +8    b = 0x00000001, which loads as 1
        +12   c = 0x00000001, which loads as 1
        +16   d = 0x00000001, which loads as 1
      a2: an initial copy is smallest, at 20 bytes of flash
        +0    link.next = 0x00000000 + self, which loads as self
        +4    a = 0x00000001, which loads as 1
        +8    b = 0x00000001, which loads as 1
        +12   c = 0x00000001, which loads as 1
        +16   d = 0x00000001, which loads as 1
      a3: an initial copy is smallest, at 20 bytes of flash
        +0    link.next = 0x00000000 + self, which loads as self
        +4    a = 0x00000001, which loads as 1
        +8    b = 0x00000001, which loads as 1
        +12   c = 0x00000001, which loads as 1
        +16   d = 0x00000002, which loads as 2
      a4: an initial copy is smallest, at 20 bytes of flash
        +0    link.next = 0x00000000 + self, which loads as self
        +4    a = 0x00000001, which loads as 1
        +8    b = 0x00000002, which loads as 2
        +12   c = 0x00000001, which loads as 1
        +16   d = 0x00000001, which loads as 1
      b0: 16 bytes of flash
        +0    link.next = 0x00000000 + self, which loads as self
        +4    a = 0x00000001, which loads as 2
      b1: 16 bytes of flash
        +0    link.next = 0x00000000 + self, which loads as self
        +8    b = 0x00000001, which loads as 2
      b2: 16 bytes of flash
        +0    link.next = 0x00000000 + self, which loads as self
        +16   d = 0x00000001, which loads as 2
      b3: 16 bytes of flash
        +0    link.next = 0x00000000 + self, which loads as self
        +12   c = 0x00000001, which loads as 2
      b4: 8 bytes of flash
        +0    link.next = 0x00000000 + self, which loads as self

      COST

      bytes of flash      today  planned
        initial copies      220      100
        startup writes        0       72
        code at accesses      0       20
        total               220      192
      Saves 28 bytes for 200 extra cycles, out of a budget of 210.
      No other set of changes within the budget saves more.

      CHECK (zeroed memory, then the writes, then each value loaded by its rule)

      a0: 5 values as declared
      a1: 5 values as declared
      a2: 5 values as declared
      a3: 5 values as declared
      a4: 5 values as declared
      b0: 6 values as declared
      b1: 6 values as declared
      b2: 6 values as declared
      b3: 6 values as declared
      b4: 6 values as declared
      Passed, with 0 visible fields in the original encoding.

      """,
  )
}

test "three records that hold a link, which is best changed" with scenarios {
  expect_output(
    """
      set budget = 350;
      record Link \{ next: ptr = &self reads 40 writes 0 sites 1; }
      record Uart \{
        link: Link;
        rate: u32 = 1 reads 45 writes 0 sites 1;
        depth: u32 = 100 reads 80 writes 0 sites 1;
        mode: u32 = 8 reads 50 writes 0 sites 1;
      }
      instance uart0: Uart;
      instance uart1: Uart \{ rate = 2; }
      instance uart2: Uart \{ depth = 2; }
      instance uart3: Uart \{ mode = 2; }
      record Spi \{
        link: Link;
        rate: u32 = 8 reads 60 writes 0 sites 1;
        depth: u32 = 100 reads 35 writes 0 sites 1;
        mode: u32 = 100 reads 25 writes 0 sites 1;
      }
      instance spi0: Spi;
      instance spi1: Spi \{ rate = 2; }
      instance spi2: Spi \{ depth = 2; }
      instance spi3: Spi \{ mode = 2; }
      record Adc \{
        link: Link;
        rate: u32 = 8 reads 25 writes 0 sites 1;
        depth: u32 = 1 reads 45 writes 0 sites 1;
        mode: u32 = 100 reads 25 writes 0 sites 1;
      }
      instance adc0: Adc;
      instance adc1: Adc \{ rate = 2; }
      instance adc2: Adc \{ depth = 2; }
      instance adc3: Adc \{ mode = 2; }
      """,
    "",
    """
      STORAGE RULES (arithmetic wraps at the field's width, and self is the record's address)

      Link, 4 bytes: the default state is all zero
        field  default  cycles  code  stored as
        next   self         80     6  value - self
        A byte-for-byte copy of this record would move its relative pointers, even null ones.

      Uart, 16 bytes: the default state is all zero except for rate, depth, mode
        field  default  cycles  code  stored as
        link                          see Link
        rate   1                      unchanged: changing it alone saves no flash
        depth  100                    unchanged: changing it alone saves no flash
        mode   8                      unchanged: changing it alone saves no flash
        A byte-for-byte copy of this record would move its relative pointers, even null ones.

      Spi, 16 bytes: the default state is all zero
        field  default  cycles  code  stored as
        link                          see Link
        rate   8            60     4  value - 8
        depth  100          35     4  value - 100
        mode   100          25     4  value - 100
        A byte-for-byte copy of this record would move its relative pointers, even null ones.

      Adc, 16 bytes: the default state is all zero
        field  default  cycles  code  stored as
        link                          see Link
        rate   8            25     4  value - 8
        depth  1            45     4  value - 1
        mode   100          25     4  value - 100
        A byte-for-byte copy of this record would move its relative pointers, even null ones.

      STARTUP WRITES (after memory is zeroed)

      uart0: an initial copy is smallest, at 16 bytes of flash
        +4    rate = 0x00000001, which loads as 1
        +8    depth = 0x00000064, which loads as 100
        +12   mode = 0x00000008, which loads as 8
      uart1: an initial copy is smallest, at 16 bytes of flash
        +4    rate = 0x00000002, which loads as 2
        +8    depth = 0x00000064, which loads as 100
        +12   mode = 0x00000008, which loads as 8
      uart2: an initial copy is smallest, at 16 bytes of flash
        +4    rate = 0x00000001, which loads as 1
        +8    depth = 0x00000002, which loads as 2
        +12   mode = 0x00000008, which loads as 8
      uart3: an initial copy is smallest, at 16 bytes of flash
        +4    rate = 0x00000001, which loads as 1
        +8    depth = 0x00000064, which loads as 100
        +12   mode = 0x00000002, which loads as 2
      spi0: nothing to write
      spi1: 8 bytes of flash
        +4    rate = 0xfffffffa, which loads as 2
      spi2: 8 bytes of flash
        +8    depth = 0xffffff9e, which loads as 2
      spi3: 8 bytes of flash
        +12   mode = 0xffffff9e, which loads as 2
      adc0: nothing to write
      adc1: 8 bytes of flash
        +4    rate = 0xfffffffa, which loads as 2
      adc2: 8 bytes of flash
        +8    depth = 0x00000001, which loads as 2
      adc3: 8 bytes of flash
        +12   mode = 0xffffff9e, which loads as 2

      COST

      bytes of flash      today  planned
        initial copies      192       64
        startup writes        0       48
        code at accesses      0       30
        total               192      142
      Saves 50 bytes for 295 extra cycles, out of a budget of 350.
      No other set of changes within the budget saves more.

      CHECK (zeroed memory, then the writes, then each value loaded by its rule)

      uart0: 4 values as declared
      uart1: 4 values as declared
      uart2: 4 values as declared
      uart3: 4 values as declared
      spi0: 4 values as declared
      spi1: 4 values as declared
      spi2: 4 values as declared
      spi3: 4 values as declared
      adc0: 4 values as declared
      adc1: 4 values as declared
      adc2: 4 values as declared
      adc3: 4 values as declared
      Passed, with 0 visible fields in the original encoding.

      """,
  )
}

test "a search that only samples says so in the report" with scenarios {
  expect_output(
    """
      set budget = 2;
      record Wide \{
        f0: u32 = 1 reads 1 writes 0 sites 7;
        f1: u32 = 1 reads 2 writes 0 sites 2;
        f2: u32 = 1 reads 2 writes 0 sites 3;
        f3: u32 = 1 reads 10 writes 0 sites 4;
        f4: u32 = 1 reads 10 writes 0 sites 5;
        f5: u32 = 1 reads 10 writes 0 sites 5;
        f6: u32 = 1 reads 5 writes 0 sites 8;
        f7: u32 = 1 reads 5 writes 0 sites 8;
        f8: u32 = 1 reads 2 writes 0 sites 8;
        buffer: u8[28];
      }
      instance w0: Wide \{ f0 = 0; }
      instance w1: Wide \{ f1 = 2; }
      instance w2: Wide \{ f2 = 2; }
      instance w3: Wide \{ f3 = 2; }
      instance w4: Wide \{ f4 = 2; }
      instance w5: Wide \{ f5 = 2; }
      instance w6: Wide \{ f6 = 2; }
      instance w7: Wide \{ f7 = 2; }
      instance w8: Wide \{ f8 = 0; }
      """,
    "",
    """
      STORAGE RULES (arithmetic wraps at the field's width, and self is the record's address)

      Wide, 64 bytes: the default state is all zero except for f0, f2, f3, f4, f5, f6, f7, f8
        field       default  cycles  code  stored as
        f0          1                      unchanged: saving 20 bytes would take 1 more cycles
        f1          1             2     8  value - 1
        f2          1                      unchanged: saving 44 bytes would take 2 more cycles
        f3          1                      unchanged: saving 40 bytes would take 10 more cycles
        f4          1                      unchanged: saving 36 bytes would take 10 more cycles
        f5          1                      unchanged: saving 36 bytes would take 10 more cycles
        f6          1                      unchanged: saving 24 bytes would take 5 more cycles
        f7          1                      unchanged: saving 24 bytes would take 5 more cycles
        f8          1                      unchanged: saving 16 bytes would take 2 more cycles
        buffer[28]  0                      unchanged: its default is already zero

      STARTUP WRITES (after memory is zeroed)

      w0: 56 bytes of flash
        +8    f2 = 0x00000001, which loads as 1
        +12   f3 = 0x00000001, which loads as 1
        +16   f4 = 0x00000001, which loads as 1
        +20   f5 = 0x00000001, which loads as 1
        +24   f6 = 0x00000001, which loads as 1
        +28   f7 = 0x00000001, which loads as 1
        +32   f8 = 0x00000001, which loads as 1
      w1: an initial copy is smallest, at 64 bytes of flash
        +0    f0 = 0x00000001, which loads as 1
        +4    f1 = 0x00000001, which loads as 2
        +8    f2 = 0x00000001, which loads as 1
        +12   f3 = 0x00000001, which loads as 1
        +16   f4 = 0x00000001, which loads as 1
        +20   f5 = 0x00000001, which loads as 1
        +24   f6 = 0x00000001, which loads as 1
        +28   f7 = 0x00000001, which loads as 1
        +32   f8 = 0x00000001, which loads as 1
      w2: an initial copy is smallest, at 64 bytes of flash
        +0    f0 = 0x00000001, which loads as 1
        +8    f2 = 0x00000002, which loads as 2
        +12   f3 = 0x00000001, which loads as 1
        +16   f4 = 0x00000001, which loads as 1
        +20   f5 = 0x00000001, which loads as 1
        +24   f6 = 0x00000001, which loads as 1
        +28   f7 = 0x00000001, which loads as 1
        +32   f8 = 0x00000001, which loads as 1
      w3: an initial copy is smallest, at 64 bytes of flash
        +0    f0 = 0x00000001, which loads as 1
        +8    f2 = 0x00000001, which loads as 1
        +12   f3 = 0x00000002, which loads as 2
        +16   f4 = 0x00000001, which loads as 1
        +20   f5 = 0x00000001, which loads as 1
        +24   f6 = 0x00000001, which loads as 1
        +28   f7 = 0x00000001, which loads as 1
        +32   f8 = 0x00000001, which loads as 1
      w4: an initial copy is smallest, at 64 bytes of flash
        +0    f0 = 0x00000001, which loads as 1
        +8    f2 = 0x00000001, which loads as 1
        +12   f3 = 0x00000001, which loads as 1
        +16   f4 = 0x00000002, which loads as 2
        +20   f5 = 0x00000001, which loads as 1
        +24   f6 = 0x00000001, which loads as 1
        +28   f7 = 0x00000001, which loads as 1
        +32   f8 = 0x00000001, which loads as 1
      w5: an initial copy is smallest, at 64 bytes of flash
        +0    f0 = 0x00000001, which loads as 1
        +8    f2 = 0x00000001, which loads as 1
        +12   f3 = 0x00000001, which loads as 1
        +16   f4 = 0x00000001, which loads as 1
        +20   f5 = 0x00000002, which loads as 2
        +24   f6 = 0x00000001, which loads as 1
        +28   f7 = 0x00000001, which loads as 1
        +32   f8 = 0x00000001, which loads as 1
      w6: an initial copy is smallest, at 64 bytes of flash
        +0    f0 = 0x00000001, which loads as 1
        +8    f2 = 0x00000001, which loads as 1
        +12   f3 = 0x00000001, which loads as 1
        +16   f4 = 0x00000001, which loads as 1
        +20   f5 = 0x00000001, which loads as 1
        +24   f6 = 0x00000002, which loads as 2
        +28   f7 = 0x00000001, which loads as 1
        +32   f8 = 0x00000001, which loads as 1
      w7: an initial copy is smallest, at 64 bytes of flash
        +0    f0 = 0x00000001, which loads as 1
        +8    f2 = 0x00000001, which loads as 1
        +12   f3 = 0x00000001, which loads as 1
        +16   f4 = 0x00000001, which loads as 1
        +20   f5 = 0x00000001, which loads as 1
        +24   f6 = 0x00000001, which loads as 1
        +28   f7 = 0x00000002, which loads as 2
        +32   f8 = 0x00000001, which loads as 1
      w8: 56 bytes of flash
        +0    f0 = 0x00000001, which loads as 1
        +8    f2 = 0x00000001, which loads as 1
        +12   f3 = 0x00000001, which loads as 1
        +16   f4 = 0x00000001, which loads as 1
        +20   f5 = 0x00000001, which loads as 1
        +24   f6 = 0x00000001, which loads as 1
        +28   f7 = 0x00000001, which loads as 1

      COST

      bytes of flash      today  planned
        initial copies      576      448
        startup writes        0      112
        code at accesses      0        8
        total               576      568
      Saves 8 bytes for 2 extra cycles, out of a budget of 2.
      A record has too many fields and unlike instances to try every set of changes.

      CHECK (zeroed memory, then the writes, then each value loaded by its rule)

      w0: 37 values as declared
      w1: 37 values as declared
      w2: 37 values as declared
      w3: 37 values as declared
      w4: 37 values as declared
      w5: 37 values as declared
      w6: 37 values as declared
      w7: 37 values as declared
      w8: 37 values as declared
      Passed, with 0 visible fields in the original encoding.

      """,
  )
}
