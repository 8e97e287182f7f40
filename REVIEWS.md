# Reviews

## 2027-01-09, at ea50239

Two bugs, both small. The code hasn't changed since the review below, so its two bugs are still open.

### 1. On 32-bit x86, the header can start an `f64` one bit off

    set budget = 0;
    record Cal { gain: f64 = 0.002877; }
    instance cal: Cal;

Compile the header with `gcc -m32 -std=c11`, call `allzero_startup()`, and read `Cal_get_gain(&cal)`.

**Right answer:** the bits 0x3f6791819d2391d5, which the report lists and checks. SPEC.md promises
"precisely the declared initial state". README.md says that the header is C11 and is tested as 32-bit
x86, and its only warning about the x87 is for a signaling NaN.

**What happened:** the getter returns 0x3f6791819d2391d6, with no warning. Startup writes, initial
copies and const instances all do it. The same default comes back right if the field is changed, so the
budget decides the value.

It takes the x87 and strict C. With `-std=gnu11` or `-msse2 -mfpmath=sse` the bits are right. By my
calculation it affects about 1 in 3,500 numbers with six decimal places, and the same number written by
hand in C would be off too.

### 2. A record of a few thousand fields with 8 unlike instances takes over a minute

This Python prints the input, which is like a table of parameters with 8 presets:

    print("set budget = 99_000_000; set store_bytes = 7; set number_bytes = 3; record Params {")
    for i in range(3000):
        print(f"p{i}: u{8 << i % 4} = 1 reads {1 + i * 37 % 1000} writes 0 sites {1 + i % 3};")
    print("}")
    for j in range(8): print(f"instance set{j}: Params {{ p{j} = 2; }}")

**Right answer:** the plan in a few seconds. The budget covers every change, so there's nothing to
trade off. With a ninth instance the search samples, and takes 0.6 s.

**What happened:** it prints nothing for 77 s, and then gives its plan. The time grows with about the
square of the fields: 6 s for 1,000 and 33 s for 2,000. With the default costs, 3,000 take 24 s, but
README.md tells users to measure their own. With costs like those above, a drawn record of 2,000 fields
took 66 s, whether or not the budget covered every change. Few programs have a record this large.

### For the owner to decide

The review below lists the gap that a sampled search can miss savings. It's wider than it looked there.
In each of these cases the report does say that it didn't try every set.

- **One shared inner record is enough to start the sampling, which can then save nothing.** I drew 20
  ordinary records that each hold a `Link`, with at most 6 instances of each. The plan saved 0 bytes,
  and showed no field as worth changing. Deleting `Link`'s counts, which only takes choices away, saved
  216. That made the plan better in 9 of 30 such files with a tight budget, and in none with a loose
  one. This file saves 0 bytes, and 28 without `Link`'s counts:

      set budget = 210;
      record Link { next: ptr = &self reads 50 writes 0 sites 1; }
      record A { link: Link;
        a: u32 = 1 reads 90 writes 0 sites 1; b: u32 = 1 reads 70 writes 0 sites 1;
        c: u32 = 1 reads 20 writes 0 sites 1; d: u32 = 1 reads 40 writes 0 sites 1; }
      record B { link: Link;
        a: u32 = 1 reads 50 writes 0 sites 1; b: u32 = 1 reads 10 writes 0 sites 1;
        c: u32 = 1 reads 70 writes 0 sites 1; d: u32 = 1 reads 60 writes 0 sites 1;
        e: u32 = 1 reads 10 writes 0 sites 1; }
      instance a0: A { c = 2; } instance a1: A { a = 2; } instance a2: A;
      instance a3: A { d = 2; } instance a4: A { b = 2; }
      instance b0: B { a = 2; } instance b1: B { b = 2; } instance b2: B { d = 2; }
      instance b3: B { c = 2; } instance b4: B;

- **A larger budget can save less.** That happened in 4 of 10 drawn files with 5 such records. One saved
  128 bytes with a budget of 12,000, and 68 with 12,150.

### What else was tried, and was right

- About 20,000 drawn files with nesting, const instances, lists, and costs from 0 to 65,535, against a
  separate model that tries every set. The totals, the best plan, its cycles and each "saving N bytes
  would take" all agreed. The model spells pointers as the program does, so it can't see bug 2 below.
- 1,069 drawn headers, each used from two C files, with link-time optimization, `-fipa-pta`, `-fPIC` or
  the address and undefined-behavior sanitizers. Starting values and writes through a getter's pointer
  were right, with no warning from `-Wall -Wextra`.
- 4,000 files with no const instance, against the program before the last ticket (ea8e76f). Only two
  differed, both by the ticket's rule for `&self`.
- 35 odd spellings of a float, and input through a link, a FIFO and `/dev/stdin`.
- 50,000 instances in a ring, 65,536 inner records set one by one, and 500 records that share an inner
  one. Each took 3 s or less.

Only gcc 12 was used, for x86-64 and 32-bit x86. README.md's account of the proofs wasn't checked again.

## 2027-01-09, at b461774

Two bugs. Neither gives a wrong value.

### 1. The header for a table of a few KiB takes gcc gigabytes to compile

    set budget = 0; set pointer_size = 8;
    record Font { glyphs: u8[16384] = 0xff; }
    instance font: Font const;

Run `allzero font.zero --header > font.h`, and then `gcc -std=c11 -DALLZERO_DEFINE -c -x c font.h`.

**Right answer:** a header that compiles at once. A font or a lookup table is an ordinary thing to keep
in flash, and this one is far below the limit. gcc 12 compiles a 32 KiB table that's written by hand in
0.04 s and 22 MB.

**What happened:** allzero exits with 0, and gcc's time and memory grow with the square of the size.

| Items | gcc's time | Its memory |
|-|-|-|
| 4,096 | 1.8 s | 0.7 GB |
| 8,192 | 7 s | 2.6 GB |
| 16,384 | 31 s | 10 GB |
| 32,768 | `cc1: out of memory` after 34 s | over the 12 GB that it was allowed |

An instance that isn't const does the same if it keeps its copy: a listed sine table in a `u16[8192]`
took 6 s and 2.6 GB. So does an inner array of records: 4,096 of two bytes each took 5 s and 2 GB. An
instance that's itself an array of 8,192 such records is fine.

### 2. Inner elements that all point at their instance by name don't share a write

    set budget = 0;
    record Node { next: ptr = &self; }
    record Pool { nodes: Node[100]; }
    instance pool: Pool { nodes.next = &pool; }

**Right answer:** one write, `nodes[0 to 99].next = 0x00000000 + &pool`, at 16 bytes, which saves 384.
Every element is given `&pool`, and README.md says that neighbors share writes that read the same. The
program gives just that if `= &self` is deleted, though no element starts with that default and the
field isn't changed.

**What happened:** it lists `self`, `self - 4`, `self - 8` and so on, keeps a copy of 400 bytes, and
says "Saves 0 bytes" and "No other set of changes within the budget saves more". With a
`data: u8[28]` in each node, it spends 800 bytes on 100 stores of the same `(char *)&pool + 0`. A test
in src/reader.tests expects this spelling, but NOTES.md allows it only for a value that's the default,
or in a const instance.

### For the owner to decide

README.md or NOTES.md names each of these gaps. Each was tried, and could hurt a user.

- **Copying a record with a changed self-pointer makes a wild pointer.** With a null `cursor`,
  `modem = console;` left `modem`'s at 0xffffffffffffffa0. The report warns of it, but the header and
  `gcc -Wall -Wextra` don't. Const instances invite such copies, as in `console = factory;`.
- **A visible pointer to a whole record doesn't protect that record.** With
  `source: ptr = &console visible`, `console.baud` is still changed, so hardware that follows the
  pointer reads 0 and not 9600. Nothing warns of it.
- **`memset` to zero gives a changed field its default,** such as 9600, and an unchanged one 0. So
  another budget can change what existing code does.
- **A sampled search can miss most of the saving.** In 187 drawn files of 9 to 11 fields that were
  sampled, 25 plans weren't the best. The largest miss saved 16 bytes where 48 could be saved. The
  report says that it didn't try every set.
- **One `null` in a const instance keeps a pointer field from changing everywhere.** That cut one
  saving from 90 bytes to 72. The report names the instance. It's the first open question in NOTES.md.
- **`nodes.next = &self` never shares a write,** unless the default names the instance. In bug 2's
  file with no default and 32-byte nodes, it takes 800 bytes, and `&pool` takes 16.

### What else was tried, and was right

- 2,000 drawn files with nesting, const instances, and pointers by `self`, by their own name and by
  others. Each header was compiled as strict C11 at -O0, -Os or -O3, and each getter was compared with
  the declared value. Const instances were also read before the startup.
- 1,200 drawn flat files against a separate search of every set. Each plan that was called the best
  was, and had the fewest cycles.
- Floats at ties, at the ends of their range and where rounding twice would differ. `const` in each
  wrong place and as a name. Odd comments, a NUL, a file cut at every byte, the same file twice, the
  report piped back in, a folder, a full disk and bad budgets.
- The 64 KiB and 4 GiB limits, the largest counts, a million inner records (1 s), and searches of 8,000
  and 20,000 fields (7 s and 6 s).
- A field named `unix`, and two headers in one C file. Both end in an error from the compiler.

Only gcc 12 on x86-64 was used.
