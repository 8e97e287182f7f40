# Reviews

## 2027-01-09, at b461774

Two bugs. Neither gives a wrong value.

### 1. The header for a table of a few KiB takes gcc gigabytes to compile

    set budget = 0; set pointer_size = 8;
    record Font { glyphs: u8[16384] = 0xff; }
    instance font: Font const;

Run `allzero font.zero --header > font.h`, and then `gcc -std=c11 -DALLZERO_DEFINE -c -x c font.h`.

**Right answer:** a header that compiles at once. A font or a lookup table is an ordinary thing to keep
in flash, and this one is far below the limit. gcc 12 compiles a 32 KiB table that's written by hand in
0.04 s and 22 MB.

**What happened:** allzero exits with 0, and gcc's time and memory grow with the square of the size.

| Items | gcc's time | Its memory |
|-|-|-|
| 4,096 | 1.8 s | 0.7 GB |
| 8,192 | 7 s | 2.6 GB |
| 16,384 | 31 s | 10 GB |
| 32,768 | `cc1: out of memory` after 34 s | over the 12 GB that it was allowed |

An instance that isn't const does the same if it keeps its copy: a listed sine table in a `u16[8192]`
took 6 s and 2.6 GB. So does an inner array of records: 4,096 of two bytes each took 5 s and 2 GB. An
instance that's itself an array of 8,192 such records is fine.

### 2. Inner elements that all point at their instance by name don't share a write

    set budget = 0;
    record Node { next: ptr = &self; }
    record Pool { nodes: Node[100]; }
    instance pool: Pool { nodes.next = &pool; }

**Right answer:** one write, `nodes[0 to 99].next = 0x00000000 + &pool`, at 16 bytes, which saves 384.
Every element is given `&pool`, and README.md says that neighbors share writes that read the same. The
program gives just that if `= &self` is deleted, though no element starts with that default and the
field isn't changed.

**What happened:** it lists `self`, `self - 4`, `self - 8` and so on, keeps a copy of 400 bytes, and
says "Saves 0 bytes" and "No other set of changes within the budget saves more". With a
`data: u8[28]` in each node, it spends 800 bytes on 100 stores of the same `(char *)&pool + 0`. A test
in src/reader.tests expects this spelling, but NOTES.md allows it only for a value that's the default,
or in a const instance.

### For the owner to decide

README.md or NOTES.md names each of these gaps. Each was tried, and could hurt a user.

- **Copying a record with a changed self-pointer makes a wild pointer.** With a null `cursor`,
  `modem = console;` left `modem`'s at 0xffffffffffffffa0. The report warns of it, but the header and
  `gcc -Wall -Wextra` don't. Const instances invite such copies, as in `console = factory;`.
- **A visible pointer to a whole record doesn't protect that record.** With
  `source: ptr = &console visible`, `console.baud` is still changed, so hardware that follows the
  pointer reads 0 and not 9600. Nothing warns of it.
- **`memset` to zero gives a changed field its default,** such as 9600, and an unchanged one 0. So
  another budget can change what existing code does.
- **A sampled search can miss most of the saving.** In 187 drawn files of 9 to 11 fields that were
  sampled, 25 plans weren't the best. The largest miss saved 16 bytes where 48 could be saved. The
  report says that it didn't try every set.
- **One `null` in a const instance keeps a pointer field from changing everywhere.** That cut one
  saving from 90 bytes to 72. The report names the instance. It's the first open question in NOTES.md.
- **`nodes.next = &self` never shares a write,** unless the default names the instance. In bug 2's
  file with no default and 32-byte nodes, it takes 800 bytes, and `&pool` takes 16.

### What else was tried, and was right

- 2,000 drawn files with nesting, const instances, and pointers by `self`, by their own name and by
  others. Each header was compiled as strict C11 at -O0, -Os or -O3, and each getter was compared with
  the declared value. Const instances were also read before the startup.
- 1,200 drawn flat files against a separate search of every set. Each plan that was called the best
  was, and had the fewest cycles.
- Floats at ties, at the ends of their range and where rounding twice would differ. `const` in each
  wrong place and as a name. Odd comments, a NUL, a file cut at every byte, the same file twice, the
  report piped back in, a folder, a full disk and bad budgets.
- The 64 KiB and 4 GiB limits, the largest counts, a million inner records (1 s), and searches of 8,000
  and 20,000 fields (7 s and 6 s).
- A field named `unix`, and two headers in one C file. Both end in an error from the compiler.

Only gcc 12 on x86-64 was used.
