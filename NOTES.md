# Notes

## Open questions about the spec
- **What do declarations look like?** The spec gives no format, and C has no way to state a default or an access count. So the command reads a small language of its own.
- **What does the budget limit?** Here it's the total of extra cycles, over whatever period the access counts cover.
- **Is a choice renumbered everywhere, or in one field?** In one field. Changing the list itself would cost no cycles, but would also change any visible field, message or table index that uses it.
- **May a field change if a declared pointer names it?** Here it may not, since `*cursor` would get the stored bytes. That costs a saving where nothing follows the pointer, and for a list head such as `next = &self.next`. A pointer to a whole record, such as `&self`, holds no field back.
- **May a record with a self-pointer be copied?** Here it's taken not to be, unless the pointer is marked visible. `a = b` still compiles, and turns a null into a wild pointer. The report warns of it, but the header doesn't. The alternative is to change a self-pointer only in a record that's marked as never copied.
- **Which compilers does the header have to suit?** Here it's C11. A name that only a compiler takes, such as `unix`, `asm` or `y1` in gcc's default mode, gets an error from that compiler. Refusing those too would refuse names that are fine elsewhere.

## Rules that must always hold
1. Every value that I can put in a field comes back exactly, including null, a NaN and the ends of a range.
2. Zeroed memory plus the listed startup writes is exactly the initial state that I declared, wherever the linker puts things.
3. A field that I marked as visible keeps its encoding and its place. So does one that a declared pointer names.
4. A field whose storage changes holds its default as zero bytes.
5. The extra work never goes over my budget.
6. The plan never takes more flash than I use today, counting the code that it adds.
7. Code can read and write through the pointer that a getter returns, however it's optimized.

## Other rules
- A field is only ever stored relative to its declared default, even if most instances start with another value.
- Of the plans that save the most flash, the one with the fewest extra cycles is chosen.
- If an initial copy and startup writes take the same flash, the instance keeps its copy.
- A changed pointer whose stored value depends on an address is written by the startup's code, even in an instance that keeps its copy.
- A budget has to be given, in the file or by `--budget`.
- Comments are C's. A line ends with LF, CR LF or CR.
- Names can be used before they're declared. Choices, records, instances and externs share one set of names, in which `self`, the built-in types and anything that starts with `az_` are reserved.
- `--header` is refused if two things would have one name in C, or if a name is a keyword or comes from the header's includes in C11. The report is still given. Names that a compiler adds beyond C11, such as `unix`, `gamma` or `_MATH_H`, aren't known, and nor are C11's own that start with `__`.
- An integer has to be in its type's range, so -1 isn't a `u8`. A whole number with a leading 0 is refused, even for a float, since C would read it as octal.
- A float is rounded to the nearest one, which may be 0, and is refused if it's too large. `-0` is the negative zero.
- A choice field needs a default if none of its options is 0.
- A pointer may be just past the end of an array.
- The instances have to fit in 64 KiB if pointers have 2 bytes, and otherwise in 4 GiB. A count is at most 2^56, `sites` has 32 bits, and a cost has 16.
- In the header, a changed field is renamed to `NAME_stored`, so that code which skips its accessors doesn't compile. If the record declares that name too, underscores are added until it's new. A visible field is `volatile`. An option is an enum constant if it fits in a 16-bit `int`, and otherwise a macro.
