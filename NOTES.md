# Notes

## Open questions about the spec
None.

## Rules that must always hold
1. Every value that I can put in a field comes back exactly, including null, a NaN and the ends of a range.
2. Wherever the linker puts things, zeroed memory plus the listed startup writes is exactly the initial state that I declared, and a const instance holds exactly its declared values. A pointer starts at the address that I declared, however the report spells it. The compiled header starts every field with exactly the bits that the report lists, and after startup its getters give the values that I declared.
3. A field that I marked as visible keeps its encoding and its place, and so does everything inside it. So does a plain field that a declared pointer names.
4. A field whose storage changes holds its default as zero bytes.
5. The extra work never goes over my budget.
6. The plan never takes more flash than I use today, counting the code that it adds. A const instance's whole size counts in both totals, even if it's all zero.
7. Within the limit that README.md gives, no other choice of fields saves more within my budget.
8. One set of accessors works on a record wherever it sits: alone, in an array or inside another.
9. Code can read and write through the pointer that a getter returns, however it's optimized. One into a const instance is only for reading.
10. Nothing ever writes to a const instance, not even at startup.

## Other rules
These are the rules that neither SPEC.md nor README.md gives.

### The declarations
- Comments are C's. A line ends with LF, CR LF or CR.
- Names can be used before they're declared. Choices, records, instances and externs share one set of names, in which `self`, the built-in types and anything that starts with `az_` are reserved.
- An integer has to be in its type's range, so -1 isn't a `u8`. A whole number with a leading 0 is refused, even for a float, since C would read it as octal.
- A float is rounded to the nearest one, which may be 0, and is refused if it's too large. `-0` is the negative zero.
- A choice field needs a default if none of its options is 0.
- A pointer may be just past the end of an array, in the last step of its path.
- A record can't contain itself, and a record-typed field can't be given a value as a whole. Two paths can't set the same item, and the last step of one has no index.
- The instances, const ones included, have to fit in 64 KiB if pointers have 2 bytes, and otherwise in 4 GiB. A count is at most 2^56, `sites` has 32 bits, and a cost has 16.

### The plan
- A choice is renumbered in one field, and never in its own list.
- A field is only ever stored relative to its declared default, even if most instances start with another value.
- If an initial copy and startup writes take the same flash, the instance keeps its copy.
- A changed pointer whose stored value depends on an address is written by the startup's code, even in an instance that keeps its copy.
- Neighboring elements of an inner array share a plain field's writes only if all of that field's writes in them read the same. A list is made into runs or a table first, as it would be in one element.
- In an instance with one element, `self` and its own name are one address, and a value that's the default counts as the default by either spelling. In a const one, any pointer into itself is listed with the default's spelling. Where README.md has several inner elements share a pointer by the instance's name, that comes first: it holds for the default too, and in a list or a changed field, even if it costs a few bytes.

### The report
- It lists each record once, in the order declared, and each instance's writes by their first offset. There `self` is always the record that declares the field, so `self - 8` can occur.
- It warns against copying a record with a changed self-pointer, under that record and under each one that holds it at any depth. The header has no such warning.
- A field that's visible only from outside names the first field in the file that holds it and is marked, or whose record is. The report's last line counts each visible plain field once.
- A field that const instances keep from changing names the first of them, unless it has another reason that no budget would remove.

### The header
- `--header` is refused if two things would have one name in C, or if a name is a keyword or comes from the header's includes in C11. The report is still given. Names that a compiler adds beyond C11, such as `unix`, `gamma` or `_MATH_H`, aren't known, and nor are C11's own that start with `__`.
- A changed field is renamed to `NAME_stored`, so that code which skips its accessors doesn't compile. If the record declares that name too, underscores are added until it's new.
- A visible plain field is `volatile`. A record-typed one isn't, so that its record's accessors take it, and it has no accessors of its own.
- An option is an enum constant if it fits in a 16-bit `int`, and otherwise a macro.
