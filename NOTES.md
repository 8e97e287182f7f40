# Notes

## Open questions about the spec
- **What do declarations look like?** The spec gives no format, and C has no way to state a default or an access count. So the command reads a small language of its own.
- **What does the budget limit?** Here it's the total of extra cycles, over whatever period the access counts cover.
- **Is a choice renumbered everywhere, or in one field?** In one field. Changing the list itself would cost no cycles, but would also change any visible field, message or table index that uses it.

## Rules that must always hold
1. Every value that I can put in a field comes back exactly, including null, a NaN and the ends of a range.
2. Zeroed memory plus the listed startup writes is exactly the initial state that I declared, wherever the linker puts things.
3. A field that I marked as visible keeps its encoding and its place.
4. A field whose storage changes holds its default as zero bytes.
5. The extra work never goes over my budget.
6. The plan never takes more flash than I use today, counting the code that it adds.
