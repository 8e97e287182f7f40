"""Reads a printed report, as a person would. It shares no code with the program."""
import re
from types import SimpleNamespace as Item


def number(text):
    return int(text.replace(",", ""))


def evaluate(text, addresses, **values):
    """Evaluates one of the report's expressions."""
    text = re.sub(r"&(\w+)", lambda name: str(addresses[name[1]]), text.replace("xor", "^"))
    return eval(text, {}, values)


def sections(text, heading):
    """Returns the rest of each heading and the indented lines under it, by the name in it."""
    found = re.findall(heading + r"(.*)\n((?:  .*\n)*)", text, re.MULTILINE)
    return {name: (rest, body.splitlines()) for name, rest, body in found}


def read_rule(row):
    *cells, rule = re.split(r"  +", row.strip())
    if rule.startswith(("unchanged", "see ")):
        pinned = re.search(r"a const instance \((\w+)\)", rule)
        return Item(is_changed=False, stored="value", pinned_by=pinned and pinned[1])
    stored = rule.split(":")[0]
    return Item(is_changed=True, stored=stored, cycles=int(cells[2]), code=int(cells[3]))


def read_step(text):
    name, first, last = re.fullmatch(r"(\w+)(?:\[(\d+)(?: to (\d+))?\])?", text).groups()
    return name, range(int(first or 0), int(last or first or 0) + 1)


def read_write(line):
    offset, path, stored, loaded = re.match(
        r"  \+(\d+) +([^=]+) = (\[.*\]|[^,]*)(?:, which loads as ([^,]*))?", line
    ).groups()
    steps = [read_step(step) for step in path.split(".")]
    return Item(
        offset=int(offset),
        steps=steps,
        count=len(steps[-1][1]),
        stored=stored,
        loaded=loaded,
        is_table=stored.startswith("["),
        is_after_copy=line.endswith(", after the copy"),
    )


def read_startup(heading, lines):
    flash = re.search(r"([\d,]+) bytes? of flash", heading)
    return Item(
        is_const=heading.startswith("constant, at "),
        is_copied="initial copy" in heading,
        flash=number(flash[1]) if flash else 0,
        writes=[read_write(line) for line in lines],
    )


def read(declared, text):
    """Returns each record's rules by field, each instance's startup, and the section on cost."""
    parts = re.split(r"^(?:STARTUP WRITES|COST|CHECK)\b.*", text, flags=re.MULTILINE)
    tables = sections(parts[0], r"^(\w+), [\d,]+ bytes?:")
    startups = sections(parts[1], r"^(\w+)(?:\[\d+\])?: ")
    return Item(
        rules={
            record.name: {
                field.name: read_rule(row)
                for field, row in zip(record.fields, tables[record.name][1][1:])
            }
            for record in declared.records
        },
        startups={name: read_startup(*section) for name, section in startups.items()},
        cost=parts[2],
    )


def as_bytes(bits, width):
    return (bits % 256**width).to_bytes(width, "little")


def linked(value, addresses, own):
    return value.bits + {None: 0, "self": own, **addresses}[value.base]


def stored_by_rules(instance, rules, addresses, own):
    """Returns the bytes of an element whose declared values are each stored by their rule."""
    memory = bytearray(instance.record.size)
    for slot in instance.slots:
        field, rule = slot.field, rules[slot.record.name][slot.field.name]
        for index, value in enumerate(slot.items):
            bits = linked(value, addresses, own)
            stored = evaluate(rule.stored, addresses, self=own + slot.start, value=bits, bits=bits)
            at = slot.start + field.offset + index * field.width
            memory[at : at + field.width] = as_bytes(stored, field.width)
    return memory
