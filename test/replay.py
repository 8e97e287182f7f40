#!/usr/bin/env python3
"""Carries out the printed report as a reader would, on random declarations, and compares the result
with what was declared. It shares no code with the program."""
import random
import re

import firmware


def evaluate(text, addresses, **values):
    """Evaluates one of the report's expressions."""
    text = re.sub(r"&(\w+)", lambda name: str(addresses[name[1]]), text.replace("xor", "^"))
    return eval(text, {}, values)


def sections(text, heading):
    """Returns the indented lines under each heading, by the name in it."""
    found = re.findall(heading + r".*\n((?:  .*\n)*)", text, re.MULTILINE)
    return {name: body.splitlines() for name, body in found}


def run_writes(lines, record, addresses, own):
    memory = bytearray(record.size)
    for line in lines:
        offset, name, first, last, stored = re.match(
            r"  \+(\d+) +(\w+)(?:\[(\d+)(?: to (\d+))?\])? = (\[.*\]|[^,]*)", line
        ).groups()
        width = next(field.width for field in record.fields if field.name == name)
        items = evaluate(stored, addresses, self=own)
        if not isinstance(items, list):
            items = [items] * (int(last) - int(first) + 1 if last else 1)
        data = b"".join((item % 256**width).to_bytes(width, "little") for item in items)
        memory[int(offset) : int(offset) + len(data)] = data
    return memory


def replay(seed):
    rng = random.Random(seed)
    declared = firmware.generate(rng, pointer_size=rng.choice([2, 4, 8]))
    rules_text, writes_text = declared.run().split("\nCOST\n")[0].split("STARTUP WRITES")
    rules = sections(rules_text, r"^(\w+), [\d,]+ bytes?:")
    writes = sections(writes_text, r"^(\w+)(?:\[\d+\])?: ")
    addresses = {name: rng.getrandbits(64) for name in [*writes, "handler"]}

    for instance in declared.instances:
        record = instance.record
        for element in range(instance.length or 1):
            own = addresses[instance.name] + element * record.size
            memory = run_writes(writes[instance.name], record, addresses, own)
            expected = bytearray(record.size)
            for field, row in zip(record.fields, rules[record.name][1:]):
                rule = re.split(r"  +", row)[-1].split(":")[0].replace("unchanged", "value")
                assert rule == "value" or not field.is_visible, (seed, row)
                for index, value in enumerate(instance.values[field.name]):
                    bits = value.bits + {None: 0, "self": own, **addresses}[value.base]
                    stored = evaluate(rule, addresses, self=own, value=bits, bits=bits)
                    at = field.offset + index * field.width
                    expected[at : at + field.width] = (stored % 256**field.width).to_bytes(
                        field.width, "little"
                    )
            assert memory == expected, (seed, instance.name, memory.hex(), expected.hex())


for seed in range(200):
    replay(seed)
