#!/usr/bin/env python3
"""Carries out the printed report as a reader would, on random declarations, and compares the result
with what was declared. Then it works out the report's costs again, from the README's rules."""
import itertools
import random
import re

import firmware
import report
from program import run


def follow(record, write):
    """Returns the record that declares a write's field, the field, and that record's offsets."""
    starts = [0]
    for name, indexes in write.steps:
        field = next(field for field in record.fields if field.name == name)
        if field.inner:
            starts = [at + field.offset + index * field.size for at in starts for index in indexes]
            record = field.inner
    return record, field, starts


def needs_code(instance, write, rules):
    """A copy can't hold a changed field's value if that depends on an address."""
    record, field, _ = follow(instance.record, write)
    return rules[record.name][field.name].is_changed and bool(re.search("&|self", write.stored))


def run_writes(writes, record, addresses, own):
    memory = bytearray(record.size)
    for write in sorted(writes, key=lambda write: write.is_after_copy):
        _, field, starts = follow(record, write)
        offset = field.offset + write.steps[-1][1][0] * field.width
        assert write.offset == starts[0] + offset, write
        for start in starts:
            items = report.evaluate(write.stored, addresses, self=own + start)
            if not write.is_table:
                items = [items] * write.count
            data = b"".join(report.as_bytes(item, field.width) for item in items)
            memory[start + offset : start + offset + len(data)] = data
    return memory


def replay(declared, printed, addresses):
    for instance in declared.instances:
        record, startup = instance.record, printed.startups[instance.name]
        for element in range(instance.length or 1):
            own = addresses[instance.name] + element * record.size
            memory = run_writes(startup.writes, record, addresses, own)
            expected = report.stored_by_rules(instance, printed.rules, addresses, own)
            assert memory == expected, (instance.name, memory.hex(), expected.hex())

        offsets = [write.offset for write in startup.writes]
        assert offsets == sorted(offsets), instance.name
        for write in startup.writes:
            is_in_code = needs_code(instance, write, printed.rules)
            assert not (instance.is_const and is_in_code), write
            assert write.is_after_copy == (startup.is_copied and is_in_code), write
            if write.loaded and re.search("&|self", write.loaded):
                check_loaded(instance, write, addresses)
        check_sharing([(tuple(write.steps), write.stored) for write in startup.writes])


def check_loaded(instance, write, addresses):
    """A pointer is said to load as what was declared, with self as the field's own record."""
    _, field, starts = follow(instance.record, write)
    own = addresses[instance.name]
    for slot in instance.slots:
        if slot.field is field and slot.start in starts:
            loaded = report.evaluate(write.loaded, addresses, self=own + slot.start)
            assert loaded == report.linked(slot.items[write.steps[-1][1][0]], addresses, own), write


def check_sharing(writes):
    """Two neighboring elements share a field's writes just if those read the same."""
    by_field = {}
    for steps, stored in writes:
        if len(steps) > 1:
            by_span = by_field.setdefault(tuple(name for name, _ in steps), {})
            by_span.setdefault(steps[0][1], []).append((steps[1:], stored))
    for by_span in by_field.values():
        for (span, inner), (next_span, next_inner) in itertools.pairwise(by_span.items()):
            assert span.stop <= next_span.start
            assert span.stop < next_span.start or inner != next_inner
        for inner in by_span.values():
            check_sharing(inner)


def write_to(instance, startup, slot, index):
    """Returns the write that sets one of a slot's items, if any does."""
    for write in startup.writes:
        _, field, starts = follow(instance.record, write)
        if field is slot.field and slot.start in starts and index in write.steps[-1][1]:
            return write


def check_paths(instance, startup):
    """What one path gives several inner elements reads the same in them all, so that they share it.
    Only self can differ, in a const instance or in one with several elements. For each shared
    pointer into the instance, returns whether it and its default were declared from self."""
    spellings = set()
    if instance.is_const or (instance.length or 1) > 1:
        return spellings
    for slots, listed in instance.paths:
        for index, value in enumerate(listed if len(slots) > 1 else []):
            writes = [write_to(instance, startup, slot, index) for slot in slots]
            texts = {write and (write.stored, write.loaded) for write in writes}
            assert len(texts) == 1, (instance.name, value.text, texts)
            if value.base in ["self", instance.name] and writes[0] and writes[0].loaded:
                assert writes[0].loaded.startswith(f"&{instance.name}"), writes[0]
                spellings.add((value.base == "self", slots[0].field.default.base == "self"))
    return spellings


def check_rules(record, rules, addresses):
    for field in record.plain_fields:
        rule = rules[field.name]
        assert not (rule.is_changed and field.is_visible), field
        if rule.is_changed:
            own = addresses["handler"] + 64
            bits = report.linked(field.default, addresses, own)
            stored = report.evaluate(rule.stored, addresses, self=own, value=bits, bits=bits)
            assert stored % 256**field.width == 0, field


def check_targets(declared, printed):
    """Code that follows a declared pointer to a field finds it in its original encoding."""
    fields = [(record, field) for record in declared.records for field in record.plain_fields]
    values = [field.default for _, field in fields] + [
        value for each in declared.instances for slot in each.slots for value in slot.items
    ]
    for record, field in fields:
        if printed.rules[record.name][field.name].is_changed:
            pointers = [value.text for value in values if value.target is field]
            assert not pointers, f"{record.name}.{field.name} is changed under {pointers[0]}"


def moves_with_the_linker(instance, slot):
    """Whether an item's distance from its default isn't one number, in every element."""
    same = {instance.name: "self"} if (instance.length or 1) == 1 else {}
    bases = [value.base for value in [slot.field.default, *slot.items]]
    return len({same.get(base, base) for base in bases}) > 1


def check_pins(declared, printed):
    """A field is only said to be kept by a const instance if that's the first one to need it.
    Returns the instances that are named."""
    first, pinning = {}, set()
    for instance in declared.instances:
        for slot in instance.slots:
            if instance.is_const and moves_with_the_linker(instance, slot):
                first.setdefault((slot.record.name, slot.field.name), instance.name)
    for record, rules in printed.rules.items():
        for field, rule in rules.items():
            if not rule.is_changed and rule.pinned_by:
                assert rule.pinned_by == first[record, field], (record, field)
                pinning.add(rule.pinned_by)
    return pinning


def words(settings, field):
    return max(1, field.width // settings["pointer_size"])


def write_bytes(settings, instance, write):
    _, field, _ = follow(instance.record, write)
    loops = sum(len(indexes) > 1 for _, indexes in write.steps) + ((instance.length or 1) > 1)
    table = write.count * field.width if write.is_table else 0
    return words(settings, field) * settings["store_bytes"] + loops * settings["loop_bytes"] + table


def recount_accesses(declared, printed):
    """Returns the cycles and the bytes of code that the changed fields add."""
    settings, cycles, code = declared.settings, 0, 0
    for record in declared.records:
        for field in record.fields:
            rule = printed.rules[record.name][field.name]
            if rule.is_changed:
                kind = {"u": "number", "i": "number", "f": "float", "p": "pointer"}.get(
                    field.kind[0], "choice"
                )
                size = words(settings, field)
                accesses = field.reads + field.writes
                assert rule.cycles == accesses * size * settings[f"{kind}_cycles"], field
                assert rule.code == field.sites * size * settings[f"{kind}_bytes"], field
                cycles, code = cycles + rule.cycles, code + rule.code
    return cycles, code


def recount_startups(declared, printed):
    """Returns the flash for the constants, today's copies, the planned ones and the code."""
    constants = today = copies = code = 0
    for instance in declared.instances:
        size = instance.record.size * (instance.length or 1)
        startup, rules = printed.startups[instance.name], printed.rules
        assert startup.is_const == instance.is_const, instance.name
        if instance.is_const:
            assert startup.flash == size, instance.name
            constants += size
            continue

        if any(value.bits or value.base for slot in instance.slots for value in slot.items):
            today += size

        costs = [(write_bytes(declared.settings, instance, w), w) for w in startup.writes]
        if_zeroed = sum(cost for cost, _ in costs)
        if_copied = size + sum(cost for cost, write in costs if needs_code(instance, write, rules))
        assert startup.is_copied == (if_copied <= if_zeroed), instance.name
        assert startup.flash == min(if_copied, if_zeroed), instance.name
        copies += size * startup.is_copied
        code += startup.flash - size * startup.is_copied
    return constants, today, copies, code


def recount(declared, printed):
    cycles, access_code = recount_accesses(declared, printed)
    constants, today, copies, startup_code = recount_startups(declared, printed)
    planned, budget = copies + startup_code + access_code, declared.settings["budget"]
    assert cycles <= budget and planned <= today

    table = [constants, constants] if any(each.is_const for each in declared.instances) else []
    table += [today, copies, 0, startup_code, 0, access_code]
    table += [constants + today, constants + planned]
    numbers = [report.number(text) for text in re.findall(r"\d[\d,]*", printed.cost)]
    assert numbers == [*table, today - planned, cycles, budget], printed.cost


# These gather what the drawn files came to, to show at the end that each kind was checked.
seen, inner_loops, pinning, spellings = set(), set(), set(), set()
for seed in range(600):
    print("seed", seed)
    rng = random.Random(seed)
    is_nested, has_const = 200 <= seed < 500, seed >= 400
    pointer_size, record_count = rng.choice([2, 4, 8]), 6 if is_nested else 3
    declared = firmware.generate(rng, pointer_size, record_count, None, is_nested, has_const)
    printed = report.read(declared, run(declared.text))
    addresses = {name: rng.getrandbits(64) for name in [*printed.startups, "handler"]}
    replay(declared, printed, addresses)
    for record in declared.records:
        check_rules(record, printed.rules[record.name], addresses)
    for instance in declared.instances:
        spellings |= check_paths(instance, printed.startups[instance.name])
    check_targets(declared, printed)
    pinning |= check_pins(declared, printed)
    recount(declared, printed)
    for startup in printed.startups.values():
        seen |= {(startup.is_copied, w.is_after_copy, w.is_table) for w in startup.writes}
        inner_loops |= {sum(len(span) > 1 for _, span in w.steps[:-1]) for w in startup.writes}

# Tables and single values, with and without a copy, and a value that's written after one.
assert len(seen) == 5, seen
assert inner_loops >= {0, 1, 2, 3}, inner_loops
assert pinning
assert len(spellings) == 4, spellings  # Self and the name, with a default from self and without.
