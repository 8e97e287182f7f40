#!/usr/bin/env python3
"""Compiles and runs the header for random declarations, with each pointer size and max_align, and
with the instances at random addresses. C itself checks the initial state and the accessors."""
import itertools
import random
import re
from concurrent.futures import ThreadPoolExecutor

import firmware
import report
from compiler import cc, prepare_32_bits, run_with_harness
from program import run

# 32-bit x86 stands in for a Cortex-M. It's kept off the x87, which changes a signaling NaN.
FLAGS = {
    2: ["-Wno-pointer-to-int-cast", "-Wno-overflow"],  # Both are about with_short_pointers.
    4: [*prepare_32_bits(), "-mgeneral-regs-only"],
    8: ["-mcmodel=large"],
}
MEMORY = {2: 0x2000_0000, 4: 0xA000_0000, 8: 0x1234_0000_0000}


def with_short_pointers(header, addresses):
    """There's no compiler for 2-byte pointers here, so a pointer becomes its address's low 16 bits.
    The linker can't put those in an initial copy, so each address is written out."""
    header = re.sub(r"\b(void \*|char \*|uintptr_t)", "uint16_t", header)
    return re.sub(r"&(\w+)", lambda m: f"&(*(__typeof__({m[1]}) *){addresses[m[1]]}l)", header)


def place(rng, declared):
    """Returns an address for everything, and a linker script that puts them there."""
    start = MEMORY[declared.settings["pointer_size"]]
    addresses, lines, end = {"handler": rng.randrange(0x8000, 0x10000)}, ["BYTE(0);"], 1
    for instance in rng.sample(declared.instances, len(declared.instances)):
        offset = end + -end % 32 + 32 * rng.randrange(16)
        end = offset + instance.record.size * (instance.length or 1)
        addresses[instance.name] = start + offset
        sections = ["rodata"] if instance.is_const else ["bss", "data"]
        names = " ".join(f".{section}.{instance.name}" for section in sections)
        lines.append(f". = {offset}; *({names})")
    script = f"SECTIONS {{ .instances {start} : {{ {' '.join(lines)} }} }} INSERT AFTER .bss;"
    return addresses, f"handler = {addresses['handler']}; {script}"


def bits_of(value, field, addresses, own):
    return f"{report.linked(value, addresses, own) % 256**field.width}ull"


def expect_bytes(name, memory):
    text = "".join(f"\\x{byte:02x}" for byte in memory)
    return f'expect_bytes(&{name}, "{text}", {len(memory)}, "{name}");'


def initial_state_checks(instance, rules, addresses):
    record = instance.record
    for element in range(instance.length or 1):
        name = instance.name + (f"[{element}]" if instance.length else "")
        own = addresses[instance.name] + element * record.size
        yield expect_bytes(name, report.stored_by_rules(instance, rules, addresses, own))
        for slot in instance.slots:
            field, place = slot.field, name + steps_text(slot)
            for index, value in enumerate(slot.items):
                argument, item = (f", {index}", f"[{index}]") if field.length else ("", "")
                reads = [f"{slot.record.name}_get_{field.name}(&{place}{argument})"]
                reads += [f"{place}.{field.name}{item}"] * field.is_visible
                for read in reads:
                    bits = bits_of(value, field, addresses, own)
                    yield f'expect(BITS({read}) == {bits}, "{read}", " starts wrong\\n");'


def steps_text(slot):
    return "".join(f".{firmware.step_text(*step)}" for step in slot.steps)


def item_for(name, instance, slot, rule, addresses):
    """Returns C that defines an Item for the slot's last item, in the instance's first element."""
    record, field, last = slot.record, slot.field, (slot.field.length or 1) - 1
    place = instance.name + ("[0]" if instance.length else "") + steps_text(slot)
    arguments = f"&{place}" + (f", {last}" if field.length else "")
    get = f"{record.name}_get_{field.name}({arguments})"
    offset = slot.start + field.offset + last * field.width
    default = bits_of(field.default, field, addresses, addresses[instance.name] + slot.start)
    return f"""
        static uint64_t get_{name}(void) {{ return BITS({get}); }}
        static void set_{name}(uint64_t bits) {{
          {record.name}_set_{field.name}({arguments}, AS({get}, bits));
        }}
        static const Item {name} = {{
          "{name}", &{instance.name}, {instance.record.size}, {offset}, {field.width},
          {1 if field.kind == "bool" else 256**field.width - 1}ull,
          {default}, {int(rule.is_changed)}, get_{name}, set_{name},
        }};
    """


def option_checks():
    for name, (_, codes) in firmware.CHOICES.items():
        for option, code in codes.items():
            value = f"({name}){code % 2**64}ull"
            yield f'_Static_assert({name}_{option} == {value}, "{name}_{option}");'


def checks(declared, printed, addresses):
    items, before, after, tries = [], [], [], []
    for instance in declared.instances:
        if instance.is_const:
            # It's only at this address if the compiler made it read-only data.
            is_placed = f"(uintptr_t)&{instance.name} == {addresses[instance.name]}ull"
            before.append(f'expect({is_placed}, "{instance.name}", " is in RAM\\n");')
            before += initial_state_checks(instance, printed.rules, addresses)
        elif not printed.startups[instance.name].is_copied:
            size = instance.record.size * (instance.length or 1)
            before.append(expect_bytes(instance.name, bytes(size)))
        after += initial_state_checks(instance, printed.rules, addresses)
    for instance in declared.instances:
        if instance.is_const or not instance.name.endswith("_0"):
            continue
        # Each plain field is tried in the last place where this record has it.
        for slot in {id(slot.field): slot for slot in instance.slots}.values():
            name, field = f"item{len(items)}_{slot.record.name}_{slot.field.name}", slot.field
            rule = printed.rules[slot.record.name][field.name]
            items.append(item_for(name, instance, slot, rule, addresses))
            tries.append(f"try_item(&{name});")
            for value in firmware.values_for(field):
                bits = bits_of(value, field, addresses, addresses[instance.name] + slot.start)
                tries.append(f"try_value(&{name}, {bits});")
    main = ["int main(void) {", *before, "allzero_startup();", *after, *tries, "return 0; }"]
    return "\n".join(['#include "harness.h"', *option_checks(), *items, *main])


def expect_reported_code(header, printed):
    """The startup has to make just the writes that the report paid for."""
    body = header.split("void allzero_startup(void) {")[1]
    places = re.findall(r"(\w+)(?:\[az_e\])?(\.f\d+[^=;]*) = ", body)
    assert [(name, re.findall(r"\.(f\d+)", path)) for name, path in places] == [
        (name, [field for field, _ in write.steps])
        for name, startup in printed.startups.items()
        for write in startup.writes
        if not startup.is_const and (write.is_after_copy or not startup.is_copied)
    ]


def try_header(seed, pointer_size, max_align, optimization, is_nested, has_const):
    rng, name = random.Random(seed), f"pointer{pointer_size}-align{max_align}{optimization}-{seed}"
    declared = firmware.generate(rng, pointer_size, 12, max_align, is_nested, has_const)
    printed, header = report.read(declared, run(declared.text)), run(declared.text, "--header")
    expect_reported_code(header, printed)
    addresses, script = place(rng, declared)
    with open(f"{name}.ld", "w") as file:
        file.write(script)

    flags = FLAGS[pointer_size]
    header = f"#pragma pack(push, {max_align})\n{header}#pragma pack(pop)\n"
    if pointer_size == 2:
        header = with_short_pointers(header, addresses)
    else:
        cc(*flags, "-DALLZERO_DEFINE", "-fsyntax-only", source=f"extern char handler;\n{header}")

    # Strict C11 has no pointer from a function to data.
    linking = ["-fno-pie", "-no-pie", "-fdata-sections", f"-Wl,-T,{name}.ld"]
    source = f"void handler(void);\n{header}{checks(declared, printed, addresses)}"
    run_with_harness(name, [*flags, "-std=gnu11", optimization, *linking], source, time_limit=120)


settings = list(itertools.product([2, 4, 8], [1, 2, 4, 8], ["-O0", "-O2"]))
targets = [(*each, is_nested, False) for is_nested in [False, True] for each in settings]
targets += [(*each, at % 3 > 0, True) for at, each in enumerate(settings)]
with ThreadPoolExecutor(4) as pool:
    list(pool.map(lambda case: try_header(case[0], *case[1]), enumerate(targets)))
