"""Generates random declarations, along with the layout and the values that they declare."""
import struct
from types import SimpleNamespace as Item

CHOICES = {
    "Mode": ("i16", {"off": 0, "idle": 1, "failed": -1, "busy": 300}),
    "Level": ("u8", {"low": 1, "high": 255, "top": 255}),
    "Mask": ("u32", {"none": 0, "bit14": 0x4000, "bit15": 0x8000, "all": 2**32 - 1}),
    "Limit": ("i64", {"least": -(2**63), "low": -(2**31), "most": 2**63 - 1}),
}
KINDS = "u8 u16 u32 u64 i8 i16 i32 i64 f32 f64 bool Mode ptr ptr ptr".split() + list(CHOICES)
COSTS = ["store_bytes", "loop_bytes"] + [
    f"{kind}_{unit}"
    for kind in ["number", "choice", "float", "pointer"]
    for unit in ["cycles", "bytes"]
]


def width_of(kind, pointer_size):
    if kind in CHOICES:
        kind = CHOICES[kind][0]
    return {"bool": 1, "ptr": pointer_size}.get(kind) or int(kind[1:]) // 8


def values_for(field, near=None):
    """Returns some values, each as it's declared and as its bits, which may be added to a base.
    A pointer's target is the field that it names. `near` is a path from the record that's self."""
    count = 256**field.width

    def value(text, bits, base=None, target=None):
        return Item(text=str(text), bits=bits % count, base=base, target=target)

    if field.kind == "bool":
        return [value("false", 0), value("true", 1)]
    if field.kind in CHOICES:
        return [value(name, code) for name, code in CHOICES[field.kind][1].items()]
    if field.kind == "ptr":
        near, far, other = near or field.near, field.far, f"{field.far_record.name}_0"
        end = near.offset + (near.field.length or 0) * near.field.size
        return [
            value("null", 0),
            value("0x4000", 0x4000),
            value("&handler", 0, "handler"),
            value("&self", 0, "self"),
            value(f"&self.{near.text}", near.offset, "self", near.field),
            value(f"&self.{near.text}{brackets(near.field.length)}", end, "self", near.field),
            value(f"&{other}.{far.text}", far.offset, other, far.field),
        ]
    if field.kind[0] == "f":
        layout = "<f" if field.width == 4 else "<d"
        return [
            value(text, int.from_bytes(struct.pack(layout, float(text)), "little"))
            for text in ["0", "-0.0", "0.1", "3", "1e-40", "3e38", "inf", "-inf", "nan"]
        ]
    low = -count // 2 if field.kind[0] == "i" else 0
    return [value(number, number) for number in [0, 1, 100, low, low + 1, low + count - 1]]


def brackets(length):
    return f"[{length}]" if length else ""


def pointer_path(rng, record):
    """Returns a pointer's path, which may end at an inner record. Its last step has no index."""
    field = rng.choice(record.fields)
    if not field.inner or rng.random() < 0.5:
        return Item(text=field.name, offset=field.offset, field=field)
    index, rest = rng.choice([None, *range(field.length or 0)]), pointer_path(rng, field.inner)
    offset = field.offset + (index or 0) * field.size + rest.offset
    return Item(text=f"{step_text(field, index)}.{rest.text}", offset=offset, field=rest.field)


def step_text(field, index):
    return field.name if index is None else f"{field.name}[{index}]"


def make_visible(field):
    field.is_visible = True
    for inside in field.inner.fields if field.inner else []:
        make_visible(inside)


def make_field(rng, name, settings, may_hold):
    if may_hold and rng.random() < 0.4:
        inner, length = rng.choice(may_hold), rng.choice([None, 1, 2, 3])
        field = Item(kind=inner.name, inner=inner, width=inner.widest, size=inner.size)
        field.is_marked = rng.random() < 0.05
    else:
        kind, length = rng.choice(KINDS), rng.choice([None, None, None, 1, 3, 20])
        width = width_of(kind, settings["pointer_size"])
        field = Item(kind=kind, inner=None, width=width, size=width)
        field.is_marked = rng.random() < 0.15
    field.name, field.length, field.is_visible = name, length, False
    if field.is_marked:
        make_visible(field)
    return field


def make_record(rng, name, settings, earlier, is_nested):
    record, end = Item(name=name, fields=[]), 0
    may_hold = [other for other in earlier if is_nested and other.size <= 150]
    for index in range(rng.randint(1, 4 if is_nested else 12)):
        field = make_field(rng, f"f{index}", settings, may_hold)
        field.offset = end + -end % min(field.width, settings["max_align"])
        record.fields.append(field)
        end = field.offset + field.size * (field.length or 1)
    record.widest = max(field.width for field in record.fields)
    record.size = end + -end % min(record.widest, settings["max_align"])
    record.plain_fields = [field for field in record.fields if not field.inner]

    record.text = f"record {name} {{\n"
    for field in record.fields:
        record.text += f"  {field.name}: {field.kind}{brackets(field.length)}"
        if field.inner:
            record.text += f"{' visible' * field.is_marked};\n"
            continue
        # If it's a pointer, it may name a field of its own record or of the one before.
        field.near = pointer_path(rng, record)
        field.far_record = rng.choice([record, *earlier[-1:]])
        field.far = pointer_path(rng, field.far_record)
        field.default = rng.choice(values_for(field))
        field.reads, field.writes = rng.randrange(50), rng.randrange(5)
        field.sites = rng.choice([1, 1, 1, 2, 3])
        record.text += (
            f" = {field.default.text}{' visible' * field.is_marked}"
            f" reads {field.reads} writes {field.writes} sites {field.sites};\n"
        )
    record.text += "}\n"
    return record


def slots_of(record, steps=(), start=0):
    """Yields each plain field in each place where it is, with its default items. Its record is
    `start` bytes into the element, and in its items self is that whole element."""
    for field in record.fields:
        if field.inner:
            for index in range(field.length or 1):
                step = (field, index if field.length else None)
                offset = start + field.offset + index * field.size
                yield from slots_of(field.inner, (*steps, step), offset)
        else:
            value = Item(**vars(field.default))
            value.bits += start * (value.base == "self")
            items = [value] * (field.length or 1)
            yield Item(steps=steps, record=record, start=start, field=field, items=items)


def patterns(rng, slots, depth=0):
    """Splits one field's slots into sets that a path can name, and yields each with its path."""
    if depth == len(slots[0].steps):
        yield slots[0].field.name, slots
        return
    field = slots[0].steps[depth][0]
    for index in range(field.length) if field.length and rng.random() < 0.5 else [None]:
        named = [slot for slot in slots if index in (None, slot.steps[depth][1])]
        for rest, found in patterns(rng, named, depth + 1):
            yield f"{step_text(field, index)}.{rest}", found


def by_name(value, name):
    return Item(**vars(value) | {"text": value.text.replace("self", name), "base": name})


def make_instance(rng, name, record, is_const):
    instance = Item(name=name, record=record, length=rng.choice([None, None, 1, 3]))
    instance.is_const, mark = is_const, " const" * is_const
    instance.text = f"instance {name}{brackets(instance.length)}: {record.name}{mark} {{"
    instance.slots, instance.paths, by_field = list(slots_of(record)), [], {}
    for slot in instance.slots:
        names = (*(field.name for field, _ in slot.steps), slot.field.name)
        by_field.setdefault(names, []).append(slot)

    override_rate = rng.choice([0, 0.2, 0.8])
    for path, slots in [each for slots in by_field.values() for each in patterns(rng, slots)]:
        if rng.random() >= override_rate:
            continue
        field = slots[0].field
        values = values_for(field, pointer_path(rng, record) if slots[0].steps else None)
        values += [by_name(value, name) for value in values if value.base == "self"]
        if field.length and rng.random() < 0.7:
            listed = rng.choices(values, k=rng.randint(1, field.length))
            instance.text += f" {path} = [{', '.join(item.text for item in listed)}];"
        else:
            listed = [rng.choice(values)] * (field.length or 1)
            instance.text += f" {path} = {listed[0].text};"
        instance.paths.append((slots, listed))
        for slot in slots:
            slot.items[: len(listed)] = listed
    instance.text += " }\n"
    return instance


def choice_text(name, kind, codes):
    options = ", ".join(f"{option} = {code}" for option, code in codes.items())
    return f"choice {name}: {kind} {{ {options} }}\n"


def generate(rng, pointer_size, record_count=3, max_align=None, is_nested=False, has_const=False):
    settings = {
        "pointer_size": pointer_size,
        "max_align": max_align or rng.choice([1, 2, 4, 8]),
        "budget": rng.randrange(400 * record_count),
        **{name: rng.randrange(12 if name.endswith("bytes") else 4) for name in COSTS},
    }
    records = []
    for index in range(record_count):
        records.append(make_record(rng, f"R{index}", settings, records, is_nested))
    instances = [
        make_instance(rng, f"{record.name}_{index}", record, has_const and rng.random() < 0.3)
        for record in records
        for index in range(rng.randint(1, 5))
    ]
    if is_nested:
        rng.shuffle(records)
    text = (
        "".join(f"set {name} = {value};\n" for name, value in settings.items())
        + "".join(choice_text(name, *choice) for name, choice in CHOICES.items())
        + "extern handler;\n"
        + "".join(item.text for item in records + instances)
    )
    return Item(settings=settings, records=records, instances=instances, text=text)
