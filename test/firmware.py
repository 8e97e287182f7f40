"""Generates random declarations, along with the layout and the values that they declare."""
import os
import struct
import subprocess
from types import SimpleNamespace as Item

CHOICES = {
    "Mode": ("i16", {"off": 0, "idle": 1, "failed": -1, "busy": 300}),
    "Level": ("u8", {"low": 1, "high": 255, "top": 255}),
    "Mask": ("u32", {"none": 0, "bit14": 0x4000, "bit15": 0x8000, "all": 2**32 - 1}),
    "Limit": ("i64", {"least": -(2**63), "low": -(2**31), "most": 2**63 - 1}),
}
KINDS = "u8 u16 u32 u64 i8 i16 i32 i64 f32 f64 bool Mode ptr ptr ptr".split() + list(CHOICES)
COSTS = ["store_bytes", "loop_bytes"] + [
    f"{kind}_{unit}"
    for kind in ["number", "choice", "float", "pointer"]
    for unit in ["cycles", "bytes"]
]


def width_of(kind, pointer_size):
    if kind in CHOICES:
        kind = CHOICES[kind][0]
    return {"bool": 1, "ptr": pointer_size}.get(kind) or int(kind[1:]) // 8


def values_for(field):
    """Returns some values, each as it's declared and as its bits, which may be added to a base.
    A pointer's target is the field that it names."""
    count = 256**field.width

    def value(text, bits, base=None, target=None):
        return Item(text=str(text), bits=bits % count, base=base, target=target)

    if field.kind == "bool":
        return [value("false", 0), value("true", 1)]
    if field.kind in CHOICES:
        return [value(name, code) for name, code in CHOICES[field.kind][1].items()]
    if field.kind == "ptr":
        near, far, other = field.near, field.far, f"{field.far_record.name}_0"
        end = near.offset + (near.length or 0) * near.width
        return [
            value("null", 0),
            value("0x4000", 0x4000),
            value("&handler", 0, "handler"),
            value("&self", 0, "self"),
            value(f"&self.{near.name}", near.offset, "self", near),
            value(f"&self.{near.name}{brackets(near.length)}", end, "self", near),
            value(f"&{other}.{far.name}", far.offset, other, far),
        ]
    if field.kind[0] == "f":
        layout = "<f" if field.width == 4 else "<d"
        return [
            value(text, int.from_bytes(struct.pack(layout, float(text)), "little"))
            for text in ["0", "-0.0", "0.1", "3", "1e-40", "3e38", "inf", "-inf", "nan"]
        ]
    low = -count // 2 if field.kind[0] == "i" else 0
    return [value(number, number) for number in [0, 1, 100, low, low + 1, low + count - 1]]


def brackets(length):
    return f"[{length}]" if length else ""


def make_record(rng, name, settings, earlier):
    record, end = Item(name=name, fields=[]), 0
    for index in range(rng.randint(1, 12)):
        kind, length = rng.choice(KINDS), rng.choice([None, None, None, 1, 3, 20])
        width = width_of(kind, settings["pointer_size"])
        end += -end % min(width, settings["max_align"])
        field = Item(name=f"f{index}", kind=kind, width=width, length=length, offset=end)
        field.is_visible = rng.random() < 0.15
        record.fields.append(field)
        end += width * (length or 1)
    widest = max(field.width for field in record.fields)
    record.size = end + -end % min(widest, settings["max_align"])

    record.text = f"record {name} {{\n"
    for field in record.fields:
        # If it's a pointer, it may name a field of its own record or of the one before.
        field.near = rng.choice(record.fields)
        field.far_record = rng.choice([record, *earlier[-1:]])
        field.far = rng.choice(field.far_record.fields)
        field.default = rng.choice(values_for(field))
        field.reads, field.writes = rng.randrange(50), rng.randrange(5)
        field.sites = rng.choice([1, 1, 1, 2, 3])
        record.text += (
            f"  {field.name}: {field.kind}{brackets(field.length)} = {field.default.text}"
            f"{' visible' * field.is_visible}"
            f" reads {field.reads} writes {field.writes} sites {field.sites};\n"
        )
    record.text += "}\n"
    return record


def make_instance(rng, name, record):
    instance = Item(name=name, record=record, length=rng.choice([None, None, 1, 3]), values={})
    instance.text = f"instance {name}{brackets(instance.length)}: {record.name} {{"
    override_rate = rng.choice([0, 0.2, 0.8])
    for field in record.fields:
        items = instance.values[field.name] = [field.default] * (field.length or 1)
        if rng.random() >= override_rate:
            continue
        if field.length and rng.random() < 0.7:
            listed = rng.choices(values_for(field), k=rng.randint(1, field.length))
            items[: len(listed)] = listed
            instance.text += f" {field.name} = [{', '.join(item.text for item in listed)}];"
        else:
            items[:] = [rng.choice(values_for(field))] * len(items)
            instance.text += f" {field.name} = {items[0].text};"
    instance.text += " }\n"
    return instance


def choice_text(name, kind, codes):
    options = ", ".join(f"{option} = {code}" for option, code in codes.items())
    return f"choice {name}: {kind} {{ {options} }}\n"


def generate(rng, pointer_size, record_count=3, max_align=None):
    settings = {
        "pointer_size": pointer_size,
        "max_align": max_align or rng.choice([1, 2, 4, 8]),
        "budget": rng.randrange(400 * record_count),
        **{name: rng.randrange(12 if name.endswith("bytes") else 4) for name in COSTS},
    }
    records = []
    for index in range(record_count):
        records.append(make_record(rng, f"R{index}", settings, records))
    instances = [
        make_instance(rng, f"{record.name}_{index}", record)
        for record in records
        for index in range(rng.randint(1, 5))
    ]
    text = (
        "".join(f"set {name} = {value};\n" for name, value in settings.items())
        + "".join(choice_text(name, *choice) for name, choice in CHOICES.items())
        + "extern handler;\n"
        + "".join(item.text for item in records + instances)
    )

    def run(*options):
        command = [os.environ["PROGRAM"], *options]
        return subprocess.check_output(command, input=text, text=True)

    return Item(settings=settings, records=records, instances=instances, run=run)
