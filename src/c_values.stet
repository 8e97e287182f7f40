// Spells places and stored values in C, for both the initializers and the startup.
part of c_header

// One `.member` or `[index]` of a place. In a loop, the index is an expression.
type Selector = member(Str) | index(Size) | looped(Text)

fn Selector.add_to(self, edit out: Text) {
  match self {
    :member(name) => out.add(".{name}")
    :index(index) => out.add("[{index}]")
    :looped(index) => out.add("[{index}]")
  }
}

// The way from an instance's element to a record that's inside it, or is the element itself.
data Route {
  element: Text,
  selectors: List<Selector> = [],
  offset: Size = 0,
  loop_offsets: Text = "",  // What each loop on the way adds to the offset.
}

fn Route.add_to(self, edit out: Text) {
  out.add(@element)
  for selector in @selectors { selector.add_to(edit out) }
}

fn Route.address(self) -> Text {
  var text = "&"
  @add_to(edit text)
  text
}

// With a loop's counter, it goes to the element that's so many after `index`.
fn Route.enter(edit self, field: Field, index: Size, counter: Str? = none) {
  from field

  @selectors.push(:member(field.name))
  @offset += field.offset_of(index)
  if counter is some(name) {
    @selectors.push(:looped("{index} + {name}"))
    @loop_offsets.add(" + {name} * {field.item_size}")
  } else if field.length is not none {
    @selectors.push(:index(index))
  }
}

// Returns an expression of the member's type. `route` leads to the member's record.
fn literal(firmware: Firmware, member: Member, stored: Stored, route: Route) -> Text {
  field = member.field
  if member.rule is not :original {
    return sum(firmware, field.width, stored, () => route.address())
  }

  match field.kind {
    :unsigned => "{stored.bits}u"
    :signed => signed_literal(stored.bits, field.width)
    :boolean => "{stored.bits == 1}"
    :float => float_literal(stored.bits, field.width)
    :choice(index) => {
      choice = firmware.choices[index]
      c_names.option(choice, choice.option_name(stored.bits))
    }
    :pointer => match stored.plus {
      :nothing => "(void *)(uintptr_t){hex(stored.bits, field.width)}u"
      :symbol(index) => "(char *)&{firmware.symbol_name(index)} + {stored.bits}"
      // It starts from the whole element, since C doesn't let a pointer leave an inner record.
      :own => {
        offset = route.offset + signed(stored.bits, :eight)
        "(char *)&{route.element} + {offset}{route.loop_offsets}"
      }
    }
    :record(_) => panic("only a plain field is written")
  }
}

// `own` gives the address of the field's record, which few values need.
fn sum(firmware: Firmware, width: Width, stored: Stored, own: fn() -> Text) -> Text {
  var text = "{hex(stored.bits, width)}u"
  if pointer_to(firmware, stored.plus, own) is some(base) { text.add(" + (uintptr_t){base}") }
  if pointer_to(firmware, stored.minus, own) is some(base) { text.add(" - (uintptr_t){base}") }
  text
}

fn pointer_to(firmware: Firmware, base: Base, own: fn() -> Text) -> Text? {
  match base {
    :nothing => none
    :own => own()
    :symbol(index) => "&{firmware.symbol_name(index)}"
  }
}

// C has no negative literals, so it can't spell the least 64-bit number directly.
fn signed_literal(bits: u64, width: Width) -> Text {
  number = signed(bits, width)
  if number == Int.min_value() { "INT64_MIN" } else { "{number}" }
}

// C lets a compiler round a decimal constant twice, or either way. A hexadecimal one needs no
// rounding, and its suffix keeps a compiler's options from reading it as a narrower type.
fn float_literal(bits: u64, width: Width) -> Text {
  text = float_text(bits, width)
  match text[..] {
    "inf" => "INFINITY"
    "-inf" => "-INFINITY"
    "nan" => "NAN"
    else => "{hex_float(bits, width)}{if width is :four { "f" } else { "L" }} /* {text} */"
  }
}
