// Decides how a pointer from an instance into itself is spelled.
//
// In an instance's values `self` is the instance's element, but in a plan it's the record that
// declares the field. So such a pointer goes through two steps. It's first respelled, from `self`
// to the instance's name or back, where they're one address and that saves writes. If it's then
// still from `self`, it's made relative to each inner record that gets it.
part of reader

type Spelling = as_declared | by_self | by_name | by_name_if_default

// `steps` is the path that the pointer is given to. The first rule that applies decides.
fn Reader.spelling_for(self, index: Size, steps: [Step]) -> Spelling {
  instance = @firmware.instances[index]
  default = @firmware.field(steps[steps.size - 1].field).default

  // The name is only the first element's address.
  if instance.element_count() > 1 { return :as_declared }

  // The name reads the same in every inner element, so they can share a write. A const instance has
  // no writes to share, and the name could pin the field.
  if @reaches_several(steps) and not instance.is_const { return :by_name }

  // Otherwise it follows the default, so that a value which is the default is known for it. In a
  // const instance any other value has to as well, or it would pin the field.
  if default.base is :own { return :by_self }
  if default.base != :symbol(index) { return :as_declared }
  if instance.is_const { :by_name } else { :by_name_if_default }
}

// Whether a path leads to more than one inner element.
fn Reader.reaches_several(self, steps: [Step]) -> Bool {
  steps.any(step => {
    field = @firmware.field(step.field)
    not field.is_plain() and step.index is none and field.item_count() > 1
  })
}

// Respells what an instance gives a path. Anything that doesn't point into it stays as it is.
fn Reader.respelled(self, index: Size, steps: [Step], take given: Given) -> Given {
  spec declared = @firmware.field(steps[steps.size - 1].field)
  claim if (old given).fits(declared) { result.fits(declared) }

  field = @firmware.field(steps[steps.size - 1].field)
  if field.kind is not :pointer { return given }
  spelling = @spelling_for(index, steps)
  match given {
    :single(value) => :single(spelling.apply(value, index, field.default))
    :list(values) => :list(values.map(value => spelling.apply(value, index, field.default)))
  }
}

fn Spelling.apply(self, value: Value, instance: Size, default: Value) -> Value {
  name = Base.symbol(instance)
  if value.base is not :own and value.base != name { return value }
  match self {
    :as_declared => value
    :by_self => Value { ..value, base: :own }
    :by_name => Value { ..value, base: name }
    :by_name_if_default => if value.bits == default.bits { default } else { value }
  }
}

// Whether `seen_from` makes it differ between inner elements.
fn Given.uses_self(self) -> Bool {
  match self {
    :single(value) => value.base is :own
    :list(values) => values.any(value => value.base is :own)
  }
}

// Makes a pointer from the instance's element into one from the record at this offset inside it.
fn seen_from(offset: Size, value: Value) -> Value {
  if value.base is :own { Value { base: :own, bits: value.bits -% u64(offset) } } else { value }
}
