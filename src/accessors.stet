// A field's getter and setter, as the C operations that they're made of. The header prints these
// steps, and c_meaning.stet says what they do, so the accessors that users run are the proved ones.
import ./encoding { Rule, Value, Width }
import ./model { Field, Kind }

pub data Type { kind: Kind, width: Width }

pub fn unsigned(width: Width) -> Type { Type { kind: :unsigned, width } }

pub type Step =
  | cast(Type)
  | bits_to_float(Width)  // These two go through a union, since a cast would change the bits.
  | float_to_bits(Width)
  | add(Value)
  | subtract(Value)
  | xor(u64)
  | hide  // Keeps the compiler from seeing how an address was worked out.

// The getter's steps start from the struct's member, and the setter's from the value that it's
// given.
pub data Accessors { value: Type, member: Type, getter: List<Step>, setter: List<Step> }

pub fn Accessors.new(field: Field, rule: Rule) -> Accessors {
  (value, bits) = (Type { kind: field.kind, width: field.width }, unsigned(field.width))
  (decode, encode) = match rule {
    :original => return Accessors { value, member: value, getter: [], setter: [] }
    :relative(origin) => (Step.add(origin), Step.subtract(origin))
    :xor(pattern) => (Step.xor(pattern), Step.xor(pattern))
  }

  if field.kind is :float {
    return Accessors {
      value,
      member: bits,
      getter: [decode, :bits_to_float(field.width)],
      setter: [:float_to_bits(field.width), encode, :cast(bits)],
    }
  }

  getter: List<Step> = if field.kind is :pointer {
    [decode, :cast(bits), :hide, :cast(value)]
  } else {
    [decode, :cast(bits), :cast(value)]
  }

  Accessors { value, member: bits, getter, setter: [:cast(bits), encode, :cast(bits)] }
}
