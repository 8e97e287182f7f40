// What an accessor's steps do in C, for the proofs. It gives no result for anything that compilers
// needn't agree on, such as signed arithmetic, a cast between a pointer and a narrower integer, or
// a pointer that's made by arithmetic which the compiler can see.
//
// It takes three things from real compilers that C leaves to them: a cast to a signed type wraps, a
// pointer has the same bits as the integer that it's cast to, and they can't see through az_hide.
part c_lemmas

import ./accessors { Accessors, Step, Type, unsigned }
import ./encoding { Addresses, Rule, Value, Width }
import ./model { Field }
import ./well_formed { suits }

// C does no arithmetic in less than an `int`, which has 2 bytes on the smallest machines.
pub data Machine { int_size: Width, pointer_size: Width }

// A compiler may take a number that's worked out from an address to be inside that address's
// object, whatever its bits are.
data Operand { of: Type, bits: u64, is_worked_out: Bool = false }

// Returns what the setter leaves in the member.
pub spec fn set(accessors: Accessors, bits: u64, machine: Machine, addresses: Addresses) -> u64? {
  stored = try run(accessors.setter, Operand { of: accessors.value, bits }, machine, addresses)
  convert(stored, accessors.member, machine)
}

// Returns what the getter returns, when the member holds `bits`.
pub spec fn get(accessors: Accessors, bits: u64, machine: Machine, addresses: Addresses) -> u64? {
  loaded = try run(accessors.getter, Operand { of: accessors.member, bits }, machine, addresses)
  convert(loaded, accessors.value, machine)
}

spec fn run(steps: [Step], input: Operand, machine: Machine, addresses: Addresses) -> Operand? {
  step = steps.first() else return input
  run(steps[1..], try apply(step, input, machine, addresses), machine, addresses)
}

spec fn apply(step: Step, input: Operand, machine: Machine, addresses: Addresses) -> Operand? {
  opaque

  match step {
    :cast(to) => Operand { ..input, of: to, bits: try convert(input, to, machine) }
    :bits_to_float(width) => through_union(input, unsigned(width), float(width), machine)
    :float_to_bits(width) => through_union(input, float(width), unsigned(width), machine)
    :add(value) => {
      right = try term(value, machine, addresses)
      arithmetic(input, right, input.bits +% right.bits)
    }
    :subtract(value) => {
      right = try term(value, machine, addresses)
      arithmetic(input, right, input.bits -% right.bits)
    }
    :xor(bits) => {
      right = try term(Value { bits }, machine, addresses)
      arithmetic(input, right, input.bits ^ right.bits)
    }
    :hide => {
      address = unsigned(machine.pointer_size)
      Operand { of: address, bits: try convert(input, address, machine) }
    }
  }
}

// A cast, or the same conversion made by an assignment or a return.
spec fn convert(input: Operand, to: Type, machine: Machine) -> u64? {
  from = input.of
  if from == to { return input.bits }
  if from.kind is :float or to.kind is :float { return none }
  if to.kind is :pointer and input.is_worked_out { return none }
  if from.kind is :pointer or to.kind is :pointer {
    other = if from.kind is :pointer { to } else { from }
    return if other == unsigned(machine.pointer_size) { input.bits } else { none }
  }

  if to.kind is :boolean {
    return if input.bits == 0 { 0 } else { 1 }
  }

  // Widening would copy a sign bit, and a choice may have one.
  if to.width.bytes > from.width.bytes and from.kind is :signed | :choice(_) { return none }
  input.bits & to.width.mask
}

spec fn float(width: Width) -> Type { Type { kind: :float, width } }

spec fn through_union(input: Operand, written: Type, read_as: Type, machine: Machine) -> Operand? {
  if written.width is not :four | :eight { return none }
  Operand { of: read_as, bits: try convert(input, written, machine) }
}

// `0x…u`, or `0x…u + (uintptr_t)address`. A constant has the first type that it fits, from
// `unsigned int` up.
spec fn term(value: Value, machine: Machine, addresses: Addresses) -> Operand? {
  needed: Width = if value.bits <= 0xffff {
    :two
  } else if value.bits <= 0xffff_ffff {
    :four
  } else {
    :eight
  }

  constant = Operand { of: unsigned(wider(machine.int_size, needed)), bits: value.bits }
  if value.base is :nothing { return constant }
  if not addresses.knows(value.base) { return none }
  address = addresses.of(value.base) & machine.pointer_size.mask
  arithmetic(
    Operand { of: unsigned(machine.pointer_size), bits: address },
    constant,
    address +% value.bits,
  )
}

// The right operand is never narrower than an `unsigned int`, so the result has the wider type.
spec fn arithmetic(left: Operand, right: Operand, bits: u64) -> Operand? {
  if left.of.kind is not :unsigned { return none }
  width = wider(left.of.width, right.of.width)
  Operand { of: unsigned(width), bits: bits & width.mask, is_worked_out: true }
}

spec fn wider(a: Width, b: Width) -> Width {
  if a.bytes >= b.bytes { a } else { b }
}
