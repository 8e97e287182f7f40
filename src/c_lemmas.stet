// Why the accessors carry out their rule, whatever width C does their arithmetic in.
part of c_meaning

pub proof fn accessors_follow_rule(
  field: Field,
  rule: Rule,
  bits: u64,
  machine: Machine,
  addresses: Addresses,
) {
  require suits(field, rule) and bits <= field.width.mask
  require if field.kind is :pointer { field.width == machine.pointer_size }
  require if field.kind is :float { field.width is :four | :eight }
  require if rule is :relative(origin) { addresses.knows(origin.base) }

  spec loaded = rule.load(field.width, bits, addresses)

  claim set(Accessors(field, rule), bits, machine, addresses)
    == rule.store(field.width, bits, addresses)
  claim if field.kind is not :boolean or loaded <= 1 {
    get(Accessors(field, rule), bits, machine, addresses) == loaded
  }

  match rule {
    :original => {}
    :relative(origin) => adds_and_subtracts(field.width, bits, origin, machine, addresses)
    :xor(pattern) => flips(field.width, bits, pattern, machine, addresses)
  }
}

// Whether this is an unsigned number with these low bits, however wide C has made it.
spec fn has_low_bits(operand: Operand?, width: Width, low_bits: u64) -> Bool {
  operand is some(number)
    and number.of.kind is :unsigned
    and (number.bits & width.mask) == low_bits
    and (number.of.width != width or number.bits == low_bits)
}

proof fn adds_and_subtracts(
  width: Width,
  bits: u64,
  origin: Value,
  machine: Machine,
  addresses: Addresses,
) {
  require addresses.knows(origin.base)
  require origin.base is :nothing or width == machine.pointer_size

  spec (input, rule) = (Operand { of: unsigned(width), bits }, Rule.relative(origin))

  claim has_low_bits(
    apply(:add(origin), input, machine, addresses),
    width,
    rule.load(width, bits, addresses),
  )
  claim has_low_bits(
    apply(:subtract(origin), input, machine, addresses),
    width,
    rule.store(width, bits, addresses),
  )

  prove has_low_bits(term(origin, machine, addresses), width, origin.linked(width, addresses))

  right = term(origin, machine, addresses) else return
  low_bits_suffice(width, wider(width, right.of.width), bits, right.bits)
}

proof fn low_bits_suffice(width: Width, wide: Width, a: u64, b: u64) {
  require width.bytes <= wide.bytes

  claim ((a +% b) & wide.mask & width.mask) == ((a +% (b & width.mask)) & width.mask)
  claim ((a -% b) & wide.mask & width.mask) == ((a -% (b & width.mask)) & width.mask)
}

proof fn flips(width: Width, bits: u64, pattern: u64, machine: Machine, addresses: Addresses) {
  spec input = Operand { of: unsigned(width), bits }

  claim has_low_bits(
    apply(:xor(pattern), input, machine, addresses),
    width,
    (bits ^ pattern) & width.mask,
  )
}
