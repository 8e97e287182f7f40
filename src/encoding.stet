// How one value is stored in a field, and loaded again.
//
// Each rule only reorders the field's bit patterns. So no value needs a special case, no field
// grows, and the only thing that a rule decides is which value zero bytes stand for.

pub table Width | bytes: Int | mask: u64 {
  one           | 1          | 0xff
  two           | 2          | 0xffff
  four          | 4          | 0xffff_ffff
  eight         | 8          | 0xffff_ffff_ffff_ffff
}

// An address that only the linker knows. `own` is that of the record which declares the field.
pub type Base = nothing | own | symbol(Size)

// One way in which the linker may have placed things.
pub data Addresses { own: u64, symbols: [u64] }

pub fn Addresses.of(self, base: Base) -> u64 {
  match base {
    :nothing => 0
    :own => @own
    :symbol(index) => @symbols[index]
  }
}

// The same addresses, as an inner record at this offset sees them.
pub fn Addresses.inside(self, offset: Size) -> Addresses {
  Addresses { ..self, own: @own +% u64(offset) }
}

pub spec fn Addresses.knows(self, base: Base) -> Bool {
  if base is :symbol(index) { index < @symbols.size } else { true }
}

// A declared value. With a base it's a pointer, and `bits` is its offset from that base. That
// wraps around at 64 bits, for a pointer to something before its own record.
pub data Value { base: Base = :nothing, bits: u64 }

pub fn Value.is_zero(self) -> Bool { @base is :nothing and @bits == 0 }

// Returns the bits that the value has in its original encoding.
pub fn Value.linked(self, width: Width, addresses: Addresses) -> u64 {
  (addresses.of(@base) +% @bits) & width.mask
}

pub type Rule =
  | original
  | relative(Value)  // The distance from this value, which wraps around.
  | xor(u64)         // The bits that differ from these.

pub fn Rule.store(self, width: Width, bits: u64, addresses: Addresses) -> u64 {
  match self {
    :original => bits
    :relative(origin) => (bits -% origin.linked(width, addresses)) & width.mask
    :xor(pattern) => (bits ^ pattern) & width.mask
  }
}

pub fn Rule.load(self, width: Width, stored: u64, addresses: Addresses) -> u64 {
  match self {
    :original => stored
    :relative(origin) => (stored +% origin.linked(width, addresses)) & width.mask
    :xor(pattern) => (stored ^ pattern) & width.mask
  }
}

pub proof fn every_value_survives(rule: Rule, width: Width, bits: u64, addresses: Addresses) {
  require bits <= width.mask
  require if rule is :relative(origin) { addresses.knows(origin.base) }

  claim rule.store(width, bits, addresses) <= width.mask
  claim rule.load(width, rule.store(width, bits, addresses), addresses) == bits
}

// What a field holds at startup, before any address is known: bits + plus - minus.
pub data Stored {
  bits: u64,
  plus: Base = :nothing,
  minus: Base = :nothing,
  // Whether it's a number that depends on an address, and not a pointer.
  is_distance: Bool = false,
}

pub fn Stored.is_number(self) -> Bool { self == Stored { bits: @bits } }

pub fn Stored.is_zero(self) -> Bool { @is_number() and @bits == 0 }

pub fn Stored.linked(self, width: Width, addresses: Addresses) -> u64 {
  (@bits +% addresses.of(@plus) -% addresses.of(@minus)) & width.mask
}

// Works out what `store` will give for a declared value, without knowing any address.
pub fn Rule.store_declared(self, width: Width, value: Value) -> Stored {
  require self is not :xor(_) or value.base is :nothing

  match self {
    :original => Stored { bits: value.bits, plus: value.base }
    :xor(pattern) => Stored { bits: (value.bits ^ pattern) & width.mask }
    :relative(origin) => {
      bits = (value.bits -% origin.bits) & width.mask
      if value.base == origin.base { return Stored { bits } }
      Stored { bits, plus: value.base, minus: origin.base, is_distance: true }
    }
  }
}
