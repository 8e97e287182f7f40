// Why a startup gives the right bytes in any order: only a write to an item reaches its bytes, and
// every such write has the right value.
part of guarantees

proof fn untouched(fields: [Field], writes: [Write], addresses: Addresses, offset: Int) {
  claim if every write in writes { not reaches(fields, write, offset) } {
    byte_after(fields, writes, addresses, offset) == 0
  }
}

proof fn split_loses_nothing(startup: Startup, items: [[Stored]]) {
  require produce_all(startup.writes, items)

  claim produce_all(in_order(startup), items)
}

proof fn declared_is_stored(rule: Rule, width: Width, value: Value, addresses: Addresses) {
  require rule is not :xor(_) or value.base is :nothing
  require addresses.knows(value.base)
  require if rule is :relative(origin) { addresses.knows(origin.base) }

  claim rule.store_declared(width, value).linked(width, addresses)
    == rule.store(width, value.linked(width, addresses), addresses)

  // Masking a term first doesn't change the low bits of a sum.
  :relative(origin) = rule else return
  (to, from, mask) = (addresses.of(value.base), addresses.of(origin.base), width.mask)
  prove ((((value.bits -% origin.bits) & mask) +% to -% from) & mask)
    == ((((to +% value.bits) & mask) -% ((from +% origin.bits) & mask)) & mask) by bits
}

proof fn item_after(
  fields: [Field],
  size: Int,
  writes: [Write],
  items: [[Stored]],
  addresses: Addresses,
  f: Size,
  index: Size,
  part: Size,
) {
  require are_apart(fields, size) and items.size == fields.size
  require every at, field in fields { items[at].size == field.item_count() }
  require every write in writes {
    write.field.index < items.size and agrees(write, items[write.field.index])
  }

  require f < fields.size and index < items[f].size and part < fields[f].width.bytes

  spec item = items[f][index]

  require addresses.knows(item.plus) and addresses.knows(item.minus)
  require item.is_zero() or any write in writes { write.field.index == f and write.covers(index) }

  claim byte_after(fields, writes, addresses, start_of(fields[f], index) + part)
    == byte_of(item.linked(fields[f].width, addresses), part)

  write = writes.last() else return
  only_its_own_item(fields, size, write, f, index, part)
  if not (write.field.index == f and write.covers(index)) {
    item_after(fields, size, writes[..writes.size - 1], items, addresses, f, index, part)
  }
}

proof fn only_its_own_item(
  fields: [Field],
  size: Int,
  write: Write,
  f: Size,
  index: Size,
  part: Size,
) {
  require are_apart(fields, size) and write.field.index < fields.size and f < fields.size
  require write.first + write.count() <= fields[write.field.index].item_count()
  require index < fields[f].item_count() and part < fields[f].width.bytes

  spec offset = start_of(fields[f], index) + part
  spec distance = offset - start_of(fields[f], write.first)

  claim reaches(fields, write, offset) == (write.field.index == f and write.covers(index))
  claim if write.covers(index) {
    distance / fields[f].width.bytes == index - write.first
      and distance % fields[f].width.bytes == part
  }
}
