const symbols: List<u64> = [0x0800_0400]

fn placed_at(own: u64) -> Addresses { Addresses { own, symbols } }

test "a number is stored as its distance from the default, which wraps" {
  rule = Rule.relative(Value { bits: 200 })
  expect [u64(200), 201, 199, 0, 255].map(bits => rule.store(:one, bits, placed_at(0)))
    == [0, 1, 255, 56, 55]
}

test "every byte survives each rule, whatever the default" {
  for default in 0..256 {
    for rule in [Rule.original, :relative(Value { bits: u64(default) }), :xor(u64(default))] {
      for bits in 0..256 {
        expect rule.load(:one, rule.store(:one, u64(bits), placed_at(0)), placed_at(0)) == bits
      }
    }
  }
}

test "a self-pointer's default is zero at any address, and null is still null" {
  rule = Rule.relative(Value { base: :own, bits: 8 })
  own = each(u64(0x2000_0000), 0xffff_ff00)
  expect rule.store(:four, own + 8, placed_at(own)) == 0
  expect rule.store(:four, 0, placed_at(own)) != 0
  expect rule.load(:four, rule.store(:four, 0, placed_at(own)), placed_at(own)) == 0
}

test "two addresses cancel only if they have the same base" {
  rule = Rule.relative(Value { base: :own, bits: 8 })
  expect rule.store_declared(:two, Value { base: :own, bits: 12 }) == Stored { bits: 4 }
  expect rule.store_declared(:two, Value { bits: 0 })
    == Stored { bits: 0xfff8, minus: :own, is_distance: true }
  expect rule.store_declared(:two, Value { base: :symbol(0), bits: 8 })
    == Stored { bits: 0, plus: :symbol(0), minus: :own, is_distance: true }
}
