// Writes bits as the numbers that they stand for.
import ./encoding { Width }

pub fn hex(bits: u64, width: Width) -> Text { "0x{bits.hex(2 * width.bytes)}" }

pub fn signed(bits: u64, width: Width) -> Int {
  if bits <= width.mask / 2 { Int(bits) } else { Int(i128(bits) - width.mask - 1) }
}

// Returns the shortest text that reads back as the same float, or inf, -inf or nan.
pub fn float_text(bits: u64, width: Width) -> Text {
  magnitude = bits & (width.mask / 2)
  number = if width is :four {
    F32.from_bits(u32(magnitude)).shortest_f64()
  } else {
    F64.from_bits(magnitude)
  }

  if number.is_nan() { return "nan" }
  digits = if number.is_finite() { "{number}" } else { "inf" }
  has_point = digits.bytes.any(byte => not byte.is_digit())
  "{if magnitude == bits { "" } else { "-" }}{digits}{if has_point { "" } else { ".0" }}"
}

// Returns a finite float in C's hexadecimal notation, which spells out its bits exactly.
pub fn hex_float(bits: u64, width: Width) -> Text {
  (fraction_bits, bias) = if width is :four { (23, 127) } else { (52, 1023) }
  magnitude = bits & (width.mask / 2)
  (exponent, fraction) = (Int(magnitude >> fraction_bits), magnitude % (1 << fraction_bits))
  digit_count = fraction_bits.ceil_div(4)
  digits = (fraction << (4 * digit_count - fraction_bits)).hex(digit_count)
  sign = if magnitude == bits { "" } else { "-" }
  if exponent == 0 { return "{sign}0x0.{digits}p{1 - bias}" }
  "{sign}0x1.{digits}p{exponent - bias}"
}

pub fn brackets(length: Size?) -> Text {
  if length is some(count) { "[{count}]" } else { "" }
}

expect [u64(0x7f), 0x80, 0xff].map(bits => signed(bits, :one)) == [127, -128, -1]
expect signed(0x8000_0000_0000_0000, :eight) == Int.min_value()

expect [u64(0x8000_0000), 0x3dcc_cccd, 0xff80_0000, 0x7fc0_0000, 1].map(
  bits => float_text(bits, :four)
) == ["-0.0", "0.1", "-inf", "nan", "1e-45"]

expect [u64(0x3dcc_cccd), 0xc000_0000, 1].map(bits => hex_float(bits, :four))
  == ["0x1.99999ap-4", "-0x1.000000p1", "0x0.000002p-126"]

expect hex_float(0x3f67_9181_9d23_91d5, :eight) == "0x1.791819d2391d5p-9"
