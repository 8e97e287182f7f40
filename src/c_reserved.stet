// The names that are taken in C11 once math.h, stdbool.h, stddef.h and stdint.h are included.

pub const keywords: List<Text> = words("""
  auto break case char const continue default do double else enum extern float for goto if inline
  int long register restrict return short signed sizeof static struct switch typedef union unsigned
  void volatile while _Alignas _Alignof _Atomic _Bool _Complex _Generic _Imaginary _Noreturn _Pragma
  _Static_assert _Thread_local
  """)

// Those that take arguments are listed as functions.
pub const macros: List<Text> = words("""
  bool true false NULL SIZE_MAX INFINITY NAN HUGE_VAL HUGE_VALF HUGE_VALL FP_INFINITE FP_NAN
  FP_NORMAL FP_SUBNORMAL FP_ZERO FP_FAST_FMA FP_FAST_FMAF FP_FAST_FMAL FP_ILOGB0 FP_ILOGBNAN
  MATH_ERRNO MATH_ERREXCEPT math_errhandling
  """)
  + joined(words("PTRDIFF SIG_ATOMIC WCHAR WINT"), ["_MIN", "_MAX"])
  + joined(integers.map(name => name.upper_ascii()), ["_MIN", "_MAX"])
  + joined(integers.map(name => "U{name.upper_ascii()}"), ["_MAX"])

pub const types: List<Text> = words("size_t ptrdiff_t wchar_t max_align_t float_t double_t")
  + joined(["", "u"], joined(integers, ["_t"]))

pub const functions: List<Text> = words("""
  offsetof fpclassify isfinite isinf isnan isnormal signbit isgreater isgreaterequal isless
  islessequal islessgreater isunordered
  """)
  + joined(["INT", "UINT"], words("8_C 16_C 32_C 64_C MAX_C"))
  + joined(math_functions, ["", "f", "l"])

const integers: List<Text> =
  words("intptr intmax") + joined(words("int int_least int_fast"), words("8 16 32 64"))

const math_functions: List<Text> = words("""
  acos asin atan atan2 cos sin tan acosh asinh atanh cosh sinh tanh exp exp2 expm1 frexp ilogb ldexp
  log log10 log1p log2 logb modf scalbn scalbln cbrt fabs hypot pow sqrt erf erfc lgamma tgamma ceil
  floor nearbyint rint lrint llrint round lround llround trunc fmod remainder remquo copysign nan
  nextafter nexttoward fdim fmax fmin fma
  """)

fn words(text: Str) -> List<Text> { text.words().map(word => "{word}") }

// Returns each of the starts with each of the ends.
fn joined(starts: [Text], ends: [Text]) -> List<Text> {
  starts.flat_map(start => ends.map(end => "{start}{end}"))
}
