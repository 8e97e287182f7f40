// Checks to run on a header, for header.py and floats.py. They build it by run_with_harness, in
// compiler.py. With 4-byte pointers there's no C library, so this file has the little that's needed
// of one, for 32-bit x86 Linux.
#include <stdbool.h>
#include <stddef.h>
#include <stdint.h>

int main(void);

#if __STDC_HOSTED__
#include <unistd.h>
#else
static void system_call(int number, int a, const void *b, size_t c) {
  __asm__ volatile("int $0x80" : "+a"(number) : "b"(a), "c"(b), "d"(c) : "memory");
}
static void _exit(int code) { system_call(1, code, 0, 0); }
static int write(int file, const void *bytes, size_t size) {
  system_call(4, file, bytes, size);
  return 0;
}
__attribute__((force_align_arg_pointer)) void _start(void) { _exit(main()); }
#endif

static void expect(bool holds, const char *name, const char *problem) {
  if (holds) return;
  for (const char *c = name; *c; c++) (void)!write(2, c, 1);
  for (const char *c = problem; *c; c++) (void)!write(2, c, 1);
  _exit(1);
}

// gcc can see the pointers in a const instance, and takes a function's address to be even. So it
// would call one unequal to an odd address without looking, though the linker put it there.
static uint64_t at_run_time(uint64_t bits) {
  volatile uint64_t hidden = bits;
  return hidden;
}

// The machine is little-endian, so a value's bytes are the first ones of a uint64_t.
#define BITS(e) \
  ({ __auto_type v = (e); uint64_t n = 0; __builtin_memcpy(&n, &v, sizeof v); at_run_time(n); })
#define AS(like, e) \
  ({ uint64_t n = (e); __typeof__(like) v; __builtin_memcpy(&v, &n, sizeof v); v; })

static uint64_t bits_at(const void *record, size_t offset, size_t width) {
  uint64_t bits = 0;
  while (width--) bits = bits << 8 | ((const uint8_t *)record)[offset + width];
  return bits;
}

static void expect_bytes(const void *memory, const char *bytes, size_t size, const char *name) {
  for (size_t at = 0; at < size; at++)
    expect(bits_at(memory, at, 1) == (uint8_t)bytes[at], name, " has the wrong bytes\n");
}

// One item of a field. `max` is its largest value, as bits.
typedef struct {
  const char *name;
  void *record;
  size_t record_size, offset, width;
  uint64_t max, default_bits;
  bool is_changed;
  uint64_t (*get)(void);
  void (*set)(uint64_t);
} Item;

static void try_value(const Item *item, uint64_t bits) {
  bits &= item->max;
  item->set(bits);
  expect(item->get() == bits, item->name, " doesn't give back what was set\n");

  uint64_t stored = bits_at(item->record, item->offset, item->width);
  if (item->is_changed)
    expect((stored == 0) == (bits == item->default_bits), item->name, " misuses zero bytes\n");
  else
    expect(stored == bits, item->name, " lost its original encoding\n");
}

// Tries every value of up to 16 bits. A wider item gets the values around its default, those around
// each run of ones, which include the ends of ranges and both kinds of NaN, and random ones.
static void try_item(const Item *item) {
  uint8_t *bytes = item->record;
  for (size_t at = 0; at < item->record_size; at++) bytes[at] = 0xa5;

  uint64_t random = 1;
  for (uint32_t n = 0; n <= item->max && n < 0x10000; n++) {
    try_value(item, item->default_bits + n - 0x8000);
    random = random * 6364136223846793005u + 1442695040888963407u;
    try_value(item, random ^ random >> 32);
  }

  for (int high = 0; high < 64; high++)
    for (int low = 0; low <= high; low++)
      for (int step = -1; step <= 1; step++)
        try_value(item, (2ull << high) - (1ull << low) + step);

  for (size_t at = 0; at < item->record_size; at++) {
    bool is_own = item->offset <= at && at < item->offset + item->width;
    expect(is_own || bytes[at] == 0xa5, item->name, " changes other bytes of its record\n");
  }
}
