import ./reader

test "a whole header, worked by hand" {
  firmware = reader.read("""
    choice Mode: u16 \{ off, busy = 2, lost = 0x8000 }
    record Motor \{
      control: u8 = 3 visible;
      mode: Mode = busy reads 1 writes 0 sites 1;
      next: ptr = &self.log reads 1 writes 0 sites 1;
      log: u8[12];
    }
    instance left: Motor \{ mode = off; next = null; }
    instance rest[3]: Motor \{ control = 0; log = [0, 1, 2, 3]; }
    """)

  expect generate(firmware, Plan(firmware, [[true, true, true, true]])) == opening + """

    _Static_assert(sizeof(void *) == 4, "pointer_size");

    typedef uint16_t Mode;
    #define Mode_lost ((Mode)32768u)
    enum \{
      Mode_off = 0u,
      Mode_busy = 2u,
    };

    typedef struct Motor \{
      uint8_t volatile control;
      uint16_t mode_stored;
      uint32_t next_stored;
      uint8_t log[12];
    } Motor;
    _Static_assert(sizeof(Motor) == 20, "max_align");
    _Static_assert(offsetof(Motor, control) == 0, "max_align");
    _Static_assert(offsetof(Motor, mode_stored) == 2, "max_align");
    _Static_assert(offsetof(Motor, next_stored) == 4, "max_align");
    _Static_assert(offsetof(Motor, log) == 8, "max_align");

    void allzero_startup(void);
    extern Motor left;
    extern Motor rest[3];

    static inline uint8_t Motor_get_control(const Motor *self) \{
      return self->control;
    }
    static inline void Motor_set_control(Motor *self, uint8_t az_value) \{
      self->control = az_value;
    }

    static inline Mode Motor_get_mode(const Motor *self) \{
      return (Mode)(uint16_t)(self->mode_stored ^ 0x0002u);
    }
    static inline void Motor_set_mode(Motor *self, Mode az_value) \{
      self->mode_stored = (uint16_t)((uint16_t)az_value ^ 0x0002u);
    }

    static inline void * Motor_get_next(const Motor *self) \{
      return (void *)az_hide((uint32_t)(self->next_stored + (0x00000008u + (uintptr_t)self)));
    }
    static inline void Motor_set_next(Motor *self, void * az_value) \{
      self->next_stored = (uint32_t)((uint32_t)az_value - (0x00000008u + (uintptr_t)self));
    }

    static inline uint8_t Motor_get_log(const Motor *self, size_t az_i) \{
      return self->log[az_i];
    }
    static inline void Motor_set_log(Motor *self, size_t az_i, uint8_t az_value) \{
      self->log[az_i] = az_value;
    }

    #ifdef ALLZERO_DEFINE
    Motor left;
    Motor rest[3];

    void allzero_startup(void) \{
      left.control = 3u;
      left.mode_stored = 0x0002u;
      left.next_stored = 0xfffffff8u - (uintptr_t)&left;
      \{
        static uint8_t const az_table[] = \{ 1u, 2u, 3u };
        for (size_t az_e = 0; az_e < 3; az_e++) for (size_t az_i = 0; az_i < 3; az_i++) rest[az_e].log[1 + az_i] = az_table[az_i];
      }
    }
    #endif
    #endif

    """
}

test "a copy holds all but the distance between two addresses, which code writes after it" {
  firmware = reader.read("""
    record R \{ next: ptr = &self reads 1 writes 0 sites 1; other: ptr = &self.a; a: i8 = -1; }
    instance x: R \{ next = null; }
    """)

  expect generate(firmware, Plan(firmware, [[true, false, false]])).contains("""
    R x = \{
      .other = (char *)&x + 8,
      .a = -1,
    };

    void allzero_startup(void) \{
      x.next_stored = 0x00000000u - (uintptr_t)&x;
    }
    """)
}

// In C11, a number that's made from an address isn't a constant. And ARM's relocation for it sets
// the low bit of a function's address after the sum, so an odd number would lose that bit.
test "a copy doesn't hold the distance from a number to an address either" {
  firmware = reader.read("""
    record R \{ call: ptr = 0x1fff_1ff1 reads 1 writes 0 sites 1; a: u8 = 1; b: u8 = 2; }
    instance x: R \{ call = &handler; } extern handler;
    """)

  expect generate(firmware, Plan(firmware, [[true, false, false]])).contains("""
    R x = \{
      .a = 1u,
      .b = 2u,
    };

    void allzero_startup(void) \{
      x.call_stored = 0xe000e00fu + (uintptr_t)&handler;
    }
    """)
}

test "an inner record is a nested struct that's defined first, and has the only accessors" {
  firmware = reader.read("record Task \{ id: u8; links: Link[2]; } record Link \{ next: ptr; }")
  header = generate(firmware, Plan(firmware, [[false], [false, false]]))
  expect header.contains("""
    _Static_assert(offsetof(Link, next) == 0, "max_align");

    typedef struct Task \{
      uint8_t id;
      Link links[2];
    } Task;
    _Static_assert(sizeof(Task) == 12, "max_align");
    _Static_assert(offsetof(Task, id) == 0, "max_align");
    _Static_assert(offsetof(Task, links) == 4, "max_align");
    """)

  expect header.contains("Link_get_next(") and not header.contains("Task_get_links")
}

test "what's inside a visible field is volatile, and the field isn't, so the accessors take it" {
  firmware = reader.read("record Dma \{ link: Link visible; } record Link \{ next: ptr; }")
  header = generate(firmware, Plan(firmware, [[true], [true]]))
  expect header.contains("  void * volatile next;\n") and header.contains("  Link link;\n")
}

test "the startup and a copy both reach inner records, each of which is its own self" {
  firmware = reader.read("""
    record Link \{ next: ptr = &self; prev: ptr = &self reads 0 writes 0 sites 0; }
    record Task \{ buffer: u8[40]; links: Link[3]; } record Pair \{ links: Link[2]; }
    instance pool[2]: Task; instance pair: Pair;
    """)

  expect generate(firmware, Plan(firmware, [[false, true], [false, false], [false]])).contains("""
    Task pool[2];
    Pair pair = \{
      .links = \{
        [0].next = (char *)&pair + 0,
        [1].next = (char *)&pair + 8,
      },
    };

    void allzero_startup(void) \{
      for (size_t az_e = 0; az_e < 2; az_e++) for (size_t az_0 = 0; az_0 < 3; az_0++) pool[az_e].links[0 + az_0].next = (char *)&pool[az_e] + 40 + az_0 * 8;
    }
    """)
}

test "a const instance is declared and defined const, and the startup leaves it alone" {
  firmware = reader.read("""
    record R \{ a: u8 = 1 reads 1 writes 0 sites 1; p: ptr; buffer: u8[64]; }
    instance presets[2]: R const \{ a = 3; p = &blank; } instance blank: R const;
    instance live: R \{ p = &presets[1]; }
    """)

  header = generate(firmware, Plan(firmware, [[true, false, false]]))
  expect header.contains("extern const R presets[2];\nextern const R blank;\nextern R live;\n")
  expect header.contains("""
    const R presets[2] = \{
      [0] = \{
        .a_stored = 0x02u,
        .p = (char *)&blank + 0,
      },
      [1] = \{
        .a_stored = 0x02u,
        .p = (char *)&blank + 0,
      },
    };
    const R blank = \{0};
    R live;

    void allzero_startup(void) \{
      live.p = (char *)&presets + 72;
    }
    """)
}

test "a copy names each array and record once, however its writes are shared or split" {
  firmware = reader.read("""
    record Cell \{ a: u8 = 1; ab: u8[3] = 2; } record Row \{ cells: Cell[2]; } record R \{ row: Row; }
    instance x: R const \{ row.cells[0].ab = [0, 3]; row.cells[1].ab = 0; }
    """)

  expect generate(firmware, Plan(firmware, [[false, false], [false], [false]])).contains("""
    const R x = \{
      .row.cells = \{
        [0] = \{
          .a = 1u,
          .ab = \{
            [1] = 3u,
            [2] = 2u,
          },
        },
        [1].a = 1u,
      },
    };
    """)
}

test "a long startup is split by barriers, and a short one isn't" {
  (count, barriers) = each((32, 0), (33, 1), (100, 3))
  values = List.filled_by(count, at => "cells[{at}].n = {at + 1};").join(" ")
  firmware = reader.read(
    "record Cell \{ n: u32; } record R \{ cells: Cell[999]; } instance x: R \{ {values} }"
  )

  expect generate(firmware, Plan(firmware, [[false], [false]])).count(barrier) == barriers
}
