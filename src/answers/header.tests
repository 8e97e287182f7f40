// A whole header, as the command prints it.
import server/scenarios
import ../main { expect_output }

test "a header has a const instance's initializer, and a live one's loop and table" with scenarios {
  expect_output(
    """
      set budget = 10;
      record Cell \{ gain: f64 = 0.1; marks: u8[3]; }
      record Bank \{
        rate: u16 = 50 reads 4 writes 0 sites 1;
        cells: Cell[2];
        log: u8[64];
      }
      instance live: Bank \{ log = [1, 2, 3]; }
      instance factory: Bank const \{ rate = 60; cells[1].marks = [0, 9]; }
      """,
    "--header",
    """
      // Generated by allzero. Declare each extern before you include this. Define ALLZERO_DEFINE first
      // in one source file, and call allzero_startup() before anything uses an instance.
      #ifndef ALLZERO_H
      #define ALLZERO_H
      #include <math.h>
      #include <stdbool.h>
      #include <stddef.h>
      #include <stdint.h>

      // A compiler may take the sum of an address and a distance to be inside the address's object, and
      // then drop a write through it. This hides where the sum came from.
      static inline uintptr_t az_hide(uintptr_t az_value) \{
      #ifdef __GNUC__
        __asm__("" : "+r"(az_value));
        return az_value;
      #else
        volatile uintptr_t az_hidden = az_value;
        return az_hidden;
      #endif
      }

      _Static_assert(sizeof(void *) == 4, "pointer_size");
      _Static_assert(sizeof(double) == 8, "the size of double");

      typedef struct Cell \{
        double gain;
        uint8_t marks[3];
      } Cell;
      _Static_assert(sizeof(Cell) == 16, "max_align");
      _Static_assert(offsetof(Cell, gain) == 0, "max_align");
      _Static_assert(offsetof(Cell, marks) == 8, "max_align");

      typedef struct Bank \{
        uint16_t rate_stored;
        Cell cells[2];
        uint8_t log[64];
      } Bank;
      _Static_assert(sizeof(Bank) == 104, "max_align");
      _Static_assert(offsetof(Bank, rate_stored) == 0, "max_align");
      _Static_assert(offsetof(Bank, cells) == 8, "max_align");
      _Static_assert(offsetof(Bank, log) == 40, "max_align");

      void allzero_startup(void);
      extern Bank live;
      extern const Bank factory;

      static inline double Cell_get_gain(const Cell *self) \{
        return self->gain;
      }
      static inline void Cell_set_gain(Cell *self, double az_value) \{
        self->gain = az_value;
      }

      static inline uint8_t Cell_get_marks(const Cell *self, size_t az_i) \{
        return self->marks[az_i];
      }
      static inline void Cell_set_marks(Cell *self, size_t az_i, uint8_t az_value) \{
        self->marks[az_i] = az_value;
      }

      static inline uint16_t Bank_get_rate(const Bank *self) \{
        return (uint16_t)(uint16_t)(self->rate_stored + (0x0032u));
      }
      static inline void Bank_set_rate(Bank *self, uint16_t az_value) \{
        self->rate_stored = (uint16_t)((uint16_t)az_value - (0x0032u));
      }

      static inline uint8_t Bank_get_log(const Bank *self, size_t az_i) \{
        return self->log[az_i];
      }
      static inline void Bank_set_log(Bank *self, size_t az_i, uint8_t az_value) \{
        self->log[az_i] = az_value;
      }

      #ifdef ALLZERO_DEFINE
      Bank live;
      const Bank factory = \{
        .rate_stored = 0x000au,
        .cells = \{
          [0].gain = 0x1.999999999999ap-4L /* 0.1 */,
          [1] = \{
            .gain = 0x1.999999999999ap-4L /* 0.1 */,
            .marks = \{
              [1] = 9u,
            },
          },
        },
      };

      void allzero_startup(void) \{
        for (size_t az_0 = 0; az_0 < 2; az_0++) live.cells[0 + az_0].gain = 0x1.999999999999ap-4L /* 0.1 */;
        \{
          static uint8_t const az_table[] = \{ 1u, 2u, 3u };
          for (size_t az_i = 0; az_i < 3; az_i++) live.log[0 + az_i] = az_table[az_i];
        }
      }
      #endif
      #endif

      """,
  )
}
