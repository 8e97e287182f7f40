// A sensor node on a Cortex-M. The access counts are for one second of running.
set budget = 5_000;

choice Parity: u8 { off, odd, even }
extern drop_byte;

record Uart {
  control: u32 = 0x2000 visible;  // The DMA engine reads this.
  baud: u32 = 115_200            reads 20 writes 1 sites 2;
  parity: Parity = even          reads 20 writes 1 sites 2;
  enabled: bool = true           reads 900 writes 2 sites 3;
  on_byte: ptr = &drop_byte      reads 400 writes 1 sites 2;
  cursor: ptr = &self.buffer     reads 400 writes 400 sites 2;
  errors: u16;
  buffer: u8[64];
}

record Channel {
  gain: f32 = 1.0                reads 100 writes 0 sites 1;
  lowest: i16 = 32_767           reads 100 writes 5 sites 2;
  window: u16 = 16               reads 8_000 writes 0 sites 1;
  next: ptr = &self              reads 50 writes 4 sites 1;
}

instance console: Uart;
instance modem: Uart { baud = 9_600; }
instance gps: Uart { parity = off; }
instance debug: Uart;

instance battery: Channel { gain = 0.5; }
instance light: Channel;
instance heat: Channel { next = null; }
instance spare[12]: Channel;
