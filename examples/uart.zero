set budget = 100;      // The extra cycles to allow, over the period that the counts below cover.
set pointer_size = 8;  // This is for a 64-bit PC. The default is 4.

record Uart {
  control: u32 = 0x2000 visible;  // Hardware reads this, so it mustn't change.
  baud: u32 = 115_200  reads 20 writes 1 sites 2;
  echo: bool = true    reads 900 writes 2 sites 3;
  buffer: u8[64];
}

instance console: Uart;
instance modem: Uart { baud = 9_600; }
instance gps: Uart;
