record Slot { bytes: [u8; 1518] }
record Descriptor { buffer: *Slot at stored }   # Only the stores below fill it.
global pool: [Slot; 8] at 0 mod 4
entry refill(d: *Descriptor at 0 mod 4) { write d.buffer = &pool[*] }
entry receive(d: *Descriptor at 0 mod 4) { parse(d.buffer as *u32) }
routine parse(p: *u32) { read *p }
