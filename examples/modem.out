modem.align:30: safe: read ring.status (4 bytes at 0 mod 4)
modem.align:31: safe: read ring.frame (4 bytes at 0 mod 4)
modem.align:32: safe: read ring.next (4 bytes at 0 mod 4)
modem.align:37: safe: read frame.header.kind (1 byte)
modem.align:38: misaligned: read frame.header.length (2 bytes at 1 mod 2)
  cause: field Header.length is at offset 1 (line 5)
  instead: read u8 at +0, u8 at +1
modem.align:39: safe: read frame.samples[0].value (4 bytes at 0 mod 4)
modem.align:41: misaligned: read frame.checksum (4 bytes at 3 mod 4)
  cause: field Frame.checksum is at offset 87 (line 17)
  instead: read u8 at +0, u16 at +1, u8 at +3
modem.align:42: misaligned: write *fix_time() (8 bytes at 4 mod 8)
  cause: a step of 12 bytes
    path: from line 52, returned by fix_time on line 42
  instead: write u32 at +0, u32 at +4
modem.align:47: uncertain: read sample.value (4 bytes at any address)
  cause: the stride of Sample is 5 bytes (line 9)
    path: from line 48
  instead: read u8 at +0, u8 at +1, u8 at +2, u8 at +3
9 accesses: 5 safe, 3 misaligned, 1 uncertain
