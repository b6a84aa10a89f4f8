# The receive path of a car's data modem.

packed record Header {
  kind: u8
  length: u16
  sequence: u32
}

packed record Sample {
  channel: u8
  value: u32
}

packed record Frame {
  header: Header
  samples: [Sample; 16]
  checksum: u32
}

record Descriptor {
  next: *Descriptor at 0 mod 4
  frame: *Frame at 0 mod 4       # The DMA engine fills buffers that start on a word.
  status: u32
}

global last_fix: [u8; 24] at 0 mod 8

entry on_receive(ring: *Descriptor at 0 mod 4) {
  loop {
    read ring.status
    handle(ring.frame)
    ring = ring.next
  }
}

routine handle(frame: *Frame) {
  read frame.header.kind
  read frame.header.length
  read frame.samples[0].value
  if { average(&frame.samples[0]) }
  read frame.checksum
  write *fix_time()
}

routine average(sample: *Sample) {
  loop {
    read sample.value
    sample += 1
  }
}

routine fix_time() -> *u64 { return &last_fix[12] as *u64 }
