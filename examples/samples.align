packed record Sample { value: u32, channel: u8 }
packed record Frame { samples: [Sample; 3], checksum: u32 }

entry receive(frame: *Frame at 0 mod 4) {
  read frame.samples[0].value
  read frame.samples[*].value
  read frame.checksum
}
