# Notes

## Open questions
- **Which processor is it?** SPEC.md doesn't say, so this takes the strictest one: an access of N
  bytes needs an address that's a multiple of N. Some processors accept 8 bytes at a multiple of 4.
  For those, a "safe" label still holds, but a reported problem may be harmless.
- **How are layouts and routines supplied?** SPEC.md gives no format, so there's a small language,
  which README.md describes. Nothing checks that a description matches the modem's real code.

## Rules that must always hold
1. An access that's labeled safe is aligned on every path that my assumptions allow.
2. An array is judged by its stride, and not only by its first element.
3. The narrower accesses that are suggested cover exactly the original bytes, and each is aligned.
4. No false alarms: a misaligned access faults whenever it runs, and an uncertain one faults on some
   path and works on another.
5. Each problem is traced to a field, a stride or an assumption that really moves that pointer.
6. The analysis ends, whatever loops and recursion I give it.
