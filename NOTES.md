# Notes

## Open questions
- **Should offsets that cancel each other at the end of a helper be named?** If `f` is at 2 mod 4,
  and a helper returns `&f.items[0].value` by offsets of 3 and 1, only `f` is named. With the
  helper's lines written out, the two fields are named as well. This takes the shorter list, since
  neither field is at fault. For the same reason, each path through a helper's branches is judged
  by itself.

## Rules that must always hold
1. An access that's labeled safe is aligned on every path that my assumptions allow.
2. An array is judged by its stride, and not only by its first element.
3. The narrower accesses that are suggested cover exactly the original bytes, and each is aligned.
4. No false alarms: a misaligned access faults whenever it runs, and an uncertain one faults on some
   path and works on another.
5. Each problem is traced to a field, a stride or an assumption that really moves that pointer.
6. The analysis ends, whatever loops and recursion I give it.
7. If an access on an array's first record is aligned, the same access on another of its records is
   blamed on the stride alone, however I index it.
8. Adding a caller whose pointers never reach an access doesn't change that access's causes.
9. An access of N bytes needs an address that's a multiple of N.
10. The input is the description language in README.md. The command doesn't read C.

## Other rules
- A pointer keeps all of its possible remainders, and not just one. So an access that's at 1 mod 4
  on one path and 2 mod 4 on another is misaligned, and not uncertain.
- An access gets one label for all of its routine's callers. A call's result depends only on that
  call's arguments. The code after a call is judged even if the call never returns.
- An access that no entry leads to, and a statement after a jump, are errors. They're never safe.
- A fixed index is judged as that one element, and has to be inside its array. `[*]` on an array is
  taken to stay inside it, so describe C's trailing `data[1]` as an open array.
- A loop has no count, and a pointer that steps isn't held to the bounds of the array it came from.
- On a field or a global that holds pointers, `at` says where they point. It's trusted, and `write`
  doesn't change it. A pointer that's read by any other route than that name could point anywhere.
- Offsets and strides are blamed apart. If an array's first element is aligned, only the stride is
  named. Offsets aren't named once they've added up to an aligned address, even partway through
  a helper. An assumption that's too weak is a cause as well.
- A step over whole records, or arrays of them, is always a stride, even with a fixed index. If the
  first element is misaligned too, its offsets are named first, and then the stride, unless that
  step is a multiple of the access's width. A fixed step over numbers or pointers is an offset,
  unless it's repeated.
- With arrays inside arrays, each is tried at its first record while the others keep their indexes.
  If that aligns the access, only the strides of such arrays are named. An array is known by its
  element type, and the eight steps over records that are nearest to the access are tried.
- A field or a byte step in a helper is a stride only for a call whose pointer a loop or a recursion
  brings through it again. Two calls in a row are two offsets. If a helper can return any of more
  than eight parameters, the eighth and those after it count as one for this.
- A cause that arrives by several paths is named once, with one path and at most its last three
  calls.
- A number with a leading 0 is refused, since C would read it as octal. Hexadecimal starts with
  `0x`.
- Sizes and numbers have to be below 2^63. Blocks, expressions and types each nest up to 500 deep.
