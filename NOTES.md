# Notes

## Open questions
- **Is it enough for rule 7 to try the eight nearest steps over records?** If eight different ones
  that are off the grid come after the step at fault, they can be named in its place. A `--causes`
  of 8 or more tries one more than it says. Trying them all would take quadratic time.
- **Should a safe branch leave the order of the causes alone too?** The nearest come first, and the
  end of a branch that sets the pointer counts as one more step, even if its arm is safe. So adding
  one can change the order, and with it which causes a low `--causes` shows, and by which paths.
  You asked for the same causes "in today's order", so that's kept. Not counting branches would
  settle it, but would reorder some of today's reports.
- **Should a step inside a loop be named if it's only on paths that work?** In
  `loop { let q = p  if { q += 2 } read … }`, the step may be what aligns `q`. A loop isn't taken
  apart, which would name it, but rule 5 says that a cause is on a path that faults. This keeps
  rule 5, and leaves the step out.
- **May two different pointers that meet in a loop be judged apart?** In `loop { p = q + 1 }` or
  `loop { n = n.next }`, each pointer's offsets stop being named once they add up to an aligned
  address, even if the other pointer is misaligned there. Counting the two together means knowing
  which of their values come by the same way, or else rule 8 breaks, and no method for that was
  found that keeps the time in step. A call's result counts as a different pointer.
- **Is the simpler rule for several arrays also enough for a loop whose steps cancel each other?**
  It's used for a pointer that steps over records and also goes round a loop whose fields and byte
  steps add up to an aligned distance. If another way faults too, those can be named beside the
  stride, or in its place, until that way is mended. At the end of a helper, such a loop's steps are
  named if they align the pointer and then misalign it again.
- **Should a call that never returns end its path?** It doesn't, so `if { p += 1  halt(p) }` can
  make a later access uncertain even if `halt` recurses forever. That's an exception to rule 4.

## Rules that must always hold
1. An access that's labeled safe is aligned on every path that my assumptions allow.
2. An array is judged by its stride, and not only by its first element.
3. The narrower accesses that are suggested cover exactly the original bytes, and each is aligned.
4. No false alarms: a misaligned access faults whenever it runs, and an uncertain one faults on some
   path and works on another.
5. Each problem is traced to a field, a stride or an assumption, and each cause moves the pointer on
   a path that faults.
6. The analysis ends, whatever loops and recursion I give it.
7. If an access on an array's first record is aligned, the same access on another of its records is
   blamed on the stride alone, however I index it.
8. Adding a caller whose pointers never reach an access doesn't change that access's causes. Nor
   does adding a caller on which the access is safe. Adding such a branch outside loops doesn't
   change which causes it has, though it can change their order (see the first question).
9. An access of N bytes needs an address that's a multiple of N.
10. The input is the description language in README.md. The command doesn't read C.
11. If judging ends with the exit code 0, there was at least one access, and an entry leads to every
    access and every call.

## Other rules
- A pointer keeps all of its possible remainders, and not just one. So an access that's at 1 mod 4
  on one path and 2 mod 4 on another is misaligned, and not uncertain.
- An access gets one label for all of its routine's callers. A call's result depends only on that
  call's arguments. The code after a call is judged even if the call never returns.
- A statement after a jump is an error. So is an access or a call that no entry leads to. The first
  such access in the file is given, or else the first such call, at the called name. Failing
  those, a description with no access is refused at 1:1. `--layout` gives none of these three.
- A fixed index is judged as that one element, and has to be inside its array. `[*]` on an array is
  taken to stay inside it, so describe C's trailing `data[1]` as an open array.
- A loop has no count, and a pointer that steps isn't held to the bounds of the array it came from.
- On a field or a global that holds pointers, `at` says where they point. It's trusted, and `write`
  doesn't change it. A pointer that's read by any other route than that name could point anywhere.
- Each caller, and each way through branches outside loops, is judged as if it were the only one.
  The access gets all of their causes, each once: the offsets and then the strides, nearest first.
  A way on which it's safe adds none, doesn't count toward `--causes`, and is never the path shown.
- Loops, recursion, `[*]` and a weak assumption aren't taken apart. A helper's own branches are,
  even if it's called in a loop, unless its result goes round that loop.
- Offsets that cancel each other at the end of a helper stay unnamed, though its lines written out
  would name them. If `f` is at 2 mod 4, and a helper returns `&f.items[0].value` by offsets of 3
  and 1, only `f` is named.
- Offsets and strides are blamed apart. If an array's first element is aligned, only the stride is
  named. Offsets aren't named once they've added up to an aligned address, even partway through
  a helper. An assumption that's too weak is a cause as well.
- A step over whole records, or arrays of them, is always a stride, even with a fixed index. If the
  first element is misaligned too, its offsets are named first, and then the stride, unless that
  step is a multiple of the access's width. A fixed step over numbers or pointers is an offset,
  unless it's repeated.
- With arrays inside arrays, each is tried at its first record while the others keep their indexes.
  If that aligns the access on every way that faults, only the strides of such arrays are named.
  Otherwise each way that faults names its misaligned offsets and strides. An array is known by its
  element type, and the eight steps over records that are nearest to the access are tried.
- A field or a byte step in a helper is a stride only for a call whose pointer a loop or a recursion
  brings through it again. Two calls in a row are two offsets. If a helper can return any of more
  than eight parameters, the eighth and those after it count as one for this.
- What the report calls "a step of …" is any fixed step over elements of one byte, and its line is
  that of its operator. On one line, steps of the same size are one cause, even if one is over `u8`
  and the other over `i8`. Those over one-byte records are also told apart by their type, and each
  line's counts as one of the eight steps that are tried.
- A cause that arrives by several paths is named once, with one path that faults and at most its
  last three calls. A path can leave out the rounds of a loop or a recursion that make it fault.
- A line, and any comment on it, ends at LF, at CR LF or at a lone CR.
- A number with a leading 0 is refused, since C would read it as octal. Hexadecimal starts with
  `0x`.
- Sizes and numbers have to be below 2^63. Blocks, expressions and types each nest up to 500 deep.
