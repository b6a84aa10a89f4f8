# Notes

## Open questions
There are none.

## Rules that must always hold

### Labels
1. An access of N bytes needs an address that's a multiple of N. One that's labeled safe has that on
   every path that the assumptions allow. That includes every pointer that can reach it through
   stores, in any order and through any number of them.
2. An array is judged by its stride, and not only by its first element.
3. There are no false alarms. A misaligned access faults whenever it runs, and an uncertain one
   faults on some path and works on another. For this, a call is taken to return, and any read of a
   field or a global may get any pointer that's stored there.
4. If a routine returns nothing, handing it pointers through an `at stored` global gives its
   accesses the same labels and `instead` lines as passing them as an argument. With `--entry`,
   that's as if the entry passed all that any entry stores there.
5. An access that's safe without `--entry` is never a problem with it. If a description has just one
   entry, naming it changes nothing.
6. The narrower accesses that are suggested cover exactly the original bytes, and each is aligned.

### Causes
7. Each problem is traced to a field, a stride or an assumption, and each cause moves the pointer on
   a path that faults.
8. If an access on an array's first record is aligned, the same access on another of its records is
   blamed on the stride alone, however it's indexed and however that array was reached. That's
   within README.md's limit of eight steps.
9. Adding a caller doesn't change an access's causes, if its pointers never reach the access or the
   access is safe on them. Adding such a branch outside loops doesn't change which causes it has,
   though it can change their order.
10. No access names one record's stride twice.

### The command
11. The input is the description language in README.md, and never C.
12. If judging ends with the exit code 0, there was at least one access, and an entry leads to every
    access and every call.
13. The analysis ends, whatever the loops and the recursion. Its time grows about in step with the
    description, even with thousands of stores and reads of one field.

## Other rules
These are the ones that neither SPEC.md nor README.md gives.

### The text of a description
- A line, and any comment on it, ends at LF, at CR LF or at a lone CR.
- A number with a leading 0 is refused, since C would read it as octal. Hexadecimal starts with
  `0x`.
- Sizes and numbers have to be below 2^63. Blocks, expressions and types each nest up to 500 deep.

### Labels
- An access that's at 1 mod 4 on one path and 2 mod 4 on another is misaligned, and not uncertain.
- An access gets one label for all of its routine's calls that are judged. A call's result depends
  only on that call's arguments.
- A fixed index is judged as that one element. A pointer that steps isn't held to the bounds of the
  array that it came from.
- An entry leads to the calls after one that never returns, even to those that take its result. An
  access that gets no pointer but that result is an error. If it gets others only under another
  entry, `--entry` leaves it out and doesn't count it.
- `write PLACE = POINTER` is an access, which comes after any pointers that are read for the left
  side and then the right.
- For a store that names no field or global, an address that's taken in a spare routine counts. The
  address of the record around a field doesn't.

### Errors
- A statement after a jump is an error. So is a fixed index outside its array, and a store into a
  place that doesn't hold that type of pointer.
- `[*]` on a last field of one element is refused where and when an index outside it would be, even
  by `--layout`.
- Of the following, the first that applies is given. `--layout` gives none of them.
  1. A pointer is taken from an `at stored` place that stays empty, in a routine that an entry leads
     to. A plain `read` of the place takes none. The first in the report's order is given, where its
     expression starts, which may be at a parenthesis.
  2. No entry leads to an access. The first in the file is given.
  3. No entry leads to a call. The first is given, at the called name.
  4. There's no access, which is given at 1:1.
  5. `no entry is named NAME` or `NAME leads to no access`, which have no position.

### Offsets and strides
- An access's offsets are named first and then its strides, and the two are blamed apart. So if an
  array's first element is misaligned too, it gets both, unless the step is a multiple of the
  access's width. An assumption that's too weak is a cause as well.
- Offsets aren't named once they've added up to an aligned address, even partway through a helper.
- Offsets that cancel each other at the end of a helper stay unnamed, though its lines written out
  would name them. If `f` is at 2 mod 4, and a helper returns `&f.items[0].value` by offsets of 3
  and 1, only `f` is named.
- A step over arrays of records is a stride, as one over records is. A field, or a fixed step over
  numbers or pointers, is an offset unless it's repeated.
- In a helper, such a step is a stride only for a call whose pointer a loop or a recursion brings
  through it again. Two calls in a row are two offsets. If a helper can return any of more than
  eight parameters, the eighth and those after it count as one for this. A loop through a store adds
  to that count: one for each parameter that it enters the helper by, and one if it leaves by
  returning what the helper read.

### Trying an array at its first record
An array is tried at its first record while the others keep their indexes. If that aligns the access
on every way that faults, only the strides of such arrays are named. An array is taken to be each of
these in turn, until one explains the access:

1. It's all the steps over one type.
2. It's any run of steps over one type, with nothing else between them that's off the grid, apart
   from what cancels out at the end of a helper. Each way can have its own run, though ways that
   meet at one remainder have to be mended by the same distance. A loop that changes the remainder
   is in a run for all of its rounds or for none. The stride is named by the nearest step that's in
   such a run, or equal to one.
3. It's one step that a loop or a helper takes several times, as if its index were 0.

Only steps that are off the grid count toward the eight that are tried. For the first two, equal
steps count as one, each line's step over one-byte records counts by itself, and a `--causes` of 8
or more tries one more than it says. The third tries the eight nearest whatever `--causes` is, and
counts equal steps apart.

If none explains it, each way that faults names its misaligned offsets and strides, even one that
would have just a stride if it were alone. That also goes for a pointer that steps over records and
goes round a loop whose fields and byte steps cancel each other. If another way faults too, those
can be named beside the stride, or in its place, until that way is mended. At the end of a helper,
such a loop's steps are named if they align the pointer and then misalign it again.

### Ways and loops
- An access gets the causes of all of its ways. A way on which it's safe doesn't count toward
  `--causes`.
- Loops, recursion, `[*]` and a weak assumption aren't taken apart into ways. A helper's own
  branches are, even if it's called in a loop, unless its result goes round that loop.
- A pointer that comes back to the field or global that it was taken from is going round a loop.
- A step inside a loop stays unnamed if it's only on paths that work, as `q += 2` is if it's what
  aligns `q` in `loop { let q = p  if { q += 2 } read … }`.
- Different pointers that meet in a loop are judged apart. In `loop { p = q + 1 }` or
  `loop { n = n.next }`, each one's offsets stop being named once they add up to an aligned address,
  even if the other is misaligned there. A call's result counts as a different pointer.

### How a cause is shown
- "A step of …" is any fixed step over elements of one byte, and its line is that of its operator.
  On one line, steps of the same size are one cause, even if one is over `u8` and the other over
  `i8`. Those over one-byte records are also told apart by their type.
- A type's stride is named by its nearest step that's to blame. The others don't count toward
  `--causes`, or bring "there are more causes". A row such as `[Sample; 3]` is a type of its own,
  and a fixed step over numbers or pointers is named apart from their `[*]`.
- A cause that arrives by several paths is shown with one that faults. That can leave out the rounds
  of a loop or a recursion that make it fault.
- A path shows at most its last three calls, and counts a store among them. For a store it gives the
  line of the `write`, and the field or global that the pointer was then taken from.
