# Notes

## Open questions
There are none.

## Rules that must always hold
1. An access that's labeled safe is aligned on every path that my assumptions allow.
2. An array is judged by its stride, and not only by its first element.
3. The narrower accesses that are suggested cover exactly the original bytes, and each is aligned.
4. No false alarms: a misaligned access faults whenever it runs, and an uncertain one faults on some
   path and works on another. A call is taken to return, and any read of a field or a global may
   get any pointer that's stored there.
5. Each problem is traced to a field, a stride or an assumption, and each cause moves the pointer on
   a path that faults.
6. The analysis ends, whatever loops and recursion I give it.
7. If an access on an array's first record is aligned, the same access on another of its records is
   blamed on the stride alone, however I index it and however that array was reached. Only the eight
   nearest steps over records are tried at their first record, or more with a higher `--causes`.
8. Adding a caller whose pointers never reach an access doesn't change that access's causes. Nor
   does adding a caller on which the access is safe. Adding such a branch outside loops doesn't
   change which causes it has, though it can change their order.
9. An access of N bytes needs an address that's a multiple of N.
10. The input is the description language in README.md. The command doesn't read C.
11. If judging ends with the exit code 0, there was at least one access, and an entry leads to every
    access and every call.
12. An access that's labeled safe is aligned for every pointer that can reach it through stores, in
    any order and through any number of them.
13. If a routine returns nothing, handing it pointers through an `at stored` global gives its
    accesses the same labels and `instead` lines as passing them as an argument. With `--entry`,
    that's as if the entry passed all that any entry stores there.
14. Time grows about in step with the description, even with thousands of stores and reads of one
    field.
15. If a description has just one entry, naming it with `--entry` changes nothing.
16. An access that's safe without `--entry` is never a problem with it.
17. No access names one record's stride twice.

## Other rules
- A pointer keeps all of its possible remainders, and not just one. So an access that's at 1 mod 4
  on one path and 2 mod 4 on another is misaligned, and not uncertain.
- An access gets one label for all of its routine's callers, or with `--entry`, for all of its calls
  under that entry. A call's result depends only on that call's arguments. An entry leads to the
  calls after one that never returns, even to those that take its result. An access that gets no
  pointer but that result is an error.
- `--entry` judges the times that an access runs during a call to that entry from outside. An entry
  that it calls is judged by what it's passed, and another entry's call to it doesn't count.
- Under an entry, a read of a field or a global can get what's stored under any entry. So a cause
  and its path can lie in code that the entry never calls. An entry doesn't answer for what its own
  stores do to the others.
- An access that gets its pointers only under other entries is left out, and isn't counted. That
  includes one that the entry passes nothing but the result of a call that never returns.
- The description's own errors come before `no entry is named NAME` and `NAME leads to no access`.
  Those two have no position, and `--layout` gives neither.
- A statement after a jump is an error. So is an access or a call that no entry leads to. The first
  such access in the file is given, or else the first such call, at the called name. Failing
  those, a description with no access is refused at 1:1. `--layout` gives none of these three.
- A fixed index is judged as that one element, and has to be inside its array. `[*]` on an array is
  taken to stay inside it. It's refused on a record's last field of one element, where and when an
  index outside it would be, even by `--layout`. That goes by the field's name, so it's accepted on
  a pointer to the whole array, as in `(*&m.data)[*]`.
- A loop has no count, and a pointer that steps isn't held to the bounds of the array it came from.
- A pointer that's taken from a field or a global by name can be whatever its `at` allows, which is
  trusted, or any pointer that's stored there. With `at stored`, it can only be the latter. One
  that's read by any other route could point anywhere.
- `write PLACE = POINTER` is an access, which comes after any pointers that are read for the left
  side and then the right. The place has to hold a pointer of that type.
- A store that names no field or global counts for each one that holds that type of pointer, and
  whose address or an element's is taken with `&`, even in a spare routine. Taking the address of
  the record around it doesn't count.
- It's an error to take a pointer from an `at stored` place that none can ever get into. A plain
  `read` of the place takes none. Of such reads in routines that an entry leads to, the first in the
  report's order is given, where its expression starts, which may be at a parenthesis. That comes
  before the errors about what no entry leads to, and `--layout` doesn't give it.
- Each store is judged by itself, as a caller is. A pointer that comes back to the field or global
  that it was taken from is going round a loop.
- A path counts a store among its last three calls. It gives the line of the `write`, and the field
  or global that the pointer was then taken from.
- Each caller, and each way through branches outside loops, is judged as if it were the only one.
  The access gets all of their causes, each once: the offsets and then the strides, nearest first.
  A way on which it's safe adds none, doesn't count toward `--causes`, and is never the path shown.
- Loops, recursion, `[*]` and a weak assumption aren't taken apart. A helper's own branches are,
  even if it's called in a loop, unless its result goes round that loop.
- A step inside a loop stays unnamed if it's only on paths that work, as `q += 2` is if it's what
  aligns `q` in `loop { let q = p  if { q += 2 } read … }`.
- Different pointers that meet in a loop are judged apart. In `loop { p = q + 1 }` or
  `loop { n = n.next }`, each one's offsets stop being named once they add up to an aligned address,
  even if the other is misaligned there. A call's result counts as a different pointer.
- Offsets that cancel each other at the end of a helper stay unnamed, though its lines written out
  would name them. If `f` is at 2 mod 4, and a helper returns `&f.items[0].value` by offsets of 3
  and 1, only `f` is named.
- Offsets and strides are blamed apart. If an array's first element is aligned, only the stride is
  named. Offsets aren't named once they've added up to an aligned address, even partway through
  a helper. An assumption that's too weak is a cause as well.
- A step over whole records, or arrays of them, is always a stride, even with a fixed index. If the
  first element is misaligned too, its offsets are named first, and then the stride, unless that
  step is a multiple of the access's width. A fixed step over numbers or pointers is an offset,
  unless it's repeated.
- With several arrays, each is tried at its first record while the others keep their indexes. If
  that aligns the access on every way that faults, only the strides of such arrays are named.
  Otherwise each way that faults names its misaligned offsets and strides, even one that would have
  just a stride if it were alone. Only steps that are off the grid count toward the eight that are
  tried, equal ones count as one, and a `--causes` of 8 or more tries one more than it says.
- All the arrays of one type are first tried as one. If that explains nothing, any record can be an
  array's first: an array is then any run of steps over one type, with nothing else between them
  that's off the grid, apart from what cancels out at the end of a helper. Each way can have its own
  run, though ways that meet at one remainder have to be mended by the same distance. A loop that
  changes the remainder is in a run for all of its rounds or for none. The stride is named by the
  nearest step that's in such a run, or equal to one.
- Last, a step that a loop or a helper takes several times is tried as if its index were 0. That's
  only for the eight nearest, counting equal steps apart, whatever `--causes` is.
- The simpler rule for several arrays is also used for a pointer that steps over records and goes
  round a loop whose fields and byte steps cancel each other. If another way faults too, those can
  be named beside the stride, or in its place, until that way is mended. At the end of a helper,
  such a loop's steps are named if they align the pointer and then misalign it again.
- A field or a byte step in a helper is a stride only for a call whose pointer a loop or a recursion
  brings through it again. Two calls in a row are two offsets. If a helper can return any of more
  than eight parameters, the eighth and those after it count as one for this. A loop through a store
  adds to that count: one for each parameter that it enters the helper by, and one if it leaves by
  returning what the helper read.
- What the report calls "a step of …" is any fixed step over elements of one byte, and its line is
  that of its operator. On one line, steps of the same size are one cause, even if one is over `u8`
  and the other over `i8`. Those over one-byte records are also told apart by their type, and each
  line's counts as one of the eight steps that are tried.
- A type's stride is named by its nearest step that's to blame. The others don't count toward
  `--causes`, or bring "there are more causes". A row such as `[Sample; 3]` is a type of its own. A
  fixed step over numbers or pointers is named once for each index, and apart from their `[*]`.
- A cause that arrives by several paths is named once, with one path that faults and at most its
  last three calls. A path can leave out the rounds of a loop or a recursion that make it fault.
- A line, and any comment on it, ends at LF, at CR LF or at a lone CR.
- A number with a leading 0 is refused, since C would read it as octal. Hexadecimal starts with
  `0x`.
- Sizes and numbers have to be below 2^63. Blocks, expressions and types each nest up to 500 deep.
