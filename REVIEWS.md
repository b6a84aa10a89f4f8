# Reviews

## 2027-01-09, of a0ec802

One bug, in the causes. No label, remainder or exit code broke the rules in README.md and NOTES.md.

### What I tried
- About 14,000 random descriptions with branches, loops, recursion, stores and entries that call
  each other, against a model of my own, whole and under each entry. The remainders, labels and exit
  codes all matched. Every problem had a cause, and `--causes 1` said just when it hid some.
- 20,000 damaged descriptions, numbers near 2^63, nesting at its limit, odd entry names, UTF-16, a
  file cut short, given twice or reached by a link, the report piped back in, and a full disk. None
  caused a panic.
- Eleven large shapes, such as 20,000 entries, calls in a chain or stores in a ring. Each took at
  most 2 seconds, with `--entry` or without.

### Bug: a type's stride is named many times, and can hide other causes
README.md says "A field, a type's stride and an assumption are named once each", as the ticket in
38da0ef does, and NOTES.md says that an access gets its causes "each once".

    packed record Sample { value: u32, id: u8 }
    global rx: [Sample; 8] at 0 mod 4
    global tx: [Sample; 16] at 0 mod 4
    routine get32(p: *u32) { read *p }
    entry receive() { get32(&rx[*].value) }
    entry send() { get32(&tx[*].value) }

The read should have one cause, the stride of Sample, as it does if `tx` has 8 elements too. But
`aligntrace a.align` gives the same cause twice:

    a.align:4: uncertain: read *p (4 bytes at any address)
      cause: the stride of Sample is 5 bytes, times any index (line 1)
        path: from line 5, passed to get32 on line 5
      cause: the stride of Sample is 5 bytes, times any index (line 1)
        path: from line 6, passed to get32 on line 6

It happens with different fixed indexes too, and the repeats count toward `--causes`:

    packed record Sample { value: u32, id: u8 }
    packed record Event { time: u32, kind: u16 }
    routine get32(p: *u32) { read *p }
    entry poll(s: *Sample at 0 mod 4, e: *Event at 0 mod 4) {
      get32(&s[1].value)  get32(&s[2].value)  get32(&s[3].value)
      get32(&s[5].value)  get32(&s[6].value)
      get32(&e[*].time)
    }

There are two strides to mend, Sample's and Event's, and the default limit of 5 has room for both.
The program names Sample's five times (plain, and times 2, 3, 5 and 6), and then says that there
are more causes. Event's isn't named until `--causes 6`.

### For the owner to decide
1. **Should a store that isn't followed be refused, or count for more places?** Three kinds leave a
   read that faults labeled safe, with the exit code 0 and no warning. Each follows README.md's rule
   for stores, but goes against the spirit of rule 12. Here `p` is a `*u32 at 1 mod 4`, and the
   field or global that's read is `at 0 mod 4`.
   - By a cast: `write *(&b.data as **u32) = p`, and then `read *(b.data as *u32)`.
   - By a step from the field before: `write (&d.first)[1] = p`, and then `read *d.second`.
   - By an entry's parameter, `out: **u32`, which its caller outside points at a global whose
     address the description never takes: `write *out = p`, and then `read *buffer`.
2. **Should `--entry` answer for the pointers that its entry stores?** This is the other side of the
   open question in NOTES.md. Below, `--entry refill` exits with 0, though its pointer is the only
   bad one, and `--entry init` exits with 1 until `refill` is mended.

       record Desc { buffer: *u32 at stored }
       entry init(d: *Desc at 0 mod 4, p: *u32 at 0 mod 4) { write d.buffer = p  read *d.buffer }
       entry refill(d: *Desc at 0 mod 4, p: *u32 at 2 mod 4) { write d.buffer = p }

3. **Should a second `--entry` be an error?** `--entry a --entry b` judges only `b`, and doesn't say
   so. A build that lists the entries ported so far passes even if `a` faults.
4. **Is the simpler rule for several arrays still enough?** In about 1 of 1,000 random descriptions,
   an access's causes weren't the sum of its causes under each entry. I shrank five, and each looked
   like that rule in NOTES.md: a second caller that faults adds offsets to the first one's causes,
   or hides its strides. The labels aren't affected.

## 2027-01-09, second review, of 0b927da

One new bug in the causes, and a slight one in the exit code of `--help`. The code is the same as
in the review above, so that one's bug and questions are still open.

### What I tried
- The causes and paths of 22,000 random descriptions with calls, recursion, loops and stores,
  against a model of my own, half of them under `--entry`. Each cause moved the pointer on a path
  that faults, and each path that was shown exists.
- Changes that should leave an access the same causes, on at least 20,000 descriptions each: the
  order of routines and arms, a safe caller, another entry's safe store, the other reads taken out,
  and added steps, branches and loops that keep the remainder. None changed them. `--causes 1` and
  `--causes 5` showed only causes that 99 shows, and said just when they hid some.
- Rule 7, by setting one index at a time to 0 in 99,000 descriptions. It failed in 135, and each of
  those steps over that type of record more than once. That's the first bug below.
- `--layout` against gcc for 3,000 random records, with packing, `align`, nesting and open arrays.
  Every offset, size and alignment matched.
- Odd file names, options, numbers and bytes in comments, and closed or full standard streams.
- Fifteen more large shapes, such as a switch with 8,000 arms, 8,000 parameters, or records nested
  50,000 deep. Each took under a second, except the chain of helpers that README.md warns of.

### Bug: a second array of the same record is blamed on a field, and not on its stride
Here one block follows another that has three items.

    packed record Item { id: u8, value: u32 }
    packed record Block { count: u16, items: [Item] }
    entry e(first: *Block at 0 mod 4) {
      let second = &first.items[3] as *Block
      read second.items[0].value
      read second.items[1].value
    }

The first read is safe, so the second should be blamed on the stride of Item alone. Rule 7 in
NOTES.md says so, and so does README.md: "if the access is aligned on the array's first record, only
the stride is named". But `aligntrace a.align` names only a field, even with `--causes 99`:

    a.align:5: safe: read second.items[0].value (4 bytes at 0 mod 4)
    a.align:6: misaligned: read second.items[1].value (4 bytes at 1 mod 4)
      cause: field Item.value is at offset 1 (line 1)

Moving that field would break the first read, which is the very complaint of the ticket in 2d49f9d.
- With `items[2]` or `items[*]`, the field is named first, and the stride after it.
- The cause is right if the same address is reached by `first as *u8 + 17`, or if the first block's
  items have another type with the same layout.
- It needs no cast. Pass `&pool[3]`, from a `[Item; 16]` at 0 mod 4, to a helper that takes
  `items: *Item`. Then `items[0].value` is safe, and `items[1].value` gets only that field.

NOTES.md does say "An array is known by its element type". But rule 7 makes no such exception, nor
do README.md's limits, and the ticket in c1c31cd allows a simpler rule only for "several types of
record". The labels and the exit code aren't affected.

### Slight bug: `--help` exits with 101 if its output is lost
`aligntrace --help > /dev/full` exits with 101. README.md gives 3 "if the output couldn't be
written", and a report does exit with 3.

### For the owner to decide
1. **Should `at` be able to place a global that holds pointers?** On such a global it says where the
   pointers point, and on any other it says where the global is. So below, the first read is
   misaligned and the second is safe. A table that the linker really puts at 2 mod 4 passes, and
   nothing warns that `at` was taken the other way.

       global counts: [u32; 4] at 2 mod 4
       global handlers: [*u8; 4] at 2 mod 4
       entry e() { read counts[*]  read handlers[*] }

2. **Should a null have to be written out for an `at stored` place?** A `write` with no `=` is taken
   for one, as README.md says. So if `refill` is from before stores could be described, or its
   `= p` is forgotten, this exits with 0 whatever it really stores.

       record Desc { buffer: *u32 at stored }
       entry init(d: *Desc at 0 mod 4, p: *u32 at 0 mod 4) { write d.buffer = p  read *d.buffer }
       entry refill(d: *Desc at 0 mod 4) { write d.buffer }

3. **Should `[*]` on a last field of one element be refused?** That's C's `data[1]`. With
   `data: [S; 1]` at 0 mod 4 and a 5-byte S that starts with `v: u32`, `read m.data[*].v` is safe,
   and the exit code is 0. Only NOTES.md says to write an open array, and README.md's limits don't.
4. **Should a fixed step over `u16` or a wider number be named on each line, as one over bytes is?**
   If two callers each pass `&buf[1]` of a `*u16` to a 4-byte read, the one cause is "the stride of
   u16 is 2 bytes", with the first caller's path. That follows the rule, but there's no declaration
   to mend, so you hear of the second caller only once the first is mended. The ticket in 38da0ef
   complained of that for bytes. Naming each stride just once, to mend the earlier review's bug,
   would hide `&buf[3]` in the same way.
