# Reviews

## 2027-01-09, of a0ec802

One bug, in the causes. No label, remainder or exit code broke the rules in README.md and NOTES.md.

### What I tried
- About 14,000 random descriptions with branches, loops, recursion, stores and entries that call
  each other, against a model of my own, whole and under each entry. The remainders, labels and exit
  codes all matched. Every problem had a cause, and `--causes 1` said just when it hid some.
- 20,000 damaged descriptions, numbers near 2^63, nesting at its limit, odd entry names, UTF-16, a
  file cut short, given twice or reached by a link, the report piped back in, and a full disk. None
  caused a panic.
- Eleven large shapes, such as 20,000 entries, calls in a chain or stores in a ring. Each took at
  most 2 seconds, with `--entry` or without.

### Bug: a type's stride is named many times, and can hide other causes
README.md says "A field, a type's stride and an assumption are named once each", as the ticket in
38da0ef does, and NOTES.md says that an access gets its causes "each once".

    packed record Sample { value: u32, id: u8 }
    global rx: [Sample; 8] at 0 mod 4
    global tx: [Sample; 16] at 0 mod 4
    routine get32(p: *u32) { read *p }
    entry receive() { get32(&rx[*].value) }
    entry send() { get32(&tx[*].value) }

The read should have one cause, the stride of Sample, as it does if `tx` has 8 elements too. But
`aligntrace a.align` gives the same cause twice:

    a.align:4: uncertain: read *p (4 bytes at any address)
      cause: the stride of Sample is 5 bytes, times any index (line 1)
        path: from line 5, passed to get32 on line 5
      cause: the stride of Sample is 5 bytes, times any index (line 1)
        path: from line 6, passed to get32 on line 6

It happens with different fixed indexes too, and the repeats count toward `--causes`:

    packed record Sample { value: u32, id: u8 }
    packed record Event { time: u32, kind: u16 }
    routine get32(p: *u32) { read *p }
    entry poll(s: *Sample at 0 mod 4, e: *Event at 0 mod 4) {
      get32(&s[1].value)  get32(&s[2].value)  get32(&s[3].value)
      get32(&s[5].value)  get32(&s[6].value)
      get32(&e[*].time)
    }

There are two strides to mend, Sample's and Event's, and the default limit of 5 has room for both.
The program names Sample's five times (plain, and times 2, 3, 5 and 6), and then says that there
are more causes. Event's isn't named until `--causes 6`.

### For the owner to decide
1. **Should a store that isn't followed be refused, or count for more places?** Three kinds leave a
   read that faults labeled safe, with the exit code 0 and no warning. Each follows README.md's rule
   for stores, but goes against the spirit of rule 12. Here `p` is a `*u32 at 1 mod 4`, and the
   field or global that's read is `at 0 mod 4`.
   - By a cast: `write *(&b.data as **u32) = p`, and then `read *(b.data as *u32)`.
   - By a step from the field before: `write (&d.first)[1] = p`, and then `read *d.second`.
   - By an entry's parameter, `out: **u32`, which its caller outside points at a global whose
     address the description never takes: `write *out = p`, and then `read *buffer`.
2. **Should `--entry` answer for the pointers that its entry stores?** This is the other side of the
   open question in NOTES.md. Below, `--entry refill` exits with 0, though its pointer is the only
   bad one, and `--entry init` exits with 1 until `refill` is mended.

       record Desc { buffer: *u32 at stored }
       entry init(d: *Desc at 0 mod 4, p: *u32 at 0 mod 4) { write d.buffer = p  read *d.buffer }
       entry refill(d: *Desc at 0 mod 4, p: *u32 at 2 mod 4) { write d.buffer = p }

3. **Should a second `--entry` be an error?** `--entry a --entry b` judges only `b`, and doesn't say
   so. A build that lists the entries ported so far passes even if `a` faults.
4. **Is the simpler rule for several arrays still enough?** In about 1 of 1,000 random descriptions,
   an access's causes weren't the sum of its causes under each entry. I shrank five, and each looked
   like that rule in NOTES.md: a second caller that faults adds offsets to the first one's causes,
   or hides its strides. The labels aren't affected.
