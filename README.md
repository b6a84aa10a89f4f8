# aligntrace

Finds which reads and writes are safe on a processor that faults on misaligned ones. You describe
your records and routines, and it follows each pointer through fields, array steps, loops, calls and
stores.

    stet release -o out/aligntrace
    out/aligntrace examples/modem.align

Here are three of the accesses that it reports. [modem.out](examples/modem.out) has them all.

    examples/modem.align:39: safe: read frame.samples[0].value (4 bytes at 0 mod 4)
    examples/modem.align:41: misaligned: read frame.checksum (4 bytes at 3 mod 4)
      cause: field Frame.checksum is at offset 87 (line 17)
      instead: read u8 at +0, u16 at +1, u8 at +3
    examples/modem.align:47: uncertain: read sample.value (4 bytes at any address)
      cause: the stride of Sample is 5 bytes (line 9)
        path: from line 48
      instead: read u8 at +0, u8 at +1, u8 at +2, u8 at +3

A **safe** access is aligned on every path, a **misaligned** one on none, and an **uncertain** one
on only some. `instead` gives the fewest narrower accesses that are always aligned, by their offsets
from the original address. Join their values in your data's byte order. Together they aren't atomic,
so they may not suit a device register or data that's shared.

A **cause** is an offset, a stride or an assumption. A field and an assumption are named once each,
and so is a type's stride, whatever the indexes and lengths. But a fixed step over numbers or
pointers is named for each index, and "a step of 2 bytes" for each line that has it. Any step over
whole records is a stride, and if the access is aligned on the array's first record, only the stride
is named. That record may be in the middle of another array, as `&pool[3]` is for a helper.

Each caller, each store, and each way through branches outside loops, is judged by itself, and one
on which the access is safe adds no cause. The nearest causes come first. A branch makes a path
longer even if it's safe, so it can change their order, the index that a stride is named by, and
which ones a low `--causes` shows. [NOTES.md](NOTES.md) has the other rules.

| Option | Effect |
|-|-|
| `--entry NAME` | Judges only what runs under the entry NAME |
| `-p`, `--problems` | Leaves out the safe accesses |
| `--causes N` | Names up to N offsets and N strides for each problem. The default is 5 |
| `--layout` | Prints each record's offsets and size instead, to compare with your compiler's |

A second `--entry` or `--causes` is refused, so run the command once for each entry. The file `-` is
standard input. The exit code is 0 if every access is safe, 1 if any isn't, 2 for bad input or
options, and 3 if the output couldn't be written. A description with no access is bad input, except
for `--layout`.

### One entry at a time

    out/aligntrace --entry on_receive examples/modem.align

This reports only the accesses in that entry and in the routines that it calls, however deep. Each
is judged for the times that it runs during a call to that entry from outside, and its remainders,
causes and `instead` line go by the same times. So a shared helper can be safe under one entry and
misaligned under another. The summary and the exit code count only the accesses that are judged.

- If the entry calls another, that one is judged by what it's passed, as a routine is. If another
  entry calls this one, that runs under the other.
- Memory is still shared. A read gets the pointers that any entry stores, so another entry's store
  can make this one fail, and is then shown in the path.
- Errors anywhere in the description come first. After those, the exit code is 2 if NAME isn't an
  entry, or if it leads to no access. `--layout` ignores the option.

## Describing your code

    pointer_size 4                          # Optional, and first: 2, 4 (the default) or 8.

    record Plain { a: u8, b: u32 }          # Fields are padded as in C.
    packed record Sample { id: u8, value: u32 }
    packed(2) record Half { a: u8, b: u32 } # This is like #pragma pack(2).
    packed record Frame align 4 {           # Its size and alignment are multiples of 4.
      next: *Frame at 0 mod 4               # This is assumed of the pointers that are kept here.
      samples: [Sample; 8]
      payload: [u8]                         # An open array comes last.
    }

    global spare: [u8; 64] at 2 mod 4       # Without `at`, it's aligned as its type is.

    entry receive(frame: *Frame at 0 mod 4) {   # Without `at`, it could point anywhere.
      read frame.samples[*].value           # * is any index within the array.
      let p = &frame.samples[0]
      loop {                                # It runs any number of times, or not at all.
        if { break } else if { continue }   # There are no conditions, so any arm may run.
        p = after(p)
      }
      write *(&spare[2] as *u32)
      read frame.next.next                  # It reads the first pointer on the way.
    }

    routine after(p: *Sample) -> *Sample { return p + 1 }

- The numbers are `u8` to `u128`, `i8` to `i128`, `f32` and `f64`. `read` and `write` take one of
  those or a pointer. Each is aligned to its size, unless it's packed, so check `--layout` if your
  compiler gives a `u64` less. Declare a record above any record that holds it.
- Describe C's trailing `data[1]` as an open array, `data: [Sample]`, which takes no room in its
  record. `[*]` is refused on a last field of one element, since there may really be more. If there
  is just one, keep `[Sample; 1]` and write `[0]`.
- An `entry` is called from outside, and a `routine` only by what you describe. Both take only
  pointers, and may be recursive. Leave out the parameters and statements that involve no pointer.
  An entry has to lead to every access and every call, so a spare routine can have neither.
- `&`, `*`, `[n]`, `+ n`, `- n`, `+= n` and `-= n` work as in C, and count elements. A dot also does
  the job of `->`. Steps and casts apply from left to right, so `p as *u8 + 3` moves by three bytes.
  `&p[*]` moves by any number of elements.

### Storing pointers

`write PLACE = POINTER` stores a pointer, and it's followed to wherever it's read back.

    record Slot { bytes: [u8; 1518] }
    record Descriptor { buffer: *Slot at stored }   # Only the stores below fill it.
    global pool: [Slot; 8] at 0 mod 4
    entry refill(d: *Descriptor at 0 mod 4) { write d.buffer = &pool[*] }
    entry receive(d: *Descriptor at 0 mod 4) { parse(d.buffer as *u32) }
    routine parse(p: *u32) { read *p }

That has one problem:

    ring.align:6: uncertain: read *p (4 bytes at 0 or 2 mod 4)
      cause: the stride of Slot is 1,518 bytes, times any index (line 1)
        path: from line 4, stored in Descriptor.buffer on line 4, passed to parse on line 5
      instead: read u16 at +0, u16 at +2

- A pointer that's taken from a field or a global by name can be whatever its `at` allows, and also
  any pointer that any routine stores there. Without `at`, or if it's read by another route such as
  `*out`, it could point anywhere. A `write` with no `=` stores nothing to follow, as for a null.
- `at stored` says that only your stores fill a field or a global. It's an error to take a pointer
  from such a place if none can ever get into it.
- A store that names no field or global, such as `write *out = p`, counts for each one that holds
  that type of pointer and whose address, or an element's, is taken anywhere with `&`.

## Limits

- All records of a type share their field, and all elements of an array share what's stored. So one
  descriptor's buffer can make an access through another's uncertain.
- The order of stores and reads is ignored, so each read may get each store, even one that comes
  later or is overwritten. `write b.data = b.data + 14` is a loop that adds 14 any number of times.
- Memory that a cast shows as another type isn't followed. If `b.data` is a `*u8`, then
  `write *(&b.data as **u32) = p` doesn't count for it, and an access through `b.data` can be
  labeled safe whatever `p` is.
- A store that names no field or global misses any whose address is never taken. So
  `write (&d.first)[1] = p` doesn't count for `d.second`, and a store through an entry's parameter
  doesn't count for such a global. An access that faults on that pointer can be labeled safe.
- A `write` with no `=` is taken for a null, even at an `at stored` place. If it really stores a
  pointer, an access that faults on it can be labeled safe.
- On a global that holds pointers, `at` says where they point, and the global is taken to be
  aligned. So a read of a misplaced table can be labeled safe. To place the table itself, put it in
  a record.
- `[*]` on a last field of one element is only refused where it follows the field's name. Through a
  pointer to that whole array, it's judged as the one element.
- Only the eight steps over records that are nearest to an access are tried at their first record,
  or more with a higher `--causes`. If the stride at fault is further back, other causes can be
  named in its place. The label isn't affected.
- If a pointer steps through several arrays, a stride is named alone only if its first record would
  mend every way that faults. So while one caller has a bad offset, another's can be named too.
- A call is taken to return, so `if { p += 1  halt(p) }` can make a later access uncertain even if
  `halt` never does. After such a call, write `return`.

## What's proved, and what's only tested

A description is parsed, its records are laid out, and its routines become a graph of the ways that
a pointer can go. The analysis keeps every remainder modulo 16 that each pointer can have, and
follows the graph until nothing changes.

The proofs are about that graph, and building it is only tested. It trusts each `at`, and leaves out
the stores that aren't followed: one through a cast, a `write` with no `=`, and one such as
`write *out = p` into a field or a global whose address you never take with `&`. After such a store,
a safe access can fault.

These are proved:

- **Labels.** On every path through the graph, an access that's labeled safe is aligned, and one
  that's labeled misaligned isn't. That covers any index that's allowed, and any number of loops,
  calls, returns and stores, in any order. A read can get any pointer that was stored in its place
  earlier on the path ([paths.stet](src/paths.stet)). An access is uncertain only if some of the
  remainders found for it are aligned and some aren't.
- **Labels under `--entry`.** Every access that can run under the entry is judged, and its label is
  true each time that it runs there, whatever other entries stored before. An access that's safe
  without the option is never a problem with it.
- **The exit code.** If judging ends with 0, there's at least one access, and some entry leads to
  every access and every call. Without `--entry`, no access can fault. With it, none can fault under
  that entry, but another entry still may, even on a pointer that this one stored.
- **Layout.** Each field is at the first offset after the one before it that its alignment and the
  packing allow, and each record's size is rounded up to its alignment, as in C.
- **Steps.** A field moves a pointer by its offset in the layout, and an index by the element's
  whole size. `[*]` gives exactly the remainders of all the array's elements. An access is as wide
  as its type.
- **Suggestions.** The accesses that an `instead` line spells out cover each original byte exactly
  once and no other byte, and each is aligned at every address that the access can get. The text
  for a problem ends with that line, and the text for any access has its own label.
- **The search for remainders** always ends, and finds only those that follow from the rules that
  it's given.

The proofs cover runs that finish without a panic. They stop short of these, which are only tested,
so the whole way from a file to a "safe" label isn't proved:

- **Reading and parsing the file, and joining the steps into the graph.** That includes that no
  access or call is left out, the sizes of the number types, which steps and accesses an expression
  makes, which assumption applies to a pointer, which fields and globals a store or a read goes by,
  and variables, branches, loops and calls. Random descriptions with every kind of type, statement
  and expression are compared with a model of the layout and one that runs them. Those with just two
  byte pointers are also compared with a model that tries every combination of the two. Handing
  pointers over in an `at stored` global must give the same labels and `instead` lines as passing
  them.
- **Which error is given for code that can't be judged, and where.** Random routines that call each
  other are compared with a model of what an entry leads to, and random descriptions with a model of
  which `at stored` places stay empty, and of which `[*]` is on a last field of one element.
- **That a valid description is accepted, with no false alarms.** The same tests expect exactly the
  models' addresses.
- **That `--entry` starts at the entry that's named, and leaves the others out.** Each entry of a
  random description must have exactly the accesses and addresses that the model finds during a call
  to it, or else the right error. Its causes must be those that it has if the others call their own
  copies of the routines, and naming the only entry must change nothing.
- **The rest of the report, and printing it.** For random descriptions, the tests read back each
  line number, label and remainder, the summary and the exit code, and follow each `instead` line
  at each of the model's addresses.
- **That a suggestion has the fewest pieces.** It's compared with a search of all the others.
- **The causes, and that tracing them ends.** The tests check them for random strides and indexes,
  compare a helper's causes with those of its lines written out, and compare an access's with those
  of each way to it. They add safe callers, which must change nothing, and safe branches, which must
  leave the same causes, though their order and paths may change. They also check that no offset is
  named if an array's first record is aligned, by a model that tries each of several arrays of one
  record, and by setting each index to 0 in turn. No record's stride may be named twice, and the
  report must say just when a limit hides a cause. Equal steps on different lines must be named just
  as steps of different sizes are. Stores must have the same causes as callers, and a loop through
  memory as one written with `loop`.

Time grows about in step with the description. One of 130,000 lines, with a problem at nearly every
access, takes under a second, and one of 1.3 million about 10 seconds and 1.4 GB. If a single
pointer crosses every record and routine of that one, it can take 35 seconds and 6 GB. Branches that
give a pointer every remainder cost more, most of all in helpers that return it: a chain of 5,000 of
those takes 2 seconds for a 4-byte access, and 45 seconds and 3 GB for a 16-byte one. A very high
`--causes` costs more too: naming 30,000 causes for one access takes 8 seconds. One
with 60,000 stores to one field and 30,000 reads of it takes under 2 seconds. `--entry` still
checks the whole description, so it takes about as long.
