# aligntrace

Some processors fault if a read or a write isn't aligned to its size. If you're moving code to one,
aligntrace tells you which of your accesses are safe there. For each of the others, it names the
field or the stride that's at fault, and gives narrower accesses to use instead.

It doesn't read C. You describe your records and routines in a small language, and it follows each
pointer through fields, array steps, loops, calls and stores.

## A first example

This description is in [examples/samples.align](examples/samples.align). A frame starts at a
multiple of 4, and a routine reads its first sample, any one of its samples, and its checksum.

    packed record Sample { value: u32, channel: u8 }
    packed record Frame { samples: [Sample; 3], checksum: u32 }

    entry receive(frame: *Frame at 0 mod 4) {
      read frame.samples[0].value
      read frame.samples[*].value
      read frame.checksum
    }

Build the program, and run it on that file:

    stet release -o out/aligntrace
    out/aligntrace examples/samples.align

It prints this, and exits with 1 because there are problems:

    examples/samples.align:5: safe: read frame.samples[0].value (4 bytes at 0 mod 4)
    examples/samples.align:6: uncertain: read frame.samples[*].value (4 bytes at 0, 1 or 2 mod 4)
      cause: the stride of Sample is 5 bytes, times any index (line 1)
      instead: read u8 at +0, u8 at +1, u8 at +2, u8 at +3
    examples/samples.align:7: misaligned: read frame.checksum (4 bytes at 3 mod 4)
      cause: field Frame.checksum is at offset 15 (line 2)
      instead: read u8 at +0, u16 at +1, u8 at +3
    3 accesses: 1 safe, 1 misaligned, 1 uncertain

- A **safe** access is aligned on every path, a **misaligned** one on none, and an **uncertain** one
  on only some. "At 3 mod 4" means that the address is 3 more than a multiple of 4.
- A **cause** is an offset, a stride or an assumption. It may be followed by a **path**, which
  says where the pointer took that step, and the calls and stores that led on to the access.
- **`instead`** gives the fewest narrower accesses that are always aligned, by their offsets from
  the original address. Join their values in your data's byte order. Together they aren't atomic, so
  they may not suit a device register or data that's shared.

[modem.align](examples/modem.align) is a longer example, and [modem.out](examples/modem.out) is its
report.

## Describing your code

This shows most of the language:

    pointer_size 4                          # Optional, and first: 2, 4 (the default) or 8.

    record Plain { a: u8, b: u32 }          # Fields are padded as in C.
    packed record Sample { id: u8, value: u32 }
    packed(2) record Half { a: u8, b: u32 } # This is like #pragma pack(2).
    packed record Frame align 4 {           # Its size and alignment are multiples of 4.
      next: *Frame at 0 mod 4               # This is assumed of the pointers that are kept here.
      samples: [Sample; 8]
      payload: [u8]                         # An open array comes last.
    }

    global spare: [u8; 64] at 2 mod 4       # Without `at`, it's aligned as its type is.

    entry receive(frame: *Frame at 0 mod 4) {   # Without `at`, it could point anywhere.
      read frame.samples[*].value           # * is any index within the array.
      let p = &frame.samples[0]
      loop {                                # It runs any number of times, or not at all.
        if { break } else if { continue }   # There are no conditions, so any arm may run.
        p = after(p)
      }
      write *(&spare[2] as *u32)
      read frame.next.next                  # It reads the first pointer on the way.
    }

    routine after(p: *Sample) -> *Sample { return p + 1 }

- The numbers are `u8` to `u128`, `i8` to `i128`, `f32` and `f64`. `read` and `write` take one of
  those or a pointer. Each is aligned to its size, unless it's packed, so check `--layout` if your
  compiler gives a `u64` less. Declare a record above any record that holds it.
- Describe C's trailing `data[1]` as an open array, `data: [Sample]`, which takes no room in its
  record. `[*]` is refused on a last field of one element, since there may really be more. If there
  is just one, keep `[Sample; 1]` and write `[0]`.
- An `entry` is called from outside, and a `routine` only by what you describe. Both take only
  pointers, and may be recursive. Leave out the parameters and statements that involve no pointer.
  An entry has to lead to every access and every call, so a spare routine can have neither.
- `&`, `*`, `[n]`, `+ n`, `- n`, `+= n` and `-= n` work as in C, and count elements. A dot also does
  the job of `->`. Steps and casts apply from left to right, so `p as *u8 + 3` moves by three bytes.
  `&p[*]` moves by any number of elements.

### Storing pointers

`write PLACE = POINTER` stores a pointer, and it's followed to wherever it's read back. This is
[examples/ring.align](examples/ring.align):

    record Slot { bytes: [u8; 1518] }
    record Descriptor { buffer: *Slot at stored }   # Only the stores below fill it.
    global pool: [Slot; 8] at 0 mod 4
    entry refill(d: *Descriptor at 0 mod 4) { write d.buffer = &pool[*] }
    entry receive(d: *Descriptor at 0 mod 4) { parse(d.buffer as *u32) }
    routine parse(p: *u32) { read *p }

To see just its one problem, run:

    out/aligntrace --problems examples/ring.align

It prints:

    examples/ring.align:6: uncertain: read *p (4 bytes at 0 or 2 mod 4)
      cause: the stride of Slot is 1,518 bytes, times any index (line 1)
        path: from line 4, stored in Descriptor.buffer on line 4, passed to parse on line 5
      instead: read u16 at +0, u16 at +2
    3 accesses: 2 safe, 0 misaligned, 1 uncertain

- A pointer that's taken from a field or a global by name can be whatever its `at` allows, and also
  any pointer that any routine stores there. Without `at`, or if it's read by another route such as
  `*out`, it could point anywhere. A `write` with no `=` stores nothing to follow, as for a null.
- `at stored` says that only your stores fill a field or a global. It's an error to take a pointer
  from such a place if none can ever get into it.
- A store that names no field or global, such as `write *out = p`, counts for each one that holds
  that type of pointer and whose address, or an element's, is taken anywhere with `&`.

## Options and exit codes

| Option | Effect |
|-|-|
| `--entry NAME` | Judges only what runs under the entry NAME |
| `-p`, `--problems` | Leaves out the safe accesses |
| `--causes N` | Names up to N offsets and N strides for each problem. The default is 5 |
| `--layout` | Prints each record's offsets and size instead, to compare with your compiler's |

A second `--entry` or `--causes` is refused, so run the command once for each entry. The file `-` is
standard input. The exit code is 0 if every access is safe, 1 if any isn't, 2 for bad input or
options, and 3 if the output couldn't be written. A description with no access is bad input, except
for `--layout`.

### One entry at a time

    out/aligntrace --entry refill examples/ring.align

This reports only the accesses in that entry and in the routines that it calls, however deep:

    examples/ring.align:4: safe: write d.buffer (4 bytes at 0 mod 4)
    1 access: 1 safe, 0 misaligned, 0 uncertain

Each access is judged for the times that it runs during a call to that entry from outside, and its
remainders, causes and `instead` line go by the same times. So a shared helper can be safe under one
entry and misaligned under another. The summary and the exit code count only the accesses that are
judged.

- If the entry calls another, that one is judged by what it's passed, as a routine is. If another
  entry calls this one, that runs under the other.
- Memory is still shared. A read gets the pointers that any entry stores, so another entry's store
  can make this one fail, and is then shown in the path. But an entry doesn't answer for what its
  own stores do to the others, which is why `refill` passes.
- Errors anywhere in the description come first. After those, the exit code is 2 if NAME isn't an
  entry, or if it leads to no access. `--layout` ignores the option.

## Limits

### A faulting access can be labeled safe

Each `at` is trusted, so a wrong one can hide a fault. So can each of these:

- Memory that a cast shows as another type isn't followed. If `b.data` is a `*u8`, then
  `write *(&b.data as **u32) = p` doesn't count for it, so an access through `b.data` is judged
  without `p`.
- A store that names no field or global misses any whose address is never taken. So
  `write (&d.first)[1] = p` doesn't count for `d.second`, and a store through an entry's parameter
  doesn't count for such a global.
- A `write` with no `=` is taken for a null, even at an `at stored` place. If it really stores a
  pointer, that pointer isn't followed.
- On a global that holds pointers, `at` says where they point, and the global is taken to be
  aligned. So a read of a misplaced table isn't caught. To place the table itself, put it in a
  record.
- `[*]` on a last field of one element is only refused where it follows the field's name. Through a
  pointer to that whole array, it's judged as the one element.

### An access that works can be labeled a problem

- All records of a type share their field, and all elements of an array share what's stored. So one
  descriptor's buffer can make an access through another's uncertain.
- The order of stores and reads is ignored, so each read may get each store, even one that comes
  later or is overwritten. `write b.data = b.data + 14` is a loop that adds 14 any number of times.
- A call is taken to return, so `if { p += 1  halt(p) }` can make a later access uncertain even if
  `halt` never does. After such a call, write `return`.

### A problem can have other causes than you'd expect

These don't affect any label.

- Only the eight steps over records that are nearest to an access are tried at their first record,
  or more with a higher `--causes`. If the stride at fault is further back, other causes can be
  named in its place.
- If a pointer steps through several arrays, a stride is named alone only if its first record would
  mend every way that faults. So while one caller has a bad offset, another's can be named too.

## How the causes are chosen

Any step over whole records is a stride. If the access is aligned on the array's first record, only
the stride is named. That record may be in the middle of another array, as `&pool[3]` is for a
helper that it's passed to.

A field and an assumption are named once each, and so is a type's stride, whatever the indexes and
lengths. But a fixed step over numbers or pointers is named for each index, and "a step of 2 bytes"
is named for each line that has it.

Each caller, each store, and each way through branches outside loops, is judged by itself, and one
on which the access is safe adds no cause. The nearest causes come first. A branch makes a path
longer even if it's safe, so it can change their order, the index that a stride is named by, and
which ones a low `--causes` shows. [NOTES.md](NOTES.md) has the other rules.

## What's proved, and what's only tested

A description is parsed, its records are laid out, and its routines become a graph of the ways that
a pointer can go. The analysis keeps every remainder modulo 16 that each pointer can have, and
follows the graph until nothing changes.

The proofs are about that graph. Building it is only tested, so the whole way from a file to a
"safe" label isn't proved. Nor do the proofs remove the limits by which
[a faulting access can be labeled safe](#a-faulting-access-can-be-labeled-safe), since the graph
leaves those cases out.

### Proved

These hold for every run that finishes without a panic:

- **Labels.** On every path through the graph, an access that's labeled safe is aligned, and one
  that's labeled misaligned isn't. That covers any index that's allowed, and any number of loops,
  calls, returns and stores, in any order. A read can get any pointer that was stored in its place
  earlier on the path ([paths.stet](src/paths.stet)). An access is uncertain only if some of the
  remainders found for it are aligned and some aren't.
- **Labels under `--entry`.** Every access that can run under the entry is judged, and its label is
  true each time that it runs there, whatever other entries stored before. An access that's safe
  without the option is never a problem with it.
- **The exit code.** If judging ends with 0, there's at least one access, and some entry leads to
  every access and every call. Without `--entry`, no access can fault. With it, none can fault under
  that entry, but another entry still may, even on a pointer that this one stored.
- **Layout.** Each field is at the first offset after the one before it that its alignment and the
  packing allow, and each record's size is rounded up to its alignment, as in C.
- **Steps.** A field moves a pointer by its offset in the layout, and an index by the element's
  whole size. `[*]` gives exactly the remainders of all the array's elements. An access is as wide
  as its type.
- **Suggestions.** The accesses that an `instead` line spells out cover each original byte exactly
  once and no other byte, and each is aligned at every address that the access can get. The text
  for a problem ends with that line, and the text for any access has its own label.
- **The search for remainders** always ends, and finds only those that follow from the rules that
  it's given.

### Only tested

- **The file is read and parsed correctly, and its steps are joined into the right graph.** That
  includes that no access or call is left out, the sizes of the number types, which steps and
  accesses an expression makes, which assumption applies to a pointer, which fields and globals a
  store or a read goes by, and variables, branches, loops and calls.
  - Random descriptions with every kind of type, statement and expression are compared with a model
    of the layout and one that runs them.
  - Those with just two byte pointers are also compared with a model that tries every combination
    of the two.
  - Handing pointers over in an `at stored` global must give the same labels and `instead` lines as
    passing them.
- **Code that can't be judged gets the right error, in the right place.** Random routines that call
  each other are compared with a model of what an entry leads to. Random descriptions are compared
  with a model of which `at stored` places stay empty, and of which `[*]` is on a last field of one
  element.
- **A valid description is accepted, with no false alarms.** The same tests expect exactly the
  models' addresses.
- **`--entry` starts at the entry that's named, and leaves the others out.** Each entry of a random
  description must have exactly the accesses and addresses that the model finds during a call to
  it, or else the right error. Its causes must be those that it has if the others call their own
  copies of the routines, and naming the only entry must change nothing.
- **The rest of the report is right, and is printed.** For random descriptions, the tests read back
  each line number, label and remainder, the summary and the exit code, and follow each `instead`
  line at each of the model's addresses.
- **A suggestion has the fewest pieces.** It's compared with a search of all the others.
- **The causes follow their rules, and tracing them ends.**
  - They're checked for random strides and indexes.
  - A helper's causes are compared with those of its lines written out, and an access's with those
    of each way to it.
  - A safe caller must change nothing. A safe branch must leave the same causes, though their order
    and paths may change.
  - No offset may be named if an array's first record is aligned. That's checked by a model that
    tries each of several arrays of one record, and by setting each index to 0 in turn.
  - No record's stride may be named twice, and equal steps on different lines must be named just as
    steps of different sizes are.
  - The report must say just when a limit hides a cause.
  - Stores must have the same causes as callers, and a loop through memory the same as one that's
    written with `loop`.

## Time and memory

Time grows about in step with the description. `--entry` still checks all of it, so it takes about
as long.

| Description | Time | Memory |
|-|-|-|
| 130,000 lines, with a problem at nearly every access | under 1 s | |
| 1.3 million such lines | about 10 s | 1.4 GB |
| The same, if one pointer crosses every record and routine | up to 35 s | 6 GB |
| 60,000 stores to one field, and 30,000 reads of it | under 2 s | |

Two things cost more. One is a very high `--causes`, and the other is branches that give a pointer
every remainder, most of all in helpers that return it.

| Description | Time | Memory |
|-|-|-|
| 30,000 causes that are named for one access | 8 s | |
| A chain of 5,000 such helpers, before a 4-byte access | 2 s | |
| The same chain, before a 16-byte access | 45 s | 3 GB |

## Working on the program

`stet test` runs the tests. Before a change lands, `stet prove --thorough` and
`stet test --thorough --scripts` have to pass.

| Where | What's there |
|-|-|
| src/ | A description goes through parser, layout, lowering, analysis and report, in that order. A module's own tests are beside it. |
| src/tracing/ | This finds the causes. The top of [causes.stet](src/tracing/causes.stet) says how its files fit together. |
| src/tests/ | These tests span several modules, with a file for each subject. Those of the causes are in causes/. |
| src/tests/generators/, models/ and helpers/ | These have no tests. They draw random descriptions, work out the answers slowly, and run the program for a test. |
| test/ | These scripts run the built program, on the largest inputs too. |
