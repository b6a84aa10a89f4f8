#!/bin/sh
# Runs the built program, $PROGRAM, on large and deep descriptions. One that took quadratic time
# would run into the time limit.
set -eu

# Analyzes the file `in`, and checks the exit code and the last line. Any third word is an entry.
expect_summary() {
  code=0
  timeout 50 "$PROGRAM" ${3:+--entry "$3"} in > out || code=$?
  if [ "$code" != "$1" ] || [ "$(tail -n 1 out)" != "$2" ]; then
    echo "expected $1 and '$2', but got $code and '$(tail -n 1 out)'"
    exit 1
  fi
}

# A chain of 50,000 calls, each with a record and a loop of its own, and callees before callers.
awk 'BEGIN {
  for (i = 0; i < 50000; i++) {
    print "packed record R" i " { a: u32, b: u16, c: u64 }"
    print "routine f" i "(bytes: *u8) -> *u8 {"
    print "  let p = bytes as *R" i
    print "  read p.a  read p.c"
    print "  loop { read p.a  p += 1 }"
    print (i ? "  return f" i - 1 "(bytes + 8) }" : "  return bytes }")
  }
  print "entry start(p: *u8 at 0 mod 8) { read *(f49999(p) as *u64) }"
}' > in
expect_summary 1 '150,001 accesses: 50,001 safe, 50,000 misaligned, 50,000 uncertain'

# One routine of 300,000 steps, where every problem goes back to the first line.
awk 'BEGIN {
  print "entry start(p: *u32 at 1 mod 4) {"
  for (i = 0; i < 300000; i++) print "p += 1  read *p"
  print "}"
}' > in
expect_summary 1 '300,000 accesses: 0 safe, 300,000 misaligned, 0 uncertain'

# Blocks, calls and types that are all nested nearly as deeply as the parser allows.
awk 'function times(text, n,   out) { while (n-- > 0) out = out text; return out }
BEGIN {
  print "routine same(p: *u32) -> *u32 { return p }"
  print "entry start(p: *u32 at 0 mod 4) {" times(" loop { p += 1", 490)
  print "read *" times("same(", 490) "p as " times("*", 490) "u8 as *u32" times(")", 490)
  print times("}", 491)
}' > in
expect_summary 0 '1 access: 1 safe, 0 misaligned, 0 uncertain'

# Each routine passes 30 pointers to the next twice, and one of the calls has one more of them in a
# loop. So the last routine is called with every set of them coming round.
awk 'function list(before, after, odd,   n, out) {
  for (n = 0; n < 30; n++) out = out (n ? ", " : "") (n == odd ? "r" : before n after)
  return out
}
BEGIN {
  for (i = 0; i < 60; i++) {
    print "routine f" i "(" list("p", ": *u8", -1) ") -> *u8 {"
    print "  if { return f" i + 1 "(" list("p", "", -1) ") }"
    print "  let r = p" i % 30 "  loop { r = f" i + 1 "(" list("p", "", i % 30) ") } return r }"
  }
  print "routine f60(" list("p", ": *u8", -1) ") -> *u8 {"
  for (n = 1; n < 30; n++) print "  if { return p" n " + " n " }"
  print "  return p0 }"
  print "entry start(" list("p", ": *u8 at 0 mod 4", -1) ") {"
  print "  read *(f0(" list("p", "", -1) ") as *u32) }"
}' > in
expect_summary 1 '1 access: 0 safe, 0 misaligned, 1 uncertain'

# One pointer steps over 30,000 types of record, in a chain of helpers that's called once and in a
# loop. Any of those strides might be the only cause.
awk 'BEGIN {
  for (i = 0; i < 30000; i++) {
    print "packed record R" i " { a: u8, b: [u8; 6] }"
    print "routine f" i "(bytes: *u8) -> *u8 {"
    print "  let p = &(bytes as *R" i ")[1].b[2]"
    print "  read *(p + 1 as *u16)"
    print (i ? "  return f" i - 1 "(p) }" : "  return p }")
  }
  print "entry once(p: *u8 at 0 mod 4) { read *(f29999(p) + 2 as *u32) }"
  print "entry walk(p: *u8 at 0 mod 4) { loop { p = f29999(p) } }"
}' > in
expect_summary 1 '30,001 accesses: 0 safe, 30,001 misaligned, 0 uncertain'

# 100,000 blocks follow each other, and all hold the same type of record. A high limit mustn't make
# each of their steps one to try.
awk 'BEGIN {
  print "packed record Item { id: u8, value: u32 }"
  print "packed record Block { count: u8, items: [Item] }"
  print "entry start(b: *Block at 2 mod 4) {"
  for (i = 0; i < 100000; i++) print "b = &b.items[3] as *Block  read b.items[1].value"
  print "}"
}' > in
for limit in 5 1000; do
  timeout 50 "$PROGRAM" --causes $limit in > out || [ $? = 1 ]
  counts="$(grep -c 'cause' out) $(grep -c 'cause: the stride of Item is 5 bytes (line 1)' out)"
  if [ "$counts" != '100000 100000' ]; then
    echo "expected just the stride for each block, but counted: $counts"
    exit 1
  fi
done

# There are 2^40,000 ways through this entry, and 2^2,000 through a chain of helpers. They have
# every mix of offsets and strides.
awk 'function branches(i) {
  return "if { p += " i % 50 + 1 " } if { p = p as *R + " i % 13 + 1 " as *u8 }"
}
BEGIN {
  print "packed record R { a: [u8; 5] }"
  for (i = 0; i < 1000; i++) {
    print "routine f" i "(p: *u8) -> *u8 { " branches(i)
    print (i ? "  return f" i - 1 "(p) }" : "  return p }")
  }
  print "entry start(p: *u8 at 0 mod 16) { read *(f999(p) as *u64)"
  for (i = 0; i < 20000; i++) print branches(i) " read *(p as *u128)"
  print "}"
}' > in
expect_summary 1 '20,001 accesses: 0 safe, 0 misaligned, 20,001 uncertain'

# 30,000 safe callers and one that faults share a chain of 30,000 routines.
awk 'BEGIN {
  for (i = 0; i < 30000; i++) {
    print "entry e" i "(p: *u8 at 0 mod 4) { g0(p + " 4 * i + 2 ") }"
    print "routine g" i "(p: *u8) { read *(p + 2 as *u32)  g" i + 1 "(p) }"
  }
  print "routine g30000(p: *u8) {}"
  print "entry bad(p: *u8 at 0 mod 4) { g0(p + 1) }"
}' > in
expect_summary 1 '30,000 accesses: 0 safe, 0 misaligned, 30,000 uncertain'
causes=$(grep 'cause' out | sort -u | tr -d '\n')
if [ "$causes" != '  cause: a step of 1 byte  cause: a step of 2 bytes' ]; then
  echo "expected just the faulting caller's causes, but got: $causes" | cut -c 1-200
  exit 1
fi
expect_summary 0 '30,000 accesses: 30,000 safe, 0 misaligned, 0 uncertain' e29999
expect_summary 1 '30,000 accesses: 0 safe, 30,000 misaligned, 0 uncertain' bad

# 50,000 callers take the same step, each on a line of its own, before a chain of 50,000 routines.
awk 'BEGIN {
  for (i = 0; i < 50000; i++) {
    print "entry e" i "(p: *u8 at 0 mod 4) { g0(p + 1) }"
    print "routine g" i "(p: *u8) { read *(p as *u32)  g" i + 1 "(p) }"
  }
  print "routine g50000(p: *u8) {}"
}' > in
expect_summary 1 '50,000 accesses: 0 safe, 50,000 misaligned, 0 uncertain'
counts="$(grep -c 'cause: a step of 1 byte' out) $(grep -c 'there are more causes' out)"
if [ "$counts" != '250000 50000' ]; then
  echo "expected five steps for each access, and more to be promised, but counted: $counts"
  exit 1
fi

# Writes 30,000 stores to one field and as many reads of it, each read followed by the given line.
many_stores() {
  awk -v after="$1" 'BEGIN {
    print "record Buffer { data: *u8 at stored }"
    for (i = 0; i < 30000; i++) {
      print "entry put" i "(b: *Buffer at 0 mod 4, p: *u8 at 0 mod 4) {"
      print "  write b.data = p + " i " }"
      print "routine get" i "(b: *Buffer) -> *u8 { return b.data }"
      print "entry use" i "(b: *Buffer at 0 mod 4) { let p = get" i "(b)  read *(p as *u32)"
      print "  " after " }"
    }
  }' > in
}
many_stores ''
expect_summary 1 '90,000 accesses: 60,000 safe, 0 misaligned, 30,000 uncertain'
many_stores 'write b.data = p + 14'
expect_summary 1 '120,000 accesses: 90,000 safe, 0 misaligned, 30,000 uncertain'
expect_summary 1 '3 accesses: 2 safe, 0 misaligned, 1 uncertain' use7

# Each of 30,000 stores by another route counts for each of 30,000 globals.
awk 'BEGIN {
  for (i = 0; i < 30000; i++) {
    print "global g" i ": *u8 at stored"
    print "routine fill" i "(out: **u8, p: *u8) { write *out = p + " 2 * i " }"
    print "entry e" i "(p: *u8 at 0 mod 4) { fill" i "(&g" i ", p)  read *(g" i " as *u32) }"
  }
}' > in
expect_summary 1 '90,000 accesses: 60,000 safe, 0 misaligned, 30,000 uncertain'

# One pointer is handed through 50,000 globals, against the order of the source.
awk 'BEGIN {
  print "global g0: *u8 at 1 mod 4"
  for (i = 50000; i > 0; i--) {
    print "global g" i ": *u8 at stored"
    print "entry e" i "() { let p = g" i - 1 "  read *(p as *u32)  write g" i " = p + 4 }"
  }
}' > in
expect_summary 1 '150,000 accesses: 100,000 safe, 50,000 misaligned, 0 uncertain'
expect_summary 1 '3 accesses: 2 safe, 1 misaligned, 0 uncertain' e50000

# Each routine passes 30 pointers to the next twice, and one of the calls takes one more of them
# from memory. So the last routine, which stores them all, is called with every set coming round.
awk 'function list(before, after, odd,   n, out) {
  for (n = 0; n < 30; n++) out = out (n ? ", " : "") (n == odd ? "g" n : before n after)
  return out
}
BEGIN {
  for (i = 0; i < 60; i++) {
    print "routine f" i "(" list("p", ": *u8", -1) ") {"
    print "  f" i + 1 "(" list("p", "", -1) ")  f" i + 1 "(" list("p", "", i % 30) ") }"
  }
  for (n = 0; n < 30; n++) print "global g" n ": *u8 at stored"
  print "routine f60(" list("p", ": *u8", -1) ") {"
  for (n = 0; n < 30; n++) print "  write g" n " = p" n " + " n
  print "}"
  print "entry start(" list("p", ": *u8 at 0 mod 4", -1) ") {"
  print "  f0(" list("p", "", -1) ")  read *(g1 as *u32) }"
}' > in
expect_summary 1 '92 accesses: 91 safe, 0 misaligned, 1 uncertain'
