// Reads a printed report back, and checks it against a model's addresses.
import server/scenarios { run_command }
import ../generators/descriptions

fn label_for(addresses: [Int], width: Int) -> Str {
  faults = addresses.count(address => address % width != 0)
  if faults == 0 { "safe" } else if faults == addresses.size { "misaligned" } else { "uncertain" }
}

// Reads the remainders back from words such as "4 bytes at 1, 2 or 3 mod 4".
fn printed_remainders(words: Str, width: Int) -> List<Int> {
  if width == 1 and words == "1 byte" or words == "{width} bytes at any address" {
    return List.filled_by(width, remainder => remainder)
  }

  listed = words.trim_prefix("{width} bytes at ").trim_suffix(" mod {width}").replace(" or ", ", ")
  listed.split_text(", ").map(number => number.to_int() else panic("can't read {words}"))
}

// Makes the accesses that an `instead` line lists, and returns the bytes that they touch, in order.
fn follow_suggestion(line: Str, direction: Str, address: Int) -> List<Int> {
  pieces = line.strip_prefix("  instead: {direction} u") else panic("can't read {line}")
  var touched = List<Int>()
  for piece in pieces.split_text(", u") {
    (bits, some(offset)) = piece.cut_text(" at +") else panic("can't read {piece}")
    expect bits is "8" | "16" | "32" | "64"
    size = (bits.to_int() else panic("can't read {piece}")) / 8
    start = address + (offset.to_int() else panic("can't read {piece}"))
    expect start % size == 0
    touched.append(List.filled_by(size, byte => start + byte))
  }

  touched
}

// The lines of a report, in one list for each access and one for the summary.
pub fn paragraphs(report: Str) -> List<List<Str>> {
  var found = List<List<Str>>()
  for line in report.lines() {
    if not line.starts_with(" ") { found.push([]) }
    found[found.size - 1].push(line)
  }

  found
}

fn expect_paragraph(lines: [Str], access: descriptions.Access, addresses: [Int]) {
  width = access.width
  label = label_for(addresses, width)
  (heading, some(place)) = lines[0].cut_last('(') else panic("can't read {lines[0]}")
  expect heading == "in:{access.line}: {label}: {access.direction} {access.text} "
  expect printed_remainders(place.trim_suffix(")"), width)
    == Set.of(addresses.map(address => address % width)).keys().sorted()
  if label == "safe" {
    expect lines.size == 1
    return
  }

  expect lines[1].starts_with("  cause: ")
  for address in addresses {
    expect follow_suggestion(lines[lines.size - 1], access.direction, address)
      == List.filled_by(width, byte => address + byte)
  }
}

// Runs the command, which has to report just these accesses, at these addresses.
pub fn expect_report(arguments: Str, accesses: [descriptions.Access], addresses: [List<Int>]) {
  labels =
    List.filled_by(accesses.size, number => label_for(addresses[number], accesses[number].width))
  result = run_command(arguments)
  expect result.exit_code == if labels.all(label => label == "safe") { 0 } else { 1 }
  printed = paragraphs(result.stdout)
  expect printed.size == labels.size + 1
  for number, access in accesses { expect_paragraph(printed[number], access, addresses[number]) }

  counts =
    ["safe", "misaligned", "uncertain"].map(kind => "{labels.count(label => label == kind)} {kind}")
  expect printed[labels.size]
    == ["{labels.size.with_noun("access", "accesses")}: {counts.join(", ")}"]

  brief = run_command("--problems {arguments}")
  expect brief.exit_code == result.exit_code
  expect paragraphs(brief.stdout) == printed.filter(lines => not lines[0].contains(": safe: "))
}
