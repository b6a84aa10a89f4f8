// Puts results into words.
import scan
import ./analysis { Finding }
import ./layout { Types }
import ./syntax
import ./verdict { Verdict }

// Lists each record's size, and where its fields are.
pub fn layouts(types: Types) -> Text {
  var out = ""
  for record in types.records {
    extent = record.extent else panic("every record has been laid out")
    out.add("{record.name.text}: {extent.size.with_noun("byte", "bytes")}, ")
    out.add("aligned to {extent.alignment}\n")
    for name, field in record.fields {
      out.add("{"{field.offset}".pad_start(6)}  {name}: {types.name(field.held)}\n")
    }
  }

  out
}

pub data Report { file_name: Str, lines: scan.LineIndex }

// The first line begins as a compiler's message does, so that an editor can jump to it.
pub fn Report.add_finding(self, edit out: Text, finding: Finding) {
  access = finding.access
  out.add("{@file_name}:{@lines.line_at(access.at)}: {finding.verdict.name}: ")
  out.add("{access.direction.name} {syntax.on_one_line(access.text)} ({whereabouts(finding)})\n")
  if finding.verdict is :safe { return }

  pieces = verdict.split(finding.addresses, access.width)
    .map(piece => "u{piece.width * 8} at +{piece.offset}")
  out.add("  instead: {access.direction.name} {pieces.join(", ")}\n")
}

fn whereabouts(finding: Finding) -> Text {
  width = finding.access.width
  if width == 1 { return "1 byte" }
  possible = finding.addresses.modulo(width).map(remainder => "{remainder}")
  if possible.size == width { return "{width} bytes at any address" }
  "{width} bytes at {alternatives(possible)} mod {width}"
}

fn alternatives(words: [Text]) -> Text {
  last = words.size - 1
  if last == 0 { words[0] } else { "{words[..last].join(", ")} or {words[last]}" }
}

pub fn summary(findings: [Finding]) -> Text {
  counts =
    Verdict.all.map(kind => "{findings.count(finding => finding.verdict == kind)} {kind.name}")
  "{findings.size.with_noun("access", "accesses")}: {counts.join(", ")}\n"
}
