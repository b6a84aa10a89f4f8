// Asks how accesses are labeled.
import ./judgments { Judgment, judge }

const records = `
  packed record Item { value: u32, id: u8 }
  packed record Frame {
    kind: u8, length: u16, flags: u8, items: [Item; 3], one: [Item; 1], check: u8
  }
  `

// The verdicts with spaces between them.
fn joined(findings: [Judgment]) -> Text { findings.map(finding => finding.verdict.name).join(" ") }

pub fn verdicts(routines: Str) -> Text { joined(judge("{records} {routines}")) }

// The verdicts of the accesses through a cast to u32, which leaves out those of the pointers.
pub fn word_verdicts(source: Str, entry: Str? = none) -> Text {
  joined(judge(source, entry: entry).filter(finding => finding.access.text.contains("as *u32")))
}
