// README.md's examples run as it shows them.
import server/scenarios { run_command }
import /src/main { with_file }

const readme: [u8] = embed "../../README.md"
const samples: [u8] = embed "../../examples/samples.align"
const ring: [u8] = embed "../../examples/ring.align"

// Whether these lines are the whole of one indented block.
fn is_shown(text: Str) -> Bool {
  lines = text.lines().map(line => if line.is_empty() { "" } else { "    {line}" })
  readme.contains("\n\n{lines.join("\n")}\n\n")
}

test "README.md shows each example's description, its command and its whole output" with scenarios {
  (source, file, options) = each(
    (samples, "examples/samples.align", ""),
    (ring, "examples/ring.align", "--problems "),
    (ring, "examples/ring.align", "--entry refill "),
  )

  expect is_shown(source.utf8_lossy())
  expect readme.contains("    out/aligntrace {options}{file}\n")
  with_file(source, name: file, () => { expect is_shown(run_command("{options}{file}").stdout) })
}
