// The command's input, output and options, on a simulated machine. tests/ has the other rules.
import random
import server/scenarios { CommandResult, run_command, start_command, write_file }
import ./tests/generators/descriptions { Description }
import ./tests/helpers/commands { refusal, run_on }

// Plays the scene on a machine that has the command, and one file.
pub fn with_file(source: [u8], name: Str = "in", scene: fn()) {
  scenarios.run(main, autostart: false, () => {
    write_file(name, source)
    scene()
  })
}

const modem: [u8] = embed "../examples/modem.align"
const modem_report: [u8] = embed "../examples/modem.out"

test "the modem example prints modem.out" with scenarios {
  with_file(modem, name: "modem.align", () => {
    expect run_command("modem.align")
      == CommandResult { exit_code: 1, stdout: modem_report.utf8_lossy() }
  })
}

// What's put in is mostly punctuation and digits, so that much of the damaged text still parses.
test "damaged input is judged or refused, and never causes a panic" (edits: List<(u16, u8)>)
    with scenarios {
  replacements = "*&.[]()+-=;:,019 \n#xé".bytes
  var damaged = copy modem
  for (position, choice) in edits.first_items(3) {
    damaged[Int(position) % damaged.size] = replacements[Int(choice) % replacements.size]
  }

  with_file(damaged, () => {
    result = run_command("in")
    if result.stdout.is_empty() {
      expect result.exit_code == 2 and result.stderr.lines().size == 1
      expect result.stderr.starts_with("in:")
    } else {
      expect result.exit_code == if result.stdout.contains("instead:") { 1 } else { 0 }
    }
  })
}

test "bad input exits with 2, and says where it is" with scenarios {
  with_file("record A \{\n  id: u7\n}", () => {
    expect run_command("in") == refusal("in:2:7: error: there's no type named u7")
    expect run_command("x") == refusal("aligntrace: \"x\": no such file or folder")
    expect run_command("").exit_code == 2
  })
}

test "a byte-order mark, CR LF and a comment in Latin-1 are accepted" with scenarios {
  with_file(concat(["\u{feff}# ", [0xe9], "\r\nrecord A \{ id: u8 }\r\n"]), () => {
    expect run_command("--layout in").exit_code == 0
  })
}

test "a comment ends at a CR that has no LF after it" with scenarios {
  with_file("# The receive path.\rentry e(p: *u16 at 1 mod 2) \{\r  read *p\r}\r", () => {
    result = run_command("in")
    expect result.stdout.lines()[0] == "in:3: misaligned: read *p (2 bytes at 1 mod 2)"
    expect result.exit_code == 1
  })
}

test "the report is the same however the lines end, and whatever comments they have" (seed: u32)
    with scenarios {
  set_time_limit(120s)
  source = Description.new(seed).source
  var rng = random.new(seed), saved = ""
  for line in source.lines() {
    // The space keeps one line's CR apart from the next one's LF.
    saved.add(line + [" ", " # note"][rng.below(2)] + ["\n", "\r\n", "\r"][rng.below(3)])
  }

  with_file(source, () => {
    expected = run_command("in")
    write_file("in", saved)
    expect run_command("in") == expected
  })
}

test "a reader that goes away ends the tool with 141" with scenarios {
  with_file(`record A { id: u8 }`, () => {
    process = start_command("--layout in")
    process.close_output()
    expect process.wait_for_exit(1m) == 141
  })
}

test "a second --causes is refused" with scenarios {
  source = `entry e(p: *u32 at 0 mod 4) { read *p }`
  expect run_on(source, "--causes 1 --causes 2")
    == refusal("aligntrace: --causes was given twice (see --help)")
}
