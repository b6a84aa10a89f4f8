// These tests run the real main on a simulated machine.
import server/scenarios { CommandResult, run_command, start_command, write_file }

fn with_file(source: [u8], scene: fn()) {
  scenarios.run(main, autostart: false, () => {
    write_file("in", source)
    scene()
  })
}

test "--layout prints offsets and sizes" with scenarios {
  with_file(`packed record A { id: u8, values: [u32; 2] }`, () => {
    expect run_command("--layout in") == CommandResult {
      stdout: "A: 9 bytes, aligned to 1\n     0  id: u8\n     1  values: [u32; 2]\n",
    }
  })
}

test "bad input exits with 2, and says where it is" with scenarios {
  with_file("record A \{\n  id: u7\n}", () => {
    expect run_command("in")
      == CommandResult { exit_code: 2, stderr: "in:2:7: error: there's no type named u7\n" }
    expect run_command("x")
      == CommandResult { exit_code: 2, stderr: "aligntrace: \"x\": no such file or folder\n" }
    expect run_command("").exit_code == 2
  })
}

test "a byte-order mark, CR LF and a comment in Latin-1 are accepted" with scenarios {
  with_file(concat(["\u{feff}# ", [0xe9], "\r\nrecord A \{ id: u8 }\r\n"]), () => {
    expect run_command("--layout in").exit_code == 0
  })
}

test "a reader that goes away ends the tool with 141" with scenarios {
  with_file(`record A { id: u8 }`, () => {
    process = start_command("--layout in")
    process.close_output()
    expect process.wait_for_exit(1m) == 141
  })
}
