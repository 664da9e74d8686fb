// These tests run the real main on a simulated machine.
import tasks
import server/scenarios { CommandResult, run_command, start_command, write_file }

const house = """
  meter Main
    share by area
    tolerance 5%
    reading 2026-01-01 990
    reading 2026-02-01 10 rollover 3 digits
    reading 2026-03-01 40
    apartment Flat 1  # upstairs
      area 50
      reading 2026-01-01 5
      replaced 2026-02-01 old 23 new 1
      reading 2026-03-01 30
  """

fn with_tool(scene: fn()) {
  scenarios.run(main, autostart: false, files: [("in", house)], scene)
}

fn refused(exit_code: u8, message: Str) -> CommandResult {
  CommandResult { exit_code, stderr: "meter-tree: {message}\n" }
}

test "the report covers the main meter's first reading to its last" with scenarios {
  expected = """
    Water from 2026-01-01 to 2026-03-01, in cubic meters

    Meter      Measured  Children  Unexplained
    Main         50.000    47.000        3.000  !! suspicious loss: 6%, tolerance 5%
    └─ Flat 1    47.000

    Billed to  Own use  Common use  Unexplained   Total
    Flat 1      47.000       0.000        3.000  50.000
    The owner    0.000       0.000        0.000   0.000
    In all      47.000       0.000        3.000  50.000

    Statement for Flat 1, area 50
      2026-01-01 read 5.000
      2026-02-01 read 23.000, replaced by a meter at 1.000
      2026-03-01 read 30.000
      Own use                                               47.000
      Unexplained at Main: 3.000, shared by area             3.000
      Total                                                 50.000

    Statement for the owner
      Total  0.000

    """
  with_tool(() => {
    expect run_command("in") == CommandResult { stdout: expected }
    expect run_command(each("", "-"), input: house) == CommandResult { stdout: expected }
  })
}

test "a mistake in the outline gives its line, and no report" with scenarios {
  with_tool(() => {
    expect run_command("", input: house.replace(" rollover 3 digits", "")) == refused(
      1,
      "line 5: the reading is lower than the one before, 990.000; correct it, "
        + "record a replacement, or mark it as in `rollover 5 digits`",
    )
    expect run_command("", input: "meter Main\n  reading 2026-01-01 1")
      == refused(1, "line 1: Main needs at least two readings")
    write_file("latin", concat(["meter Main\n  meter K", [0xfc], "che"]))
    expect run_command("latin") == refused(1, "line 2: the line isn't UTF-8")
  })
}

test "a missing file, a wrong option and --help" with scenarios {
  with_tool(() => {
    expect run_command("x") == refused(2, "\"x\": no such file or folder")
    expect run_command("in --bogus").exit_code == 2
    expect run_command("--help").stdout.contains("usage")
  })
}

test "a reader that goes away ends the tool with 141" with scenarios {
  with_tool(() => {
    process = start_command("in")
    process.close_output()
    expect process.wait_for_exit(1m) == 141
  })
}

test "damaged input is reported on or refused, with no panic or hang" (
  position: u16,
  new_byte: u8?,
) {
  var input = copy house.bytes
  index = Int(position) % input.size
  if new_byte is some(byte) { input[index] = byte } else { input.truncate(index) }
  tasks.isolated(limits: tasks.Limits { cpu: :total(1s), memory: 1 << 28 }, () => {
    _ = report.write(input) catch e { expect 1 <= e.line <= input.count(b => b == '\n') + 1 }
  })
}
