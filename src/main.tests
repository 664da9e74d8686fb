// These tests run the real main on a simulated machine.
import tasks
import server/scenarios { CommandResult, run_command, start_command, write_file }

const house = """
  meter Main
    share by area
    tolerance 5%
    reading 2026-01-01 990
    reading 2026-02-01 10 rollover 3 digits
    reading 2026-03-01 40
    apartment Flat 1  # upstairs
      area 50
      reading 2026-01-01 5
      replaced 2026-02-01 old 23 new 1
      reading 2026-03-01 30
  """

fn with_tool(scene: fn()) {
  scenarios.run(main, autostart: false, files: [("in", house)], scene)
}

fn refused(exit_code: u8, message: Str) -> CommandResult {
  CommandResult { exit_code, stderr: "meter-tree: {message}\n" }
}

test "the report covers the main meter's first reading to its last" with scenarios {
  expected = """
    Water from 2026-01-01 to 2026-03-01, in cubic meters

    Meter      Measured  Children  Unexplained
    Main         50.000    47.000        3.000  !! suspicious loss: 6%, tolerance 5%
    └─ Flat 1    47.000

    Billed to  Own use  Common use  Unexplained   Total
    Flat 1      47.000       0.000        3.000  50.000
    The owner    0.000       0.000        0.000   0.000
    In all      47.000       0.000        3.000  50.000

    Statement for Flat 1, area 50
      2026-01-01 read 5.000
      2026-02-01 read 23.000, replaced by a meter at 1.000
      2026-03-01 read 30.000
      Own use                                               47.000
      Unexplained at Main: 3.000, shared by area             3.000
      Total                                                 50.000

    Statement for the owner
      Total  0.000

    """
  with_tool(() => {
    expect run_command("in") == CommandResult { stdout: expected }
    expect run_command(each("", "-"), input: house) == CommandResult { stdout: expected }
  })
}

const readme: [u8] = embed "../README.md"
const two_flats: [u8] = embed "../examples/two-flats.txt"

test "the README shows its example's whole outline, command and report" with scenarios {
  arguments = "--invoice 250.00 examples/two-flats.txt"
  with_tool(() => {
    write_file("examples/two-flats.txt", two_flats)
    expect readme.contains(concat(["```\n", two_flats, "```\n"]))
    expect readme.contains("\ntmp/meter-tree {arguments}\n")
    printed = run_command(arguments)
    expect printed.exit_code == 0 and readme.contains("```\n{printed.stdout}```\n")
  })
}

test "--from and --to choose the period" with scenarios {
  with_tool(() => {
    january = run_command("in --to 2026-02-01").stdout
    expect january.starts_with("Water from 2026-01-01 to 2026-02-01,")
    expect january.contains("In all      18.000       0.000        2.000  20.000\n")

    february = run_command("in --from 2026-02-01").stdout
    expect february.starts_with("Water from 2026-02-01 to 2026-03-01,")
    expect february.contains("In all      29.000       0.000        1.000  30.000\n")
    expect not february.contains("2026-01-01")
    expect run_command("in --from 2026-02-01 --to 2026-03-01").stdout == february
  })
}

test "a period without readings at both ends is refused" with scenarios {
  with_tool(() => {
    expect run_command("in --from 2026-01-15")
      == refused(1, "line 1: Main has no reading on 2026-01-15")
    expect run_command("in --from 2026-03-01")
      == refused(1, "line 1: Main has no reading after 2026-03-01")
    expect run_command("in --to 2026-01-01")
      == refused(1, "line 1: Main has no reading before 2026-01-01")

    empty = run_command("in --from 2026-02-01 --to 2026-02-01")
    expect empty.exit_code == 2 and empty.stderr.contains("--from has to be before --to")
    expect run_command("in --from March").exit_code == 2
  })
}

test "--invoice is split for the period that's chosen" with scenarios {
  with_tool(() => {
    january = run_command("in --to 2026-02-01 --invoice 100.2")
    expect january.exit_code == 0
    expect january.stdout == report.write(house, to: time.Date.of(2026, 2, 1), invoice: 100.20)
    both_months = run_command("in --from 2026-01-01 --to 2026-03-01 --invoice 0")
    expect both_months.stdout.contains("  Share of the invoice of 0.00  ")
    expect run_command("--help").stdout.contains("--invoice AMOUNT")
  })
}

test "a file with tabs and CR LF is billed across the main meter's replacement" with scenarios {
  outline = """
    # The main meter was replaced in February.
    meter Main
      share by area
      reading 2026-01-01 990
      replaced 2026-02-10 old 30 rollover 3 digits new 0
      reading 2026-04-01 60
      apartment A
        area 75
        reading 2026-01-01 0
        reading 2026-04-01 55
      apartment B
        area 25
        reading 2026-01-01 0
        reading 2026-04-01 37

    """
  expected = """
    Water from 2026-01-01 to 2026-04-01, in cubic meters

    Meter  Measured  Children  Unexplained
    Main    100.000    92.000        8.000
    ├─ A     55.000
    └─ B     37.000

    Billed to  Own use  Common use  Unexplained    Total    Cost
    A           55.000       0.000        6.000   61.000  152.50
    B           37.000       0.000        2.000   39.000   97.50
    The owner    0.000       0.000        0.000    0.000    0.00
    In all      92.000       0.000        8.000  100.000  250.00

    Statement for A, area 75
      2026-01-01 read 0.000
      2026-04-01 read 55.000
      Own use                                     55.000
      Unexplained at Main: 8.000, shared by area   6.000
      Total                                       61.000
      Share of the invoice of 250.00              152.50

    Statement for B, area 25
      2026-01-01 read 0.000
      2026-04-01 read 37.000
      Own use                                     37.000
      Unexplained at Main: 8.000, shared by area   2.000
      Total                                       39.000
      Share of the invoice of 250.00               97.50

    Statement for the owner
      Total                           0.000
      Share of the invoice of 250.00   0.00

    """
  with_tool(() => {
    write_file("house.txt", outline.replace("  ", "\t").replace("\n", "\r\n"))
    expect run_command("house.txt --from 2026-01-01 --to 2026-04-01 --invoice 250.00")
      == CommandResult { stdout: expected }
  })
}

test "an invoice needs both dates if the main meter was read between them" with scenarios {
  dates = each("", " --from 2026-01-01", " --to 2026-03-01")
  with_tool(() => {
    expect run_command("in --invoice {each("0", "300")}{dates}") == refused(
      1,
      "line 1: Main has an entry on 2026-02-01, between 2026-01-01 and 2026-03-01; "
        + "give the invoice's dates with both --from and --to",
    )
  })
}

test "an invoice that isn't a plain amount is a wrong option" with scenarios {
  amount = each("12.345", "1e3", "12.340", "-5", "+5", "1,50", "€5", "1000000000000", "")
  with_tool(() => {
    wrong = run_command("in --invoice {amount}")
    expect wrong.exit_code == 2 and wrong.stdout == ""
    expect wrong.stderr.lines()[0].contains("--invoice")
  })
}

test "an option that's given twice is a wrong option" with scenarios {
  (name, first, other) = each(
    ("--invoice", "100", "200"),
    ("--from", "2026-01-01", "2026-02-01"),
    ("--to", "2026-02-01", "2026-03-01"),
  )
  again = "{name}{each(" ", "=")}{each(first, other)}"
  with_tool(() => {
    wrong = run_command("{name} {first} in {again}")
    expect wrong.exit_code == 2 and wrong.stdout == ""
    expect wrong.stderr.lines()[0].contains("{name} was given twice")
  })
}

test "a mistake in the outline gives its line, and no report" with scenarios {
  with_tool(() => {
    expect run_command("", input: house.replace(" rollover 3 digits", "")) == refused(
      1,
      "line 5: the reading is lower than the one before, 990.000; correct it, "
        + "record a replacement, or mark it as in `rollover 5 digits`",
    )
    expect run_command("", input: "meter Main\n  reading 2026-01-01 1")
      == refused(1, "line 1: Main needs at least two readings")
    write_file("latin", concat(["meter Main\n  meter K", [0xfc], "che"]))
    expect run_command("latin") == refused(1, "line 2: the line isn't UTF-8")
  })
}

test "a missing file, a wrong option and --help" with scenarios {
  with_tool(() => {
    expect run_command("x") == refused(2, "\"x\": no such file or folder")
    expect run_command("in --bogus").exit_code == 2
    expect run_command("--help").stdout.contains("usage")
  })
}

test "a reader that goes away ends the tool with 141" with scenarios {
  with_tool(() => {
    process = start_command("in")
    process.close_output()
    expect process.wait_for_exit(1m) == 141
  })
}

test "damaged input is reported on or refused, with no panic or hang" (
  position: u16,
  new_byte: u8?,
) {
  var input = copy house.bytes
  index = Int(position) % input.size
  if new_byte is some(byte) { input[index] = byte } else { input.truncate(index) }
  tasks.isolated(limits: tasks.Limits { cpu: :total(1s), memory: 1 << 28 }, () => {
    _ = report.write(input) catch e { expect 1 <= e.line <= input.count(b => b == '\n') + 1 }
  })
}
