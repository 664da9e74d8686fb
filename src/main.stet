// The command line, the streams and the exit codes.
import cli
import io
import system
import time
import ./amounts { Money }
import ./report

// Reads an outline of a building's water meters, from FILE or standard input. Prints the tree of
// meters with its losses, and a statement for each apartment and for the owner.
data Options {
  file: cli.FileOrDash?,
  from: time.Date?,   // start at this day's readings, and not at the main meter's first
  to: time.Date?,     // end at this day's readings, and not at the main meter's last
  invoice: Invoice?,  // split the utility's invoice for the period, such as 812.40
} where is_in_order(from, to), "--from has to be before --to"

Options is cli.Cli {
  file as "FILE", from as "--from DATE", to as "--to DATE", invoice as "--invoice AMOUNT"
}

// This has its own reader, since Decimal's would take signs and exponents.
data Invoice { amount: Money }

Invoice is Shown {
  fn text(self) -> Text { "{@amount}" }
}

Invoice is FromText {
  misfit = "must be a plain number from 0 to 999999999999.99, with at most two decimal places"

  fn read(text: Str) -> Invoice? { Invoice { amount: try amounts.parse_money(text) } }
}

fn is_in_order(from: time.Date?, to: time.Date?) -> Bool {
  if from is some(start) and to is some(end) { start < end } else { true }
}

fn read_input(file: cli.FileOrDash?) -> List<u8> {
  // A read that breaks off never passes for a shorter outline.
  claim if succeeds { last io.Reader.read_all returned whole and result == whole }

  reader = io.reader_or_stdin(file?.path())
  reader.read_all()
}

// Prints the message on standard error, with any control characters escaped, and returns the code.
fn report_error(exit_code: u8, message: Str) -> u8 {
  io.report(exit_code, "meter-tree: {system.unquoted_line(message)}")
}

// Prints the help, or says what's wrong with the options.
fn explain_options(reason: cli.Error) -> u8 {
  exit_code = cli.report(reason)
  if Stdout.flush() is :failed(_) { return report_error(3, "the output is incomplete") }
  exit_code
}

fn main() -> u8 {
  // An outline with a mistake gives no bills, and a report that was lost never counts as a success.
  claim before io.with_stdout(_) { report.write returned _ }
  claim if read_input failed _ { result == 2 }
  claim if report.write failed _ { result == 1 }
  claim if io.with_stdout failed _ { result == 3 }
  claim if result == 0 {
    after report.write(_, _, _, _) returned _ { io.with_stdout returned _ }
  }

  // The report is made from all that was read, for the dates and the invoice that were asked for.
  claim before report.write(outline, from, to, invoice) {
    last read_input returned whole
      and last cli.read<Options> returned asked
      and outline == whole
      and from == asked.from
      and to == asked.to
      and invoice == asked.invoice?.amount
  }

  claim never uses Stdout except [io.with_stdout, cli.read, cli.report, Stdout.flush]

  options = cli.read<Options>("meter-tree", reject_repeats: true, prints_help: false) catch e {
    return explain_options(e)
  }

  input = read_input(options.file) catch e { return report_error(2, "{e}") }
  output = report.write(input, options.from, options.to, options.invoice?.amount) catch e {
    return report_error(1, "line {e.line}: {e.message}")
  }

  io.with_stdout(add => add(output)) catch e {
    return report_error(3, "the output is incomplete: {e}")
  }

  0
}
