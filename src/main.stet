// The command that drives the library: it reads a building's bills as JSON, and prints the shares.
import cli
import decimal { Places }
import io
import json
import system
import ./billing
import ./building { Building }
import ./report
import ./settling

// Divides a building's water bill among its households.
data Options {
  file: cli.FileOrDash,  // the building, as JSON, or - for standard input
  household: Text?,      // print only this household's share
  settle: Bool,          // read a list of bills, oldest first, and settle estimates in the last
  json: Bool,            // print JSON, with money in the smallest coin
  places: Places = 2,    // how many decimal places the currency has
}

Options is cli.Cli { file as "FILE", household as "--for NAME" }

// Prints the message on standard error, with any control characters escaped, and returns the code.
fn report_error(exit_code: u8, message: Str) -> u8 {
  io.report(exit_code, "one-meter: {system.unquoted_line(message)}")
}

// Whether the input as a whole is the wrong kind of value, and opens with `bracket`.
fn has_wrong_opener(bracket: u8, input: [u8], error: json.Error) -> Bool {
  error.path.is_empty()
    and error.has_wrong_form()
    and error.offset is some(at)
    and input[at] == bracket
}

fn describe_in_bill(error: json.Error, input: [u8]) -> Text {
  if has_wrong_opener('[', input, error) {
    return "the input is a list of bills, and not one bill, so add --settle"
  }

  "{error}"
}

// Names the bill in place of its index, so that "[1].tariff" becomes bill 2's "tariff".
fn describe_in_list(error: json.Error, input: [u8]) -> Text {
  if has_wrong_opener('{', input, error) {
    return "the input is one bill, and not a list of bills, so leave out --settle"
  }

  (index, some(rest)) = error.logged_path().cut(']') else return "{error}"
  at = index.trim_prefix("[").to_int() else panic("a path into a list starts with an index")
  field = if rest.is_empty() { "" } else { "\"{rest.trim_prefix(".")}\": " }
  "bill {at + 1}: {field}{error.reason}"
}

fn main() -> u8 {
  options = cli.read<Options>("one-meter", reject_repeats: true) catch e { return cli.report(e) }
  input = io.reader_or_stdin(options.file.path()).read_all() catch e {
    return report_error(2, "{e}")
  }

  statement = if options.settle {
    bills = json.decode_strict<List<Building>>(input) catch e {
      return report_error(1, describe_in_list(e, input))
    }

    settling.settle(bills) catch e { return report_error(1, "{e}") }
  } else {
    building = json.decode_strict<Building>(input) catch e {
      return report_error(1, describe_in_bill(e, input))
    }

    billing.divide(building) catch e { return report_error(1, "{e}") }
  }

  output = if options.household is some(name) {
    share = statement.share_of(name) else return report_error(1, "no household is named {name}")
    if options.json {
      "{json.encode(share)}\n"
    } else {
      report.slip(statement, share, options.places)
    }
  } else if options.json {
    "{json.encode(statement)}\n"
  } else {
    report.overview(statement, options.places)
  }

  io.with_stdout(add => add(output)) catch e {
    return report_error(3, "the output is incomplete: {e}")
  }

  0
}
