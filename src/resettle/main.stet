// The command that drives the library. It reads records as JSON, and prints the resettlement.
import cli
import fleet { EarlierRefusal, Records, Refusal, Resettlement }
import io
import json
import system
import ./report

// Resettles printers' pooled page allowances, and prints each customer's credit.
data Options {
  records: cli.FileOrDash,  // contracts, counters, history and corrections, as JSON
  billed: List<cli.File>,   // the records of an earlier resettlement; give each one, oldest first
  detail: Bool,             // also show each group's rebuilt periods, and each machine's pages
  json: Bool,               // print everything, as JSON
}

Options is cli.Cli { records as "RECORDS" }

type BadFile { message: Text }
type LostOutput { cause: io.Error }

// Unknown fields are refused, since a misspelled "corrections" would quietly credit nobody.
fn read_records(name: Str, path: Path?) -> Records {
  contents = io.reader_or_stdin(path).read_all() catch e { fail BadFile { message: "{e}" } }
  json.decode_strict<Records>(contents) catch e { fail BadFile { message: "{name}: {e}" } }
}

fn render(resettlement: Resettlement, options: Options) -> Text {
  if options.json { return json.encode(resettlement) + "\n" }

  rebuilt = resettlement.rebuilt
  var tables: List<Text> = [report.credits(resettlement.credits)]
  if options.detail { tables += [report.pools(rebuilt), report.machines(rebuilt)] }
  if report.unsettled(rebuilt) is some(warning) { tables.push(warning) }
  if report.recounted(resettlement.recounted) is some(warning) { tables.push(warning) }
  if report.shifted(resettlement.shifted) is some(warning) { tables.push(warning) }
  if report.reassigned(resettlement.reassigned) is some(warning) { tables.push(warning) }
  if report.unread(resettlement.unread) is some(warning) { tables.push(warning) }
  tables.join("\n")
}

fn resettle_files(options: Options) -> Resettlement {
  latest = read_records(options.records.text(), options.records.path())
  earlier = options.billed.map(file => read_records(file.text(), file.path()))
  fleet.resettle_after(earlier, latest)
}

fn run(options: Options) {
  resettlement = resettle_files(options)
  io.write_stdout(render(resettlement, options)) catch cause { fail LostOutput { cause } }
}

fn report_error(exit_code: u8, message: Str) -> u8 {
  io.report(exit_code, "resettle: {system.unquoted_line(message)}")
}

fn main() -> u8 {
  options = cli.read<Options>("resettle") catch e { return cli.report(e) }
  run(options) catch failure {
    return match failure {
      Refusal(refusal) => report_error(1, "{refusal}")
      EarlierRefusal(refused) =>
        report_error(1, "{options.billed[refused.position - 1].text()}: {refused.cause}")
      BadFile(bad) => report_error(2, bad.message)
      LostOutput(lost) => report_error(3, "the output is incomplete: {lost.cause}")
    }
  }

  0
}
