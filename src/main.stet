// The command: reads a farm from two files, and prints what the library says about it.
import cli
import io
import system
import time
import ./files
import ./milk/milk { Collection, Farm, Name, Refusal, Schedule, Time, Trace }
import ./report

// Tracks the withholding of milk, from a file of periods and a journal.
type Command =
  | status(periods: cli.File, journal: cli.File, StatusOptions)  // say when each cow is clear
  | trace(periods: cli.File, journal: cli.File, TraceOptions)    // name the affected collections

data StatusOptions {
  at: time.Timestamp?,  // ask about this time, and not now
  cow: Text?,           // ask about this cow alone
}

data TraceOptions {
  entry: Text?,  // follow this dose or birth alone
}

Command is cli.Cli
StatusOptions is cli.Cli { at as "--at TIME", cow as "--cow NAME" }
TraceOptions is cli.Cli { entry as "--entry ID" }

// What the two files say.
type Records { farm: Farm, setup: files.Setup }

// What's wrong with a file or with the question, with a line for each thing.
type Mistake { lines: List<Text> }

// If the periods file lists a herd, no answer is printed while an entry names a cow outside it.
claim before io.write_stdout(_) {
  last files.read_periods returned setup
    and last read_records returned records
    and is_all_listed(records.farm, setup.herd)
}

// No answer is printed for a farm with no entries, whatever the question.
claim before io.write_stdout(_) {
  last read_records returned records and records.farm.entries.size > 0
}

// There's no other way to print an answer. The `cli` calls print only the help and usage.
claim never uses Stdout except [io.write_stdout, cli.read, cli.report]

spec fn is_all_listed(farm: Farm, herd: Set<Name>?) -> Bool {
  every cow: Name {
    if herd is some(listed) and farm.names_cow(cow) { listed.has(cow) }
  }
}

fn read_records(command: Command) -> Records {
  (periods, journal) = match command {
    :status(first, second, _) | :trace(first, second, _) => (first, second)
  }

  var farm = Farm()
  setup = files.read_periods(io.read_text(periods.path()), edit farm) catch files.BadLine(bad) {
    fail Mistake { lines: [report.bad_line_text(periods.text(), bad)] }
  }

  files.read_journal(io.read_text(journal.path()), edit farm) catch files.BadLine(bad) {
    fail Mistake { lines: [report.bad_line_text(journal.text(), bad)] }
  }

  Records { farm, setup }
}

// Refuses records that could be read, but for which no answer could be trusted.
fn check_records(records: Records) {
  Records { farm, setup } = records

  // Otherwise a failed export would pass for a clean farm.
  if farm.entries.is_empty() { fail Mistake { lines: [report.empty_journal_text] } }

  if setup.herd is some(listed) {
    lines = farm.unlisted(listed).map(each => report.unlisted_text(farm, each))
    if not lines.is_empty() { fail Mistake { lines } }
  }
}

fn answer_status(farm: Farm, schedule: Schedule?, options: StatusOptions) -> Text {
  at = Time.of(options.at?.moment() else Clock.now())
    else fail Mistake { lines: [report.bad_time_text] }
  typed = options.cow
    else return farm.herd_status(at)
      .map(((cow, status)) => report.status_text(cow, status, schedule))
      .join("")

  // Otherwise a slip in her name would get the answer "clear".
  cow = Name(typed)
  if not farm.cows().has(cow) { fail Mistake { lines: [report.unknown_cow_text(cow)] } }
  report.status_text(cow, farm.status(cow, at), schedule)
}

// Milk that's listed under such a truck could still be dumped.
fn trucks_to_come(trace: Trace, now: Moment) -> List<Collection> {
  trace.loads.map(load => load.collection).filter(truck => truck.at > now)
}

// Every warning is given here. The first two come even if the question is then refused.
fn answer(command: Command) -> Text {
  records = read_records(command)
  check_records(records)

  farm = records.farm
  for cow in farm.never_milked() { say(report.never_milked_warning(cow)) }
  for id in farm.future_entries(Clock.now()) { say(report.future_warning(farm, id)) }

  match command {
    :status(_, _, options) => answer_status(farm, records.setup.schedule, options)
    :trace(_, _, options) => {
      trace = if options.entry is some(id) { farm.trace_entry(Name(id)) } else { farm.trace() }
      for truck in trucks_to_come(trace, Clock.now()) { say(report.to_come_warning(truck)) }
      report.trace_text(trace)
    }
  }
}

// Writes one line to standard error, with any control characters escaped.
fn say(message: Str) { Log.line("milk: {system.unquoted_line(message)}") }

// Says why there's no answer, and returns the exit code.
fn stop(exit_code: u8, lines: [Text]) -> u8 {
  for line in lines { say(line) }
  exit_code
}

fn main() -> u8 {
  // Otherwise `--entry d1 --entry d2` would trace d2 alone, and pass for the answer to both.
  command = cli.read<Command>("milk", reject_repeats: true) catch e { return cli.report(e) }
  text = answer(command) catch e {
    return match e {
      Mistake(mistake) => stop(1, mistake.lines)
      Refusal(refusal) => stop(1, ["{refusal}"])
      io.Error(error) => stop(2, ["{error}"])
    }
  }

  io.write_stdout(text) catch e { return stop(3, [report.lost_output_text(e)]) }
  0
}
