// The command: reads a farm from two files, and prints what the library says about it.
import cli
import io
import system
import time
import ./files
import ./milk/milk { Farm, Name, Refusal, Schedule, Time }
import ./report

// Tracks the withholding of milk, from a file of periods and a journal.
type Command =
  | status(periods: cli.File, journal: cli.File, StatusOptions)  // say when each cow is clear
  | trace(periods: cli.File, journal: cli.File, TraceOptions)    // name the affected collections

data StatusOptions {
  at: time.Timestamp?,  // ask about this time, and not now
  cow: Text?,           // ask about this cow alone
}

data TraceOptions {
  entry: Text?,  // follow this dose or birth alone
}

Command is cli.Cli
StatusOptions is cli.Cli { at as "--at TIME", cow as "--cow NAME" }
TraceOptions is cli.Cli { entry as "--entry ID" }

// What the two files say, once they've been checked.
type Loaded { farm: Farm, schedule: Schedule? }

// A mistake in a file or in the question.
type Mistake { message: Text }

// The entries name cows who aren't in the herd. There's a line for each.
type OutsideHerd { lines: List<Text> }

// If the periods file lists a herd, no answer is printed while an entry names a cow outside it.
claim before io.write_stdout(_) {
  last files.read_periods returned setup
    and last load returned loaded
    and is_all_listed(loaded.farm, setup.herd)
}

// No answer is printed for a farm with no entries, whatever the question.
claim before io.write_stdout(_) { last load returned loaded and loaded.farm.entries.size > 0 }

// There's no other way to print an answer. The `cli` calls print only the help and usage.
claim never uses Stdout except [io.write_stdout, cli.read, cli.report]

spec fn is_all_listed(farm: Farm, herd: Set<Name>?) -> Bool {
  every cow: Name {
    if herd is some(listed) and farm.names_cow(cow) { listed.has(cow) }
  }
}

fn load(periods: cli.File, journal: cli.File) -> Loaded {
  var farm = Farm()
  setup = files.read_periods(io.read_text(periods.path()), edit farm) catch files.BadLine(bad) {
    fail Mistake { message: "{periods.text()}:{bad.number}: {bad.message}" }
  }

  files.read_journal(io.read_text(journal.path()), edit farm) catch files.BadLine(bad) {
    fail Mistake { message: "{journal.text()}:{bad.number}: {bad.message}" }
  }

  // Otherwise a failed export would pass for a clean farm.
  if farm.entries.is_empty() { fail Mistake { message: "the journal has no entries" } }

  if setup.herd is some(listed) {
    lines = farm.unlisted(listed).map(each => "milk: {report.unlisted_text(farm, each)}")
    if not lines.is_empty() { fail OutsideHerd { lines } }
  }

  for cow in farm.never_milked() {
    io.print_error("milk: warning: {cow} is in no milking, so check how her name is spelled")
  }

  for id in farm.future_entries(Clock.now()) {
    io.print_error("milk: warning: {report.future_text(farm, id)}")
  }

  Loaded { farm, schedule: setup.schedule }
}

fn answer_status(loaded: Loaded, options: StatusOptions) -> Text {
  Loaded { farm, schedule } = loaded
  at = Time.of(options.at?.moment() else Clock.now())
    else fail Mistake { message: "the time isn't in the years 0 to 9999" }
  typed = options.cow
    else return farm.herd_status(at)
      .map(((cow, status)) => report.status_text(cow, status, schedule))
      .join("")

  // Otherwise a slip in her name would get the answer "clear".
  cow = Name(typed)
  if not farm.cows().has(cow) { fail Mistake { message: "no entry names the cow {cow}" } }
  report.status_text(cow, farm.status(cow, at), schedule)
}

fn answer_trace(farm: Farm, options: TraceOptions) -> Text {
  trace = if options.entry is some(id) { farm.trace_entry(Name(id)) } else { farm.trace() }

  // Milk that's listed under such a truck could still be dumped.
  now = Clock.now()
  for truck in trace.loads.map(load => load.collection).filter(each => each.at > now) {
    io.print_error(
      "milk: warning: collection {truck.id} hasn't come yet, so its milk may still be in the tank"
    )
  }

  report.trace_text(trace)
}

fn answer(command: Command) -> Text {
  match command {
    :status(periods, journal, options) => answer_status(load(periods, journal), options)
    :trace(periods, journal, options) => answer_trace(load(periods, journal).farm, options)
  }
}

fn main() -> u8 {
  // Otherwise `--entry d1 --entry d2` would trace d2 alone, and pass for the answer to both.
  command = cli.read<Command>("milk", reject_repeats: true) catch e { return cli.report(e) }
  text = answer(command) catch e {
    return match e {
      Mistake(mistake) => io.report(1, "milk: {system.unquoted_line(mistake.message)}")
      OutsideHerd(outside) => {
        for line in outside.lines { io.print_error(line) }
        1
      }
      Refusal(refusal) => io.report(1, "milk: {system.unquoted_line("{refusal}")}")
      io.Error(error) => io.report(2, "milk: {error}")
    }
  }

  io.write_stdout(text) catch e { return io.report(3, "milk: output was lost: {e}") }
  0
}
