// The one way that tests run the real main, on a simulated machine. The cases of each rule are in
// a file of their own in cases/, and comparisons.tests tries files that are drawn at random.
import server/scenarios { CommandResult, move_clock, run_command }

// What the clock reads, unless a case gives another time. Some cases have entries that are later.
pub const today = Moment.from_seconds(1_799_193_600)  // 2027-01-06T00:00:00Z

// Runs the command on a new machine, whose only files are "periods" and "journal".
pub fn run(command: Str, periods: [u8], journal: [u8], clock: Moment = today) -> CommandResult {
  var result = CommandResult {}
  scenarios.run(main, autostart: false, files: [("periods", periods), ("journal", journal)], () => {
    // The simulated clock goes by whole milliseconds, so this puts it in the right one.
    move_clock(Duration.from_ms(clock.ms() - Clock.now().ms()))
    result = run_command(command)
  })

  result
}

pub fn prints(text: Str) -> CommandResult { CommandResult { stdout: "{text}\n" } }

pub fn refuses(exit_code: u8, message: Str) -> CommandResult {
  CommandResult { exit_code, stderr: "milk: {message}\n" }
}
