// The exit codes other than 0, and the messages that go with them.
import io
import system

pub const nothing_found: u8 = 1
pub const failed: u8 = 2
const closed_pipe: u8 = 141  // what a shell reports for a program that SIGPIPE ends

pub fn complain(message: Str) -> u8 { io.report(failed, "shapes: {system.unquoted_line(message)}") }

pub fn report_lost_output(error: io.Error, message: Str) -> u8 {
  if error.reason is :closed { closed_pipe } else { complain("{message}: {error.unquoted()}") }
}
