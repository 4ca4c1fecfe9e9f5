// The ways that a run can fail, and how each is reported.
import io
import system

pub type Failure = too_few(Text) | bad_input(Text) | lost_output(Text)

// Prints the message, and returns the exit code.
pub fn Failure.report(self) -> u8 {
  match self {
    :too_few(message) => report_with(1, message)
    :bad_input(message) => report_with(2, message)
    :lost_output(message) => report_with(3, message)
  }
}

fn report_with(exit_code: u8, message: Str) -> u8 {
  io.report(exit_code, "weave: {system.unquoted_line(message)}")
}
