// How a command ends. One that can't finish fails with `Mistakes` if its input is at fault, or else
// with `LostOutput`, and main reports either.

pub table Outcome | exit_code: u8 {
  clean           | 0
  flagged         | 1
  bad_input       | 2
  lost_output     | 3
}

// Something couldn't be saved or printed.
pub data LostOutput { message: Text }

pub fn LostOutput.because(reason: Str) -> LostOutput {
  LostOutput { message: "output was lost: {reason}" }
}
