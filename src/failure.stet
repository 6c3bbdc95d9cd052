// Why the command stops early, and the exit code that it then gives.

pub table Problem | exit_code: u8 {
  mistake_in_game | 1
  bad_input       | 2
  output_lost     | 3
}

pub data Failure { problem: Problem, message: Text }
