// Why a command fails, and how it tells the user.
import io
import system

pub table Cause | exit_code: u8 {
  over_limit    | 1
  bad_input     | 2
  write_failed  | 3
}

pub data Failure { cause: Cause, message: Text }

pub fn bad_input(take message: Text) -> Failure { Failure { cause: :bad_input, message } }

pub fn Failure.report(self) -> u8 {
  io.report(@cause.exit_code, "rainpack: {system.unquoted_line(@message)}")
}
