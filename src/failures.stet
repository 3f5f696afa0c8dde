// Why a run stops: what its user is told, and the exit code.

pub table Cause | exit_code: u8 {
  bad_input     | 1
  bad_request   | 2
  write_failed  | 3
}

pub data Failure { cause: Cause, message: Text }

pub fn bad_input(message: Str) -> Failure { Failure { cause: :bad_input, message } }
pub fn bad_request(message: Str) -> Failure { Failure { cause: :bad_request, message } }
pub fn write_failed(message: Str) -> Failure { Failure { cause: :write_failed, message } }
