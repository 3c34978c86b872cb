// Why a run stops without a plan: the message that it prints, and its exit code.
import cli
import io
import ./problem { Problem }

pub table Reason | exit_code: u8 {
  refused        | 1
  unreadable     | 2
  not_saved      | 3
}

pub data Failure { reason: Reason, message: Text }

pub fn refused(file: cli.File, problem: Problem) -> Failure {
  Failure { reason: :refused, message: "{file.text()}: {problem.message}" }
}

// Runs `work`, and names the file in any failure.
pub fn reading<T: Owned>(file: cli.File, work: fn() -> T fails Problem | io.Error) -> T {
  work() catch e {
    fail match e {
      Problem(found) => refused(file, found)
      io.Error(cause) => Failure { reason: :unreadable, message: cause.unquoted() }
    }
  }
}
