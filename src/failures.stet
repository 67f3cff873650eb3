// What the student is told of each way that a game can fail.
import tasks
import ./casefile { Unfair }
import ./command_line { Options }
import ./family { Died }
import ./game { Disturbed, NotVerified }
import ./procfs { Unreadable }

pub data Failure { exit_code: u8, message: LogLine? }

fn refusal(take message: LogLine) -> Failure { Failure { exit_code: 2, message } }
fn mishap(take message: LogLine) -> Failure { Failure { exit_code: 1, message } }

// Runs a game, and puts its failure into words. Returns none if it didn't fail.
pub fn catch_from<E: Shown>(
  options: Options,
  play: fn() fails Unfair | NotVerified | Disturbed | Died | Unreadable | E,
) -> Failure? {
  play() catch e {
    // After a signal, a failure only says that some wait was cut short.
    if tasks.is_canceled() { return Failure { exit_code: 1, message: none } }

    return match e {
      Unfair(:too_few_turns(needed)) => refusal(options.lack_of_turns(needed))
      Unfair(:too_few_questions) => refusal(options.lack_of_questions())
      Unfair(:inconclusive) | NotVerified(_) =>
        mishap("no case was opened, as its evidence didn't show up in /proc")
      Disturbed(disturbed) =>
        mishap("the evidence on {disturbed.question.name} has changed, so the case is void")
      Died(died) => mishap("the {died.name} has died, so the case is void")
      Unreadable { pid, file } =>
        mishap("can't understand /proc/{pid}/{file}. Linux 5.14 or later is needed")
      else => mishap("{e}")
    }
  }

  none
}
