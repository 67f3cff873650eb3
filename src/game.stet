// Runs a case. `watch` surveys the live processes.
import ./casefile { Case }
import ./casting { Cast }
import ./survey { Survey }

// A watch can be unlucky, as when it catches a leak starting over, so it's tried this often.
const max_watches = 8

// The default allowance is the length of the known solution, and this many more.
pub const spare_turns = 2

// The helpers never showed the evidence that was planted.
pub data NotVerified {}

// Opens the case once a survey shows each helper's planted signs, and no others.
pub fn open_case<E>(cast: Cast, allowance: Size, watch: fn() -> Survey fails E) -> (Case, Survey) {
  for _ in 0..max_watches {
    seen = watch()
    evidence = survey.evidence(seen)
    if evidence == cast.evidence() {
      return (Case.open(cast.fault, cast.culprit, evidence, allowance), seen)
    }
  }

  fail NotVerified {}
}
