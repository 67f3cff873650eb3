// An open case: the evidence that it was verified with, and the turns that the student has spent.
import ./mystery {
  Answer, Fault, Observation, Question, Suspect, culprit_shows, is_ruled_out, question_count,
}

// The answer to every question, in the order of `Question.all`.
pub type Evidence = [Answer; question_count]

pub type Case {
  pub readonly fault: Fault,
  pub readonly culprit: Suspect,
  pub readonly allowance: Size,
  // The questions that aren't part of this lab.
  pub readonly left_out: List<Question>,
  // The answers when the case opened, and the telltale ones among them.
  pub readonly evidence: Evidence,
  pub readonly solution: List<Observation>,
  // The student's observations. Each took one turn.
  pub readonly notebook: List<Observation> = [],
}
  claim @solution.size <= @allowance
  claim every suspect: Suspect {
    is_ruled_out(@fault, @solution, suspect) == (suspect != @culprit)
  }
  claim @notebook.size <= @allowance
  claim not is_ruled_out(@fault, @notebook, @culprit)
  claim points_to(@fault, @evidence, @culprit)
  // So asking one of the solution's questions gives the solution's answer.
  claim every step in @solution {
    @fault.is_telltale(step.question) and agrees(@fault, @evidence, step)
  }
  claim every noted in @notebook { agrees(@fault, @evidence, noted) }
  // The student never has an answer to a left-out question, and doesn't need one.
  claim every noted in @notebook { not @left_out.has(noted.question) }
  claim every step in @solution { not @left_out.has(step.question) }

pub type Unfair = inconclusive | too_few_turns(Size) | too_few_questions

fn observation_in(evidence: Evidence, question: Question) -> Observation {
  Observation { question, answer: evidence[Int(question)] }
}

fn points_to(fault: Fault, evidence: Evidence, culprit: Suspect) -> Bool {
  Question.all.all(question => not observation_in(evidence, question).rules_out(fault, culprit))
}

// An answer that can't rule anyone out is free to change.
fn agrees(fault: Fault, evidence: Evidence, observation: Observation) -> Bool {
  culprit_shows(fault, observation.question) is none
    or observation == observation_in(evidence, observation.question)
}

// No answer clears the culprit, and a telltale one clears each of the others.
spec fn singles_out(fault: Fault, evidence: Evidence, culprit: Suspect) -> Bool {
  every suspect: Suspect {
    if suspect == culprit {
      every question: Question {
        not observation_in(evidence, question).rules_out(fault, suspect)
      }
    } else {
      any question in fault.telltales() {
        observation_in(evidence, question).rules_out(fault, suspect)
      }
    }
  }
}

// Opens a case, if the evidence singles out the culprit within the allowance, and without the
// questions that are left out.
pub fn Case.open(
  fault: Fault,
  culprit: Suspect,
  evidence: Evidence,
  allowance: Size,
  left_out: [Question] = [],
) -> Case {
  claim succeeds
    == (singles_out(fault, evidence, culprit)
      and fault.telltales().size <= allowance
      and not fault.needs_any(left_out))
  claim if succeeds {
    result.fault == fault
      and result.culprit == culprit
      and result.allowance == allowance
      and result.left_out == left_out
      and result.notebook.is_empty()
      and result.evidence == evidence
  }

  solution = fault.telltales().map(question => observation_in(evidence, question))
  is_conclusive =
    Suspect.all.all(suspect => is_ruled_out(fault, solution, suspect) == (suspect != culprit))
  if not is_conclusive or not points_to(fault, evidence, culprit) { fail Unfair.inconclusive }
  if solution.size > allowance { fail Unfair.too_few_turns(solution.size) }
  if fault.needs_any(left_out) { fail Unfair.too_few_questions }
  Case { fault, culprit, allowance, left_out, evidence, solution }
}

pub fn Case.turns_left(self) -> Int {
  claim result >= 0 and result + @notebook.size == @allowance

  @allowance - @notebook.size
}

// The questions that the student is offered.
pub fn Case.questions(self) -> List<Question> {
  claim every question: Question { result.has(question) == not @left_out.has(question) }

  Question.all.filter(question => not @left_out.has(question))
}

// It's the same case, and its notebook has only been added to.
pub spec fn Case.continues(self, earlier: Case) -> Bool {
  @fault == earlier.fault
    and @culprit == earlier.culprit
    and @allowance == earlier.allowance
    and @left_out == earlier.left_out
    and @evidence == earlier.evidence
    and @solution == earlier.solution
    and @notebook.size >= earlier.notebook.size
    and @notebook[..earlier.notebook.size] == earlier.notebook
}

// False if an answer that matters is no longer the one that was verified.
pub fn Case.agrees_with(self, observation: Observation) -> Bool {
  agrees(@fault, @evidence, observation)
}

// Spends a turn on an observation.
pub fn Case.spend_turn(edit self, observation: Observation) {
  proved require @turns_left() > 0, @agrees_with(observation)
  proved require not @left_out.has(observation.question)
  claim self == Case { ..old self, notebook: old @notebook + [observation] }
  claim @turns_left() == (old self).turns_left() - 1

  @notebook.push(observation)
}
