// An open case: the evidence that it was verified with, and the turns that the student has spent.
import ./mystery { Answer, Fault, Observation, Suspect, is_ruled_out, question_count }

// The answer to every question, in the order of `Question.all`.
pub type Evidence = [Answer; question_count]

pub type Case {
  pub readonly fault: Fault,
  pub readonly culprit: Suspect,
  pub readonly allowance: Size,
  // The telltale observations, as they were when the case opened.
  pub readonly solution: List<Observation>,
  // The student's observations. Each took one turn.
  pub readonly notebook: List<Observation> = [],
}
  claim @solution.size <= @allowance
  claim every suspect: Suspect {
    is_ruled_out(@fault, @solution, suspect) == (suspect != @culprit)
  }
  claim @notebook.size <= @allowance
  claim not is_ruled_out(@fault, @notebook, @culprit)
  // Asking one of the solution's questions gives the solution's answer.
  claim every step in @solution {
    every noted in @notebook {
      if noted.question == step.question { noted == step }
    }
  }
  claim every step in @solution {
    @fault.is_telltale(step.question) and every other in @solution {
      if other.question == step.question { other == step }
    }
  }

pub type Unfair = inconclusive | too_few_turns(Size)

fn solution_from(fault: Fault, evidence: Evidence) -> List<Observation> {
  fault.telltales().map(question => Observation { question, answer: evidence[Int(question)] })
}

// Opens a case, if the evidence singles out the culprit within the allowance.
pub fn Case.open(fault: Fault, culprit: Suspect, evidence: Evidence, allowance: Size) -> Case {
  claim if succeeds {
    result.fault == fault
      and result.culprit == culprit
      and result.allowance == allowance
      and result.notebook.is_empty()
      and every step in result.solution { step.answer == evidence[Int(step.question)] }
  }

  solution = solution_from(fault, evidence)
  is_conclusive =
    Suspect.all.all(suspect => is_ruled_out(fault, solution, suspect) == (suspect != culprit))
  if not is_conclusive { fail Unfair.inconclusive }
  if solution.size > allowance { fail Unfair.too_few_turns(solution.size) }
  Case { fault, culprit, allowance, solution }
}

pub fn Case.turns_left(self) -> Int { @allowance - @notebook.size }

// False if a telltale question now has another answer than the one that was verified.
pub fn Case.agrees_with(self, observation: Observation) -> Bool {
  not @fault.is_telltale(observation.question) or @solution.has(observation)
}

// Spends a turn on an observation.
pub fn Case.record(edit self, observation: Observation) {
  proved require @turns_left() > 0, @agrees_with(observation)
  claim self == Case { ..old self, notebook: old @notebook + [observation] }
  claim @turns_left() == (old self).turns_left() - 1

  @notebook.push(observation)
}
