// What an accusation is worth.
import ./casefile { Case }
import ./mystery { Suspect }

pub const full_credit = 100
const points_for_name = 25
const points_per_suspect = 15

pub data Accusation {
  accused: Suspect,
  cited: List<Size>,  // Positions in the notebook.
}

pub data Verdict {
  points: Int,
  // The suspects, apart from the accused, whom the cited observations don't rule out.
  standing: List<Suspect>,
}

pub fn Accusation.cites_only_what_was_seen(self, case: Case) -> Bool {
  @cited.all(position => position < case.notebook.size)
}

// The rule as the spec words it: a cited observation excludes the suspect. story.stet proves that
// `rules_out` means what the complaint says.
spec fn is_excluded(case: Case, cited: [Size], suspect: Suspect) -> Bool {
  any position in cited {
    case.notebook.get(position) is some(noted) and noted.rules_out(case.fault, suspect)
  }
}

pub fn grade(case: Case, accusation: Accusation) -> Verdict {
  proved require accusation.cites_only_what_was_seen(case)
  claim (result.points == 100)
    == (accusation.accused == case.culprit and every other: Suspect {
      other == case.culprit or is_excluded(case, accusation.cited, other)
    })

  claim every other: Suspect {
    result.standing.has(other)
      == (other != accusation.accused and not is_excluded(case, accusation.cited, other))
  }

  // Framing an innocent never pays, and naming the culprit always does.
  claim (result.points > 0) == (accusation.accused == case.culprit)
  claim 0 <= result.points <= 100
  claim if accusation.accused == case.culprit {
    result.points
      == 25 + 15 * Suspect.all.count(other => is_excluded(case, accusation.cited, other))
  }

  // The known solution works: ask its questions in any order, among any others, and cite them.
  claim if accusation.accused == case.culprit and every step in case.solution {
    any position in accusation.cited { case.notebook[position].question == step.question }
  } {
    result.points == 100
  }

  standing = Suspect.all.filter(suspect => {
    suspect != accusation.accused
      and not accusation.cited.any(at => case.notebook[at].rules_out(case.fault, suspect))
  })

  if accusation.accused != case.culprit { return Verdict { points: 0, standing } }
  ruled_out = mystery.suspect_count - 1 - standing.size
  Verdict { points: points_for_name + points_per_suspect * ruled_out, standing }
}
