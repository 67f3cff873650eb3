// What the student is shown once the case is over.
import ./casefile { Case }
import ./grading { Accusation, full_credit }
import ./layout { paragraph }
import ./mystery { Fault, Observation, Suspect, culprit_shows }
import ./story

// Joins names as "a, b and c".
fn in_words(names: [Str]) -> Text {
  match names {
    [] => "nobody"
    [only] => only
    [.., last] => "{names[..names.size - 1].join(", ")} and {last}"
  }
}

fn names_of(suspects: [Suspect]) -> Text { in_words(suspects.map(suspect => suspect.name)) }

fn verdict_text(case: Case, accusation: Accusation) -> Text {
  proved require accusation.cites_only_what_was_seen(case)

  verdict = grading.grade(case, accusation)
  score = "{verdict.points} of {full_credit} points."
  culprit = case.culprit.name
  if accusation.accused != case.culprit {
    "NO CREDIT: {score} It was the {culprit}, and not the {accusation.accused.name}."
  } else if verdict.points == full_credit {
    "FULL CREDIT: {score} It was the {culprit}, and your evidence rules out everyone else."
  } else {
    """
      PARTIAL CREDIT: {score} It was the {culprit}, but what you cited doesn't rule out
      {names_of(verdict.standing)}.
      """
  }
}

// Says whom an observation rules out, and why.
fn finding(label: Str, fault: Fault, observation: Observation) -> Text {
  ruled_out = Suspect.all.filter(suspect => observation.rules_out(fault, suspect))
  question = observation.question
  reason = match culprit_shows(fault, question) {
    some(true) => "The culprit is {question.sign}."
    some(false) if fault.is_telltale(question) => "The culprit isn't {question.sign}."
    some(false) => "The culprit isn't {question.sign}, since a stopped process does no work."
    none => "The complaint says nothing about this."
  }

  paragraph("{label} rules out {names_of(ruled_out)}.", indent: 2) + paragraph(reason, indent: 5)
}

fn notebook_findings(case: Case, cited: [Size]) -> Text {
  if case.notebook.is_empty() { return "You made no observations.\n" }

  var text = "What your observations ruled out:\n\n"
  for position, noted in case.notebook {
    remark = if cited.has(position) { "cited" } else { "not cited" }
    text.add(finding("{position + 1}. {noted.question.name} ({remark})", case.fault, noted))
  }

  text
}

fn solution_findings(case: Case) -> Text {
  var text = "A solution in {case.solution.size} turns, verified before the case opened:\n\n"
  for position, step in case.solution {
    text.add(finding("{position + 1}. {step.question.name}", case.fault, step))
  }

  text
}

// There's no accusation if the student gave up.
pub fn page(case: Case, accusation: Accusation?) -> Text {
  proved require if accusation is some(made) { made.cites_only_what_was_seen(case) }

  (verdict, cited) = match accusation {
    some(made) => (verdict_text(case, made), copy made.cited)
    none => ("NO CREDIT: you gave up. It was the {case.culprit.name}.", List<Size>())
  }

  [
    paragraph(verdict),
    notebook_findings(case, cited),
    solution_findings(case),
    paragraph(story.of(case.fault).lesson),
  ].join("\n")
}
