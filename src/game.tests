import ./mystery { Fault, Question, Suspect }
import ./samples { survey_showing }

test "a case opens on the first watch that shows what was planted" (fault: Fault, seed: Int) {
  cast = casting.deal(fault, seed)
  var watches = 0
  (case, _) = open_case(cast, 5, () => {
    watches += 1
    survey_showing(if watches < 3 { [[false; 6]; 9] } else { cast.evidence() })
  })

  expect watches == 3 and case.culprit == cast.culprit and case.turns_left() == 5
}

test "a case stays shut if any one sign isn't as it was planted" (
  fault: Fault,
  seed: Int,
  question: Question,
  suspect: Suspect,
) {
  cast = casting.deal(fault, seed)
  var live = cast.evidence()
  live[Int(question)][Int(suspect)] = not live[Int(question)][Int(suspect)]
  expect open_case(cast, 5, () => survey_showing(live)) fails NotVerified {}
}
