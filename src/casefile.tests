import ./samples { report_case, report_evidence, seen, shown_by }

test "a case opens with its telltale observations as the solution" {
  expect report_case([]).solution == [seen(:pipes), seen(:cpu), seen(:writes)]
}

test "a case doesn't open unless its solution fits the allowance" {
  expect Case.open(:report, :courier, report_evidence(), 3).turns_left() == 3
  expect Case.open(:report, :courier, report_evidence(), each(0, 2)) fails :too_few_turns(3)
}

test "a case doesn't open if its solution asks a left-out question" {
  needed = each(Question.pipes, :cpu, :writes)
  expect Case.open(:report, :courier, report_evidence(), 5, [
    :locks,
    needed,
  ]) fails :too_few_questions
}

test "a case doesn't open if the evidence clears the culprit" {
  var evidence = report_evidence()
  evidence[Int(Question.pipes)] = shown_by([:archiver, :backup])
  expect Case.open(:report, :courier, evidence, 5) fails :inconclusive
}

test "a case doesn't open if an innocent looks just as guilty" {
  var evidence = report_evidence()
  evidence[Int(Question.cpu)] = shown_by([])
  expect Case.open(:report, :courier, evidence, 5) fails :inconclusive
}

test "a case doesn't open if even an implied fact clears the culprit" {
  var evidence = [shown_by([]); 9]
  evidence[Int(Question.locks)] = shown_by([:digest])
  evidence[Int(Question.state)] = shown_by([:digest])
  expect Case.open(:payroll, :digest, evidence, 5) succeeds

  evidence[Int(Question.cpu)] = shown_by([:digest])
  expect Case.open(:payroll, :digest, evidence, 5) fails :inconclusive
}

test "each question costs a turn, even a useless or a repeated one" {
  expect report_case([:pipes, :memory, :pipes]).turns_left() == 2
}

test "only an answer that can rule someone out has to stay as it was" {
  case = report_case([])
  expect case.agrees_with(seen(:cpu))
  expect not case.agrees_with(Observation { question: :cpu, answer: shown_by([:fetcher]) })
  expect case.agrees_with(Observation { question: :memory, answer: shown_by([:fetcher]) })
}
