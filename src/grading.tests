import ./samples { report_case }

// The notebook has pipes, memory, writes and cpu, in that order.
fn verdict(accused: Suspect, cited: [Size]) -> Verdict {
  grade(report_case([:pipes, :memory, :writes, :cpu]), Accusation { accused, cited })
}

test "the culprit, with everyone else ruled out, earns full credit" {
  expect verdict(:courier, [0, 2, 3]) == Verdict { points: full_credit, standing: [] }
}

test "a useless citation costs nothing" {
  expect verdict(:courier, [3, 2, 1, 0]).points == full_credit
}

test "an observation counts only if it's cited" {
  expect verdict(:courier, [0, 2]) == Verdict { points: 85, standing: [:backup] }
  expect verdict(:courier, [0]) == Verdict { points: 70, standing: [:archiver, :backup] }
}

test "citing one observation three times is citing it once" {
  expect verdict(:courier, [0, 0, 0]) == verdict(:courier, [0])
}

test "a lucky guess earns only the points for the name" {
  expect verdict(:courier, []).points == 25
  expect verdict(:courier, [1]).points == 25
}

test "the wrong name earns nothing, whatever is cited" {
  expect verdict(:backup, [0, 2, 3]) == Verdict { points: 0, standing: [:courier] }
}
