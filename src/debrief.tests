import ./samples { report_case }

test "the debrief says whom each observation ruled out" {
  case = report_case([:pipes, :memory, :writes, :cpu])
  expect page(case, Accusation { accused: :courier, cited: [0, 1, 2] }).starts_with("""
    PARTIAL CREDIT: 85 of 100 points. It was the courier, but what you cited
    doesn't rule out backup.

    What your observations ruled out:

      1. pipes (cited) rules out digest, exporter and fetcher.
         The culprit is holding report.pipe open for writing.
      2. memory (cited) rules out nobody.
         The complaint says nothing about this.
      3. writes (cited) rules out archiver and digest.
         The culprit isn't writing data.
      4. cpu (not cited) rules out backup.
         The culprit isn't using the CPU.

    A solution in 3 turns, verified before the case opened:

      1. pipes rules out digest, exporter and fetcher.
    """)
}

test "each ending names the culprit" {
  case = report_case([:pipes, :writes, :cpu])
  expect page(case, Accusation { accused: :courier, cited: [0, 1, 2] })
    .starts_with("FULL CREDIT: 100 of 100 points. It was the courier,")
  expect page(case, Accusation { accused: :backup, cited: [0, 1, 2] })
    .starts_with("NO CREDIT: 0 of 100 points. It was the courier, and not the backup.")
  expect page(report_case([]), none)
    .starts_with("NO CREDIT: you gave up. It was the courier.\n\nYou made no observations.\n")
}

test "an implied fact is explained" {
  busy = Observation { question: :cpu, answer: [false, true, false, false, false, false] }
  expect finding("1. cpu", :payroll, busy) == """
      1. cpu rules out backup.
         The culprit isn't using the CPU, since a stopped process does no work.

    """
}
