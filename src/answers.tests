import ./samples { report_evidence, survey_showing }

test "the memory answer shows both measurements" {
  expect page(2, :memory, survey_showing(report_evidence())) == """
    Observation 2: Whose memory is growing?

      NAME       BEFORE    AFTER   CHANGE
      archiver  300 KiB  300 KiB    0 KiB
      backup    300 KiB  300 KiB    0 KiB
      courier   300 KiB  300 KiB    0 KiB
      digest    300 KiB  300 KiB    0 KiB
      exporter  300 KiB  340 KiB  +40 KiB
      fetcher   300 KiB  300 KiB    0 KiB

    From /proc/PID/smaps_rollup, over 1s. Less than 10 KiB is noise.

    """
}

fn last_cell(question: Question, shows_every_sign: Bool) -> Text {
  row = cells(question, survey_showing([[shows_every_sign; 6]; 9])[0])
  row[row.size - 1]
}

// Each answer lets the student see who shows its sign.
test last_cell {
  :pipes, true     => "report.pipe for writing"
  :pipes, false    => "-"
  :locks, true     => "ledger (shared)"
  :locks, false    => "-"
  :files, true     => "7: ledger, 8: (deleted)"
  :files, false    => "-"
  :state, true     => "T (stopped)"
  :state, false    => "S (asleep)"
  :cpu, true       => "130 ms"
  :cpu, false      => "0 ms"
  :reads, true     => "40 KiB"
  :reads, false    => "0 KiB"
  :writes, true    => "40 KiB"
  :writes, false   => "0 KiB"
  :children, true  => "900 Z (zombie)"
  :children, false => "-"
}
