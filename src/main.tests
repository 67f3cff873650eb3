import server/scenarios { CommandResult, run_command, write_file }

fn expect_refusal(arguments: Str, message: Str) {
  expect run_command(arguments, input: "quit\n")
    == CommandResult { exit_code: 2, stderr: "detective: {message}\n" }
}

test "if no case fits the turns, the refusal is the same whatever the seed" with scenarios {
  arguments = each("--seed 0 --turns 1", "--seed 4 --turns 1", "--turns 0")
  scenarios.run(main, autostart: false, () => {
    expect_refusal(arguments, "every case needs at least 2 turns")
  })
}

test "a named case that doesn't fit the turns is refused, and not swapped" with scenarios {
  scenarios.run(main, autostart: false, () => {
    expect_refusal("--case report --turns 2", "this case needs at least 3 turns")
    expect_refusal("--case battery --seed 4 --turns 2", "this case needs at least 3 turns")
    expect_refusal("--case payroll --seed 4 --turns 1", "this case needs at least 2 turns")
  })
}

fn dealt(seed: Size, turns: Size?) -> Fault {
  Options { ..no_options, seed, turns }.choose_fault(seed)
}

// Classes have shared these seeds, so what they deal mustn't change.
test "with turns enough for any case, a seed deals its usual complaint" {
  turns: Size? = each(none, some(3), some(4), some(1000))
  seeds: List<Size> = [0, 1, 2, 4, 10, 23]
  expect seeds.map(seed => dealt(seed, turns))
    == [:battery, :disk, :report, :payroll, :defunct, :memory]
}

const two_turn_cases: List<Fault> = [:payroll, :memory, :disk, :defunct]

test "a seed keeps its usual complaint just when that fits" (seed: Size, spare: u8) {
  usual = dealt(seed, none)
  expect dealt(seed, 3 + Int(spare)) == usual
  expect two_turn_cases.has(dealt(seed, 2))
  expect (dealt(seed, 2) == usual) == two_turn_cases.has(usual)
}

test "the seeds of a complaint that doesn't fit are spread evenly over those that do" {
  too_long = each(Fault.report, :battery)
  var redealt = List<Fault>()
  for seed in 0..6000 {
    if dealt(seed, none) == too_long { redealt.push(dealt(seed, 2)) }
  }

  for fault in two_turn_cases {
    expect 20 <= 100 * redealt.count(each => each == fault) / redealt.size < 30
  }
}

fn parse_options(line: Str) -> Options { cli.parse<Options>("detective", line.words().list()) }

// The options are drawn whole, so one that's added later has to be replayed too.
test "the closing line keeps every option, and deals the same case with the same turns" (
  drawn: Options,
  fresh_seed: Size,
) {
  // A drawn --without often leaves no case, so the rest are tried alone too.
  for options in [drawn, Options { ..drawn, without: [] }] {
    seed = options.seed else fresh_seed
    fault = options.choose_fault(seed) catch _ { continue }  // A refused game has no closing line.

    again = parse_options(options.replay(fault, seed))
    expect again == Options { ..options, case: fault, seed, without: again.without }
    expect again.left_out() == options.left_out()
    expect again.choose_fault(seed) == fault
    expect again.allowance(fault) == options.allowance(fault)
  }
}

test "the closing line ends with each left-out question once, in the order of help" {
  without = each("children,pipes", "pipes,children,pipes", "children --without pipes")
  expect parse_options("--without {without}").replay(:payroll, 4)
    == "--case payroll --seed 4 --without pipes,children"
  expect parse_options("--without {without} --turns 4").replay(:payroll, 4)
    == "--case payroll --seed 4 --turns 4 --without pipes,children"
}

test "--without takes only questions, spelled as help lists them" with scenarios {
  list = each(
    "pipes,sockets",
    "notes",
    "pipes,,children",
    "''",
    "pipes,",
    ",pipes",
    "Pipes",
    "'pipes, cpu'",
    "sockets --without pipes",
  )
  scenarios.run(main, autostart: false, () => {
    expect_refusal(
      "--case payroll --without {list}",
      "--without has to be questions joined by commas, such as pipes,children (see --help)",
    )
  })
}

test "a named case that needs a left-out question is refused, and not swapped" with scenarios {
  scenarios.run(main, autostart: false, () => {
    expect_refusal(
      "--case report --without children,pipes",
      "this case needs pipes, which --without leaves out",
    )
    expect_refusal(
      "--case payroll --seed 4 --turns 9 --without state,cpu,locks",
      "this case needs locks,state, which --without leaves out",
    )
  })
}

test "if the left-out questions leave no case, the refusal is the same whatever the seed"
    with scenarios {
  seed = each("", "--seed 0", "--seed 4")
  scenarios.run(main, autostart: false, () => {
    reason = "needs a question that --without leaves out"
    expect_refusal("--without state,reads,writes {seed}", "every case {reason}")
    expect_refusal("--without {question_list.spell(Question.all)} {seed}", "every case {reason}")
    expect_refusal(
      "--turns 2 --without state,memory,files {seed}",
      "every case that fits the turns {reason}",
    )
  })
}

test "too few turns are refused in the same words, whatever is left out" with scenarios {
  without = each("children,locks,children", "pipes", "state,reads,writes")
  scenarios.run(main, autostart: false, () => {
    expect_refusal(
      "--case report --turns 2 --without {without}",
      "this case needs at least 3 turns",
    )
    expect_refusal("--turns 1 --without {without}", "every case needs at least 2 turns")
  })
}

test "a seed keeps its usual complaint unless that needs a left-out question" (seed: Size) {
  remaining: List<Fault> = [:payroll, :memory, :battery, :disk]
  usual = dealt(seed, none)
  options = parse_options("--without pipes,children")
  expect remaining.has(options.choose_fault(seed))
  expect (options.choose_fault(seed) == usual) == remaining.has(usual)
  expect parse_options("--turns 2 --without state,memory").choose_fault(seed) == :disk
}

const solved_payroll = "ask locks\nask state\naccuse archiver 1 2\nseed 4\n"

fn write_record(name: Str, student: Str, opened: Str, case: Str, turns: Int, rest: Str) {
  write_file(
    "lab/{name}",
    "student {student}\nopened 2027-01-{opened}:00Z\ncase {case}\nturns {turns}\n{rest}",
  )
}

// Each of `bad` is what's said of a record that's left out, and each remark of one that counts.
fn expect_marks(rows: [Str], bad: [Str] = [], remarks: [Str] = []) {
  heading = "student,report,payroll,memory,battery,disk,defunct,total,attempts,voids\n"
  expect run_command("--marks lab") == CommandResult {
    exit_code: if bad.is_empty() { 0 } else { 1 },
    stdout: heading + rows.map(row => "{row}\n").join(""),
    stderr: bad.map(reason => "detective: left out {reason}\n").join("")
      + remarks.map(remark => "detective: {remark}\n").join(""),
  }
}

test "each record earns what the game gives" with scenarios {
  scenarios.run(main, autostart: false, () => {
    write_record(
      "1.case",
      "cy",
      "08T09:30",
      "report",
      5,
      "ask pipes\nask cpu\nask writes\naccuse digest 1 2 3\nseed 3\n",
    )
    write_record("2.case", "cy", "08T09:35", "payroll", 2, "accuse archiver guess\nseed 4\n")
    write_record("3.case", "ann", "08T09:30", "payroll", 4, solved_payroll)
    write_record(
      "4.case",
      "ann",
      "08T09:40",
      "report",
      5,
      "ask pipes\nask cpu\nask writes\naccuse exporter 1 2 3\nseed 3\n",
    )
    write_record(
      "5.case",
      "bo",
      "08T09:31",
      "payroll",
      4,
      "ask children\nask memory\nask locks\nask state\naccuse archiver 1 2\nseed 4\n",
    )
    write_record(
      "6.case",
      "bo",
      "08T09:41",
      "report",
      5,
      "ask pipes\nask pipes\nask cpu\nask writes\naccuse exporter 3 2 2\nseed 3\n",
    )
    expect_marks(["ann,100,100,,,,,200,2,0", "bo,85,40,,,,,125,2,0", "cy,0,25,,,,,25,2,0"])
  })
}

test "the first attempt that isn't void is the one that's marked" with scenarios {
  scenarios.run(main, autostart: false, () => {
    write_record("a.case", "ann", "09T08:00", "payroll", 4, solved_payroll)
    write_record("b.case", "ann", "08T09:30", "payroll", 4, "quit\nseed 4\n")
    write_record("c.case", "bo", "08T09:30", "payroll", 4, "ask locks\nvoid\n")
    write_record("d.case", "bo", "08T09:32", "payroll", 4, "ask locks\naccuse archiver 1\nseed 4\n")
    write_record("e.case", "bo", "08T09:34", "payroll", 4, solved_payroll)
    write_record(
      "f10.case",
      "cy",
      "08T09:30",
      "payroll",
      4,
      "ask state\naccuse archiver 1\nseed 4\n",
    )
    write_record("f9.case", "cy", "08T09:30", "payroll", 4, solved_payroll)
    write_record("g.case", "di", "08T09:30", "disk", 4, "void\n")
    expect_marks(["ann,,0,,,,,0,2,0", "bo,,85,,,,,85,3,1", "cy,,70,,,,,70,2,0", "di,,,,,,,0,1,1"])
  })
}

const by_locks = "ask locks\naccuse archiver 1\nseed 4\n"
const by_state = "ask state\naccuse archiver 1\nseed 4\n"
const solved_report = "ask pipes\nask cpu\nask writes\naccuse exporter 1 2 3\nseed 3\n"

// Each try is a student, the minute and second past nine when it opened, and what follows `turns`.
fn write_payroll_tries(tries: [(Str, Str, Str)]) {
  for at, (student, opened, rest) in tries {
    write_file(
      "lab/{at.zero_pad(2)}.case",
      "student {student}\nopened 2027-01-08T09:{opened}Z\ncase payroll\nturns 4\n{rest}",
    )
  }
}

test "a try that opened before an earlier one was void is skipped" with scenarios {
  scenarios.run(main, autostart: false, () => {
    write_payroll_tries([
      ("ann", "30:00", "void 2027-01-08T09:35:00Z\n"),
      ("ann", "31:00", solved_payroll),
      ("bo", "30:00", "ask locks\nvoid 2027-01-08T09:35:00Z\n"),
      ("bo", "34:59", solved_payroll),
      ("bo", "35:00", by_locks),
      ("bo", "40:00", solved_payroll),
    ])
    expect_marks(["ann,,,,,,,0,2,1", "bo,,85,,,,,85,4,1"])
  })
}

test "a skipped try affects no other, and nor does a void after the one that counts"
    with scenarios {
  scenarios.run(main, autostart: false, () => {
    write_payroll_tries([
      ("ann", "30:00", "void 2027-01-08T09:35:00Z\n"),
      ("ann", "31:00", "void 2027-01-08T09:50:00Z\n"),
      ("ann", "36:00", by_state),
      ("ann", "51:00", solved_payroll),
      ("bo", "30:00", "void 2027-01-08T09:32:00Z\n"),
      ("bo", "33:00", "void 2027-01-08T09:40:00Z\n"),
      ("bo", "34:00", solved_payroll),
      ("bo", "41:00", by_locks),
      ("cy", "30:00", by_state),
      ("cy", "31:00", "void 2027-01-08T09:45:00Z\n"),
      ("cy", "46:00", solved_payroll),
    ])
    expect_marks(["ann,,70,,,,,70,4,2", "bo,,85,,,,,85,4,2", "cy,,70,,,,,70,3,1"])
  })
}

test "a void skips nothing if it's bare, cut short or at another complaint" with scenarios {
  scenarios.run(main, autostart: false, () => {
    write_record("report.case", "ann", "08T09:31", "report", 5, solved_report)
    write_payroll_tries([
      ("ann", "30:00", "void 2027-01-08T09:45:00Z\n"),
      ("bo", "30:00", "void\n"),
      ("bo", "30:00", solved_payroll),
      ("cy", "30:00", "void 2027-01-08T09:30:05Z\n"),
      ("cy", "30:00", solved_payroll),
      ("di", "30:00", "void 2027-01-08T09:35:00Z"),
      ("di", "36:00", solved_payroll),
    ])
    expect_marks([
      "ann,100,,,,,,100,2,1", "bo,,100,,,,,100,2,1", "cy,,,,,,,0,2,1", "di,,0,,,,,0,2,0",
    ])
  })
}

test "a chosen seed is pointed out, if its try counts" with scenarios {
  scenarios.run(main, autostart: false, () => {
    write_payroll_tries([
      ("ann", "30:00", "chosen seed\n{solved_payroll}"),
      ("bo", "30:00", "chosen seed\nvoid 2027-01-08T09:31:00Z\n"),
      ("bo", "32:00", by_locks),
      ("cy", "30:00", "chosen seed\n"),
    ])
    expect_marks(["ann,,100,,,,,100,1,0", "bo,,85,,,,,85,2,1", "cy,,0,,,,,0,1,0"], remarks: [
      "ann's payroll had a chosen seed",
      "cy's payroll had a chosen seed",
    ])
  })
}

test "more turns than the default are pointed out, and fewer aren't" with scenarios {
  scenarios.run(main, autostart: false, () => {
    write_record("a.case", "ann", "08T09:30", "payroll", 9, solved_payroll)
    write_record("b.case", "bo", "08T09:30", "payroll", 2, solved_payroll)
    write_record("c.case", "bo", "08T09:40", "report", 5, solved_report)
    expect_marks(["ann,,100,,,,,100,1,0", "bo,100,100,,,,,200,2,0"], remarks: [
      "ann's payroll had 9 turns, not 4",
    ])
  })
}

test "a misplaced chosen seed, or a void with half a time, makes a record bad" with scenarios {
  scenarios.run(main, autostart: false, () => {
    write_payroll_tries([
      ("ann", "30:00", "ask locks\nchosen seed\naccuse archiver 1\nseed 4\n"),
      ("bo", "30:00", "void 09:35\n"),
      ("bo", "31:00", by_locks),
      ("cy", "30:00", "chosen seed\nchosen seed\n{solved_payroll}"),
    ])
    expect_marks(["bo,,85,,,,,85,1,0"], bad: [
      `lab/00.case: line 6 isn't what a record has there`,
      `lab/01.case: line 5 isn't what a record has there`,
      `lab/03.case: line 6 isn't what a record has there`,
    ])
  })
}

type SpareTurns = Int where 0 <= it <= 4
data Played { is_ann: Bool, fault: Fault, is_chosen: Bool, spare: SpareTurns, is_void: Bool }
type Lab = List<Played> where it.size <= 20

fn Played.student(self) -> Str {
  if @is_ann { "ann" } else { "a..b-1" }
}

test "the teacher hears of each advantage in a try that counts, and of no other" (lab: Lab)
    with scenarios {
  needed = [3, 2, 2, 3, 2, 2]
  var expected = ""
  for student in ["a..b-1", "ann"] {
    for fault in Fault.all {
      first = lab.first_where(each => {
        each.student() == student and each.fault == fault and not each.is_void
      }) else continue

      had = "detective: {student}'s {fault.name} had"
      least = needed[Int(fault)]
      if first.is_chosen { expected.add("{had} a chosen seed\n") }
      if first.spare > 2 {
        expected.add("{had} {least + first.spare} turns, not {least + 2}\n")
      }
    }
  }

  scenarios.run(main, autostart: false, () => {
    write_file("lab/roster.txt", "")
    for at, each in lab {
      write_record(
        "{99 - at}.case",
        each.student(),
        "08T09:{at.zero_pad(2)}",
        each.fault.name,
        needed[Int(each.fault)] + each.spare,
        "{if each.is_chosen { "chosen seed\n" } else { "" }}{if each.is_void { "void\n" } else { "" }}",
      )
    }

    marked = run_command("--marks lab")
    expect marked.exit_code == 0 and marked.stderr == expected
  })
}

test "an unfinished record earns nothing, and still counts" with scenarios {
  scenarios.run(main, autostart: false, () => {
    write_record("a.case", "s10", "08T09:30", "payroll", 4, "ask locks\nask state\n")
    write_record("b.case", "s10", "08T09:33", "payroll", 4, solved_payroll)
    write_record(
      "c.case",
      "s9",
      "08T09:30",
      "payroll",
      4,
      "ask locks\nask state\naccuse archiver 1 2\nseed 4",
    )
    write_record("d.case", "s9", "08T09:40", "battery", 5, "ask cpu\nask rea")
    write_record("e.case", "s.1", "08T09:30", "defunct", 4, "")
    write_record(
      "f.case",
      "s.1",
      "08T09:31",
      "report",
      5,
      "ask pipes\nask cpu\nask writes\naccuse exporter 1 2 3\nseed 3\n",
    )
    expect_marks(["s.1,100,,,,,0,100,2,0", "s10,,0,,,,,0,2,0", "s9,,0,,0,,,0,2,0"])
  })
}

test "a bad record is named and left out, and the rest are marked" with scenarios {
  scenarios.run(main, autostart: false, () => {
    write_record(
      "good.case",
      "ann",
      "08T09:40",
      "payroll",
      4,
      "ask locks\naccuse archiver 1\nseed 4\n",
    )
    write_record(
      "overspent.case",
      "ann",
      "08T09:30",
      "payroll",
      2,
      "ask cpu\nask locks\nask state\naccuse archiver 2 3\nseed 4\n",
    )
    write_record(
      "unseen.case",
      "bo",
      "08T09:30",
      "payroll",
      4,
      "ask locks\naccuse archiver 1 2\nseed 4\n",
    )
    write_record(
      "tight.case",
      "cy",
      "08T09:30",
      "report",
      2,
      "ask pipes\nask cpu\naccuse exporter 1 2\nseed 3\n",
    )
    write_record(
      "padded.case",
      "di",
      "08T09:30",
      "payroll",
      4,
      "ask locks\nask state\naccuse archiver 1 2\nseed 4\npoints 100\n",
    )
    write_file("lab/empty.case", "")
    expect_marks(["ann,,85,,,,,85,1,0"], bad: [
      `lab/empty.case: it doesn't begin with the student, opened, case and turns lines`,
      `lab/overspent.case: it has more questions than turns`,
      `lab/padded.case: line 9 isn't what a record has there`,
      `lab/tight.case: it has too few turns for its complaint`,
      `lab/unseen.case: it cites an observation that was never made`,
    ])
  })
}

test "with no records directly in the folder, there's just the heading" with scenarios {
  scenarios.run(main, autostart: false, () => {
    write_file("lab/roster.txt", "ann\nbo\n")
    write_record("old/a.case", "ann", "08T09:30", "payroll", 4, solved_payroll)
    expect_marks([])
  })
}

test "marking refuses a folder that can't be listed, and any other option" with scenarios {
  scenarios.run(main, autostart: false, () => {
    write_file("lab/roster.txt", "ann\n")
    needs = "--marks needs a folder that can be listed"
    expect_refusal("--marks nowhere", "{needs}: \"nowhere\": no such file or folder")
    expect_refusal("--marks lab/roster.txt", "{needs}: \"lab/roster.txt\": it isn't a folder")
    for other in [
      "--case disk",
      "--seed 0",
      "--turns 4",
      "--without pipes",
      "--student ann",
      "--record lab",
      "--student ann --record lab",
    ] {
      expect_refusal("--marks lab {other}", "--marks takes no other option (see --help)")
    }
  })
}

test "recording needs both options, a good name and a folder" with scenarios {
  scenarios.run(main, autostart: false, () => {
    write_file("lab/roster.txt", "ann\n")
    expect_refusal("--student ann", "--student needs --record (see --help)")
    expect_refusal(
      "--case payroll --without pipes --student ann",
      "--student needs --record (see --help)",
    )
    expect_refusal("--record lab", "--record needs --student (see --help)")
    expect_refusal(
      "--student Ann,Lee --record lab",
      "--student: has to be 1 to 32 of a-z, 0-9, '.', '_' and '-', beginning with a letter or digit (see --help)",
    )

    needs = "--record needs a folder that can be written"
    expect_refusal("--student ann --record nowhere", "{needs}: \"nowhere\": no such file or folder")
    expect_refusal(
      "--student ann --record lab/roster.txt",
      "{needs}: \"lab/roster.txt\": it isn't a folder",
    )
  })
}
