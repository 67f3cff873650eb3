import server/scenarios { CommandResult, run_command, write_file }

pub fn expect_refusal(arguments: Str, message: Str) {
  expect run_command(arguments, input: "quit\n")
    == CommandResult { exit_code: 2, stderr: "detective: {message}\n" }
}

test "if no case fits the turns, the refusal is the same whatever the seed" with scenarios {
  arguments = each("--seed 0 --turns 1", "--seed 4 --turns 1", "--turns 0")
  scenarios.run(main, autostart: false, () => {
    expect_refusal(arguments, "every case needs at least 2 turns")
  })
}

test "a named case that doesn't fit the turns is refused, and not swapped" with scenarios {
  scenarios.run(main, autostart: false, () => {
    expect_refusal("--case report --turns 2", "this case needs at least 3 turns")
    expect_refusal("--case battery --seed 4 --turns 2", "this case needs at least 3 turns")
    expect_refusal("--case payroll --seed 4 --turns 1", "this case needs at least 2 turns")
  })
}

fn dealt(seed: Size, turns: Size?) -> Fault {
  Options { ..no_options, seed, turns }.choose_fault(seed)
}

// Classes have shared these seeds, so what they deal mustn't change.
test "with turns enough for any case, a seed deals its usual complaint" {
  turns: Size? = each(none, some(3), some(4), some(1000))
  seeds: List<Size> = [0, 1, 2, 4, 10, 23]
  expect seeds.map(seed => dealt(seed, turns))
    == [:battery, :disk, :report, :payroll, :defunct, :memory]
}

const two_turn_cases: List<Fault> = [:payroll, :memory, :disk, :defunct]

test "a seed keeps its usual complaint just when that fits" (seed: Size, spare: u8) {
  usual = dealt(seed, none)
  expect dealt(seed, 3 + Int(spare)) == usual
  expect two_turn_cases.has(dealt(seed, 2))
  expect (dealt(seed, 2) == usual) == two_turn_cases.has(usual)
}

test "the seeds of a complaint that doesn't fit are spread evenly over those that do" {
  too_long = each(Fault.report, :battery)
  var redealt = List<Fault>()
  for seed in 0..6000 {
    if dealt(seed, none) == too_long { redealt.push(dealt(seed, 2)) }
  }

  for fault in two_turn_cases {
    expect 20 <= 100 * redealt.count(each => each == fault) / redealt.size < 30
  }
}

fn parse_options(line: Str) -> Options { cli.parse<Options>("detective", line.words().list()) }

// The options are drawn whole, so one that's added later has to be replayed too.
test "the closing line keeps every option, and deals the same case with the same turns" (
  drawn: Options,
  fresh_seed: Size,
) {
  // A drawn --without often leaves no case, so the rest are tried alone too.
  for options in [drawn, Options { ..drawn, without: [] }] {
    seed = options.seed else fresh_seed
    fault = options.choose_fault(seed) catch _ { continue }  // A refused game has no closing line.

    again = parse_options(options.replay(fault, seed))
    expect again == Options { ..options, case: fault, seed, without: again.without }
    expect again.left_out() == options.left_out()
    expect again.choose_fault(seed) == fault
    expect again.allowance(fault) == options.allowance(fault)
  }
}

test "the closing line ends with each left-out question once, in the order of help" {
  without = each("children,pipes", "pipes,children,pipes", "children --without pipes")
  expect parse_options("--without {without}").replay(:payroll, 4)
    == "--case payroll --seed 4 --without pipes,children"
  expect parse_options("--without {without} --turns 4").replay(:payroll, 4)
    == "--case payroll --seed 4 --turns 4 --without pipes,children"
}

test "--without takes only questions, spelled as help lists them" with scenarios {
  list = each(
    "pipes,sockets",
    "notes",
    "pipes,,children",
    "''",
    "pipes,",
    ",pipes",
    "Pipes",
    "'pipes, cpu'",
    "sockets --without pipes",
  )
  scenarios.run(main, autostart: false, () => {
    expect_refusal(
      "--case payroll --without {list}",
      "--without has to be questions joined by commas, such as pipes,children (see --help)",
    )
  })
}

test "a named case that needs a left-out question is refused, and not swapped" with scenarios {
  scenarios.run(main, autostart: false, () => {
    expect_refusal(
      "--case report --without children,pipes",
      "this case needs pipes, which --without leaves out",
    )
    for turns in ["", "--turns 9"] {
      expect_refusal(
        "--case payroll --seed 4 {turns} --without state,cpu,locks",
        "this case needs locks,state, which --without leaves out",
      )
    }
  })
}

test "if the left-out questions leave no case, the refusal is the same whatever the seed"
    with scenarios {
  seed = each("", "--seed 0", "--seed 4")
  scenarios.run(main, autostart: false, () => {
    reason = "needs a question that --without leaves out"
    expect_refusal("--without state,reads,writes {seed}", "every case {reason}")
    expect_refusal("--without {question_list.spell(Question.all)} {seed}", "every case {reason}")
    expect_refusal(
      "--turns 2 --without state,memory,files {seed}",
      "every case that fits the turns {reason}",
    )
  })
}

test "too few turns are refused in the same words, whatever is left out" with scenarios {
  without = each("children,locks,children", "pipes", "state,reads,writes")
  scenarios.run(main, autostart: false, () => {
    expect_refusal(
      "--case report --turns 2 --without {without}",
      "this case needs at least 3 turns",
    )
    expect_refusal("--turns 1 --without {without}", "every case needs at least 2 turns")
  })
}

test "a seed keeps its usual complaint unless that needs a left-out question" (seed: Size) {
  remaining: List<Fault> = [:payroll, :memory, :battery, :disk]
  usual = dealt(seed, none)
  options = parse_options("--without pipes,children")
  expect remaining.has(options.choose_fault(seed))
  expect (options.choose_fault(seed) == usual) == remaining.has(usual)
  expect parse_options("--turns 2 --without state,memory").choose_fault(seed) == :disk
}

test "recording needs both options, a good name and a folder" with scenarios {
  scenarios.run(main, autostart: false, () => {
    write_file("lab/roster.txt", "ann\n")
    expect_refusal("--student ann", "--student needs --record (see --help)")
    expect_refusal(
      "--case payroll --without pipes --student ann",
      "--student needs --record (see --help)",
    )
    expect_refusal("--record lab", "--record needs --student (see --help)")
    expect_refusal(
      "--student Ann,Lee --record lab",
      "--student: has to be 1 to 32 of a-z, 0-9, '.', '_' and '-', beginning with a letter or digit (see --help)",
    )

    needs = "--record needs a folder that can be written"
    expect_refusal("--student ann --record nowhere", "{needs}: \"nowhere\": no such file or folder")
    expect_refusal(
      "--student ann --record lab/roster.txt",
      "{needs}: \"lab/roster.txt\": it isn't a folder",
    )
  })
}
