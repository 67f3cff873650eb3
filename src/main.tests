import server/scenarios { CommandResult, run_command }

fn expect_refusal(arguments: Str, message: Str) {
  expect run_command(arguments, input: "quit\n")
    == CommandResult { exit_code: 2, stderr: "detective: {message}\n" }
}

test "if no case fits the turns, the refusal is the same whatever the seed" with scenarios {
  arguments = each("--seed 0 --turns 1", "--seed 4 --turns 1", "--turns 0")
  scenarios.run(main, autostart: false, () => {
    expect_refusal(arguments, "every case needs at least 2 turns")
  })
}

test "a named case that doesn't fit the turns is refused, and not swapped" with scenarios {
  scenarios.run(main, autostart: false, () => {
    expect_refusal("--case report --turns 2", "this case needs at least 3 turns")
    expect_refusal("--case battery --seed 4 --turns 2", "this case needs at least 3 turns")
    expect_refusal("--case payroll --seed 4 --turns 1", "this case needs at least 2 turns")
  })
}

fn dealt(seed: Size, turns: Size?) -> Fault {
  Options { case: none, seed, turns }.choose_fault(seed)
}

// Classes have shared these seeds, so what they deal mustn't change.
test "with turns enough for any case, a seed deals its usual complaint" {
  turns: Size? = each(none, some(3), some(4), some(1000))
  seeds: List<Size> = [0, 1, 2, 4, 10, 23]
  expect seeds.map(seed => dealt(seed, turns))
    == [:battery, :disk, :report, :payroll, :defunct, :memory]
}

const two_turn_cases: List<Fault> = [:payroll, :memory, :disk, :defunct]

test "a seed keeps its usual complaint just when that fits" (seed: Size, spare: u8) {
  usual = dealt(seed, none)
  expect dealt(seed, 3 + Int(spare)) == usual
  expect two_turn_cases.has(dealt(seed, 2))
  expect (dealt(seed, 2) == usual) == two_turn_cases.has(usual)
}

test "the seeds of a complaint that doesn't fit are spread evenly over those that do" {
  too_long = each(Fault.report, :battery)
  var redealt = List<Fault>()
  for seed in 0..6000 {
    if dealt(seed, none) == too_long { redealt.push(dealt(seed, 2)) }
  }

  for fault in two_turn_cases {
    expect 20 <= 100 * redealt.count(each => each == fault) / redealt.size < 30
  }
}

// The options are drawn whole, so one that's added later has to be replayed too.
test "the closing line keeps every option, and deals the same case with the same turns" (
  options: Options,
  fresh_seed: Size,
) {
  seed = options.seed else fresh_seed
  fault = options.choose_fault(seed) catch _ { return }  // A refused game has no closing line.

  line = options.replay(fault, seed)
  again = cli.parse<Options>("detective", line.words().list())
  expect again == Options { ..options, case: fault, seed }
  expect again.choose_fault(seed) == fault
  expect again.allowance(fault) == options.allowance(fault)
}
