fn dealt(seed: Size, turns: Size?) -> Fault {
  Options { ..no_options, seed, turns }.choose_fault(seed)
}

// Classes have shared these seeds, so what they deal mustn't change.
test "with turns enough for any case, a seed deals its usual complaint" {
  turns: Size? = each(none, some(3), some(4), some(1000))
  seeds: List<Size> = [0, 1, 2, 4, 10, 23]
  expect seeds.map(seed => dealt(seed, turns))
    == [:battery, :disk, :report, :payroll, :defunct, :memory]
}

const two_turn_cases: List<Fault> = [:payroll, :memory, :disk, :defunct]

test "a seed keeps its usual complaint just when that fits" (seed: Size, spare: u8) {
  usual = dealt(seed, none)
  expect dealt(seed, 3 + Int(spare)) == usual
  expect two_turn_cases.has(dealt(seed, 2))
  expect (dealt(seed, 2) == usual) == two_turn_cases.has(usual)
}

test "the seeds of a complaint that doesn't fit are spread evenly over those that do" {
  too_long = each(Fault.report, :battery)
  var redealt = List<Fault>()
  for seed in 0..6000 {
    if dealt(seed, none) == too_long { redealt.push(dealt(seed, 2)) }
  }

  for fault in two_turn_cases {
    expect 20 <= 100 * redealt.count(each => each == fault) / redealt.size < 30
  }
}

fn parse_options(line: Str) -> Options { cli.parse<Options>("detective", line.words().list()) }

test "a seed keeps its usual complaint unless that needs a left-out question" (seed: Size) {
  remaining: List<Fault> = [:payroll, :memory, :battery, :disk]
  usual = dealt(seed, none)
  options = parse_options("--without pipes,children")
  expect remaining.has(options.choose_fault(seed))
  expect (options.choose_fault(seed) == usual) == remaining.has(usual)
  expect parse_options("--turns 2 --without state,memory").choose_fault(seed) == :disk
}

// The options are drawn whole, so one that's added later has to be replayed too.
test "the closing line keeps every option, and deals the same case with the same turns" (
  drawn: Options,
  fresh_seed: Size,
) {
  // A drawn --without often leaves no case, so the rest are tried alone too.
  for options in [drawn, Options { ..drawn, without: [] }] {
    seed = options.seed else fresh_seed
    fault = options.choose_fault(seed) catch _ { continue }  // A refused game has no closing line.

    again = parse_options(options.replay(fault, seed))
    expect again == Options { ..options, case: fault, seed, without: again.without }
    expect again.left_out() == options.left_out()
    expect again.choose_fault(seed) == fault
    expect again.allowance(fault) == options.allowance(fault)
  }
}

test "the closing line ends with each left-out question once, in the order of help" {
  without = each("children,pipes", "pipes,children,pipes", "children --without pipes")
  expect parse_options("--without {without}").replay(:payroll, 4)
    == "--case payroll --seed 4 --without pipes,children"
  expect parse_options("--without {without} --turns 4").replay(:payroll, 4)
    == "--case payroll --seed 4 --turns 4 --without pipes,children"
}
