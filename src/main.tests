import server/scenarios { CommandResult, run_command }

fn expect_refusal(arguments: Str, message: Str) {
  expect run_command(arguments, input: "quit\n")
    == CommandResult { exit_code: 2, stderr: "detective: {message}\n" }
}

test "if no case fits the turns, the refusal is the same whatever the seed" with scenarios {
  arguments = each("--seed 0 --turns 1", "--seed 4 --turns 1", "--turns 0")
  scenarios.run(main, autostart: false, () => {
    expect_refusal(arguments, "every case needs at least 2 turns")
  })
}

test "a named case that doesn't fit the turns is refused, and not swapped" with scenarios {
  scenarios.run(main, autostart: false, () => {
    expect_refusal("--case report --turns 2", "this case needs at least 3 turns")
    expect_refusal("--case battery --seed 4 --turns 2", "this case needs at least 3 turns")
    expect_refusal("--case payroll --seed 4 --turns 1", "this case needs at least 2 turns")
  })
}
