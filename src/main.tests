import server/scenarios { CommandResult, run_command, write_file }
import ./mystery { Question }
import ./question_list

pub fn expect_refusal(arguments: Str, message: Str) {
  expect run_command(arguments, input: "quit\n")
    == CommandResult { exit_code: 2, stderr: "detective: {message}\n" }
}

test "if no case fits the turns, the refusal is the same whatever the seed" with scenarios {
  arguments = each("--seed 0 --turns 1", "--seed 4 --turns 1", "--turns 0")
  scenarios.run(main, autostart: false, () => {
    expect_refusal(arguments, "every case needs at least 2 turns")
  })
}

test "a named case that doesn't fit the turns is refused, and not swapped" with scenarios {
  scenarios.run(main, autostart: false, () => {
    expect_refusal("--case report --turns 2", "this case needs at least 3 turns")
    expect_refusal("--case battery --seed 4 --turns 2", "this case needs at least 3 turns")
    expect_refusal("--case payroll --seed 4 --turns 1", "this case needs at least 2 turns")
  })
}

test "--without takes only questions, spelled as help lists them" with scenarios {
  list = each(
    "pipes,sockets",
    "notes",
    "pipes,,children",
    "''",
    "pipes,",
    ",pipes",
    "Pipes",
    "'pipes, cpu'",
    "sockets --without pipes",
  )
  scenarios.run(main, autostart: false, () => {
    expect_refusal(
      "--case payroll --without {list}",
      "--without has to be questions joined by commas, such as pipes,children (see --help)",
    )
  })
}

test "a named case that needs a left-out question is refused, and not swapped" with scenarios {
  scenarios.run(main, autostart: false, () => {
    expect_refusal(
      "--case report --without children,pipes",
      "this case needs pipes, which --without leaves out",
    )
    for turns in ["", "--turns 9"] {
      expect_refusal(
        "--case payroll --seed 4 {turns} --without state,cpu,locks",
        "this case needs locks,state, which --without leaves out",
      )
    }
  })
}

test "if the left-out questions leave no case, the refusal is the same whatever the seed"
    with scenarios {
  seed = each("", "--seed 0", "--seed 4")
  scenarios.run(main, autostart: false, () => {
    reason = "needs a question that --without leaves out"
    expect_refusal("--without state,reads,writes {seed}", "every case {reason}")
    expect_refusal("--without {question_list.spell(Question.all)} {seed}", "every case {reason}")
    expect_refusal(
      "--turns 2 --without state,memory,files {seed}",
      "every case that fits the turns {reason}",
    )
  })
}

test "too few turns are refused in the same words, whatever is left out" with scenarios {
  without = each("children,locks,children", "pipes", "state,reads,writes")
  scenarios.run(main, autostart: false, () => {
    expect_refusal(
      "--case report --turns 2 --without {without}",
      "this case needs at least 3 turns",
    )
    expect_refusal("--turns 1 --without {without}", "every case needs at least 2 turns")
  })
}

test "recording needs both options, a good name and a folder" with scenarios {
  scenarios.run(main, autostart: false, () => {
    write_file("lab/roster.txt", "ann\n")
    expect_refusal("--student ann", "--student needs --record (see --help)")
    expect_refusal(
      "--case payroll --without pipes --student ann",
      "--student needs --record (see --help)",
    )
    expect_refusal("--record lab", "--record needs --student (see --help)")
    expect_refusal(
      "--student Ann,Lee --record lab",
      "--student: has to be 1 to 32 of a-z, 0-9, '.', '_' and '-', beginning with a letter or digit (see --help)",
    )

    needs = "--record needs a folder that can be written"
    expect_refusal("--student ann --record nowhere", "{needs}: \"nowhere\": no such file or folder")
    expect_refusal(
      "--student ann --record lab/roster.txt",
      "{needs}: \"lab/roster.txt\": it isn't a folder",
    )
  })
}
