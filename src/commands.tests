test parse {
  "pipes"        => :ask(:pipes)
  "  Ask   CPU " => :ask(:cpu)
  "notes"        => :notes
  "case"         => :briefing
  "?"            => :help
  "quit"         => :quit
  " "            => :blank
}

expect parse(each("pipe", "ask", "ask me", "who did it", "notes 1")) fails :unknown
expect parse("cpu memory") fails :one_at_a_time

test "no command hides a question" {
  question = each(Question.all)
  expect parse(question.name) == :ask(question)
}
