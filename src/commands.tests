test parse {
  "pipes"        => :ask(:pipes)
  "  Ask   CPU " => :ask(:cpu)
  "notes"        => :notes
  "case"         => :briefing
  "?"            => :help
  "quit"         => :quit
  " "            => :blank
}

expect parse(each("pipe", "ask", "ask me", "who did it", "notes 1")) fails :unknown
expect parse("cpu memory") fails :one_at_a_time
expect parse("ask locks state") fails :one_at_a_time

test "no command hides a question" {
  question = each(Question.all)
  expect parse(question.name) == :ask(question)
}

expect parse("Accuse Backup 3, 1") == :accuse(Accusation { accused: :backup, cited: [2, 0] })
expect parse("accuse backup guess") == :accuse(Accusation { accused: :backup, cited: [] })
expect parse(each("accuse", "accuse report 1", "accuse 1 2")) fails :not_a_suspect
expect parse("accuse backup {each("", "pipes", "1 guess", "-1", "courier 1")}") fails :no_evidence
expect parse("accuse backup {each("0", "99999999999999999999")}") fails :not_observed
