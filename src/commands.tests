test parse {
  "pipes"        => :ask(:pipes)
  "  Ask   CPU " => :ask(:cpu)
  "notes"        => :notes
  "case"         => :briefing
  "?"            => :help
  "quit"         => :quit
  " "            => :blank
}

expect parse(each("pipe", "ask", "ask me", "ask me more", "who did it", "notes 1")) fails :unknown
expect parse("cpu memory") fails :one_at_a_time
expect parse("ask locks state") fails :one_at_a_time

test "no command hides a question" {
  question = each(Question.all)
  expect parse(question.name) == :ask(question)
}

type Word = question(Question) | other(u8)

const other_words = ["ask", "accuse", "quit", "notes", "backup", "1", "please"]

test "a question with more after it is told to go one at a time, with or without ask" (
  first: Question,
  rest: List<Word>,
) {
  words = rest.map(word => match word {
    :question(question) => question.name
    :other(which) => other_words[Int(which) % other_words.size]
  })

  for start in ["", "ask ", " ASK, "] {
    line = "{start}{first.name} {words.join(" ")}"
    if rest.is_empty() {
      expect parse(line) == :ask(first)
    } else {
      expect parse(line) fails :one_at_a_time
    }
  }
}

expect parse("Accuse Backup 3, 1") == :accuse(Accusation { accused: :backup, cited: [2, 0] })
expect parse("accuse backup guess") == :accuse(Accusation { accused: :backup, cited: [] })
expect parse(each("accuse", "accuse report 1", "accuse 1 2")) fails :not_a_suspect
expect parse("accuse backup {each("", "pipes", "1 guess", "-1", "courier 1")}") fails :no_evidence
expect parse("accuse backup {each("0", "99999999999999999999")}") fails :not_observed
