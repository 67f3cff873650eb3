// What the student can type.
import ./mystery { Question }

pub type Command = ask(Question) | notes | briefing | help | quit | blank

// None of these costs a turn.
pub table Mistake | advice: Str {
  unknown         | "That isn't a question or a command. Type help to list them."
  one_at_a_time   | "Ask one question at a time, by its name alone."
  no_turns_left   | "You have no turns left."
}

pub fn parse(line: Str) -> Command {
  typed = line.lower_ascii()
  match typed.words().list() {
    [] => :blank
    ["notes"] => :notes
    ["case"] => :briefing
    ["help" | "?"] => :help
    ["quit" | "exit"] => :quit
    [word] | ["ask", word] => :ask(Question.from_name(word) else fail Mistake.unknown)
    [word, ..] => fail if Question.from_name(word) is none {
      Mistake.unknown
    } else {
      :one_at_a_time
    }
  }
}
