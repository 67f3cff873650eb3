// What the student can type.
import ./grading { Accusation }
import ./mystery { Question, Suspect }

pub type Command = ask(Question) | accuse(Accusation) | notes | briefing | help | quit | blank

// None of these costs a turn.
pub table Mistake | advice: Str {
  unknown         | "That isn't a question or a command. Type help to list them."
  one_at_a_time   | "Ask one question at a time, by its name alone."
  left_out        | "That question isn't part of this lab. Type help to list the ones that are."
  no_turns_left   | "You have no turns left. Reread your notes, and accuse someone."
  not_a_suspect   | "Name one of the suspects after accuse. Type case to list them."
  no_evidence     | "Cite your observations by their numbers after the name, or write guess there."
  not_observed    | "You can cite only observations that you've made. Type notes to list them."
}

// Turns an observation's number into its position in the notebook.
fn parse_citation(word: Str) -> Size {
  if not word.bytes.all(byte => byte.is_digit()) { fail Mistake.no_evidence }
  number = word.parse_digits(10) else fail Mistake.not_observed
  Size.of(number - 1) else fail Mistake.not_observed
}

// An accusation is final, so one with no evidence has to say that it's a guess.
pub fn parse_accusation(words: [Str]) -> Accusation {
  name = words.first() else fail Mistake.not_a_suspect
  accused = Suspect.from_name(name) else fail Mistake.not_a_suspect
  match words[1..] {
    [] => fail Mistake.no_evidence
    ["guess"] => Accusation { accused, cited: [] }
    else => Accusation { accused, cited: words[1..].map(word => parse_citation(word)) }
  }
}

pub fn parse(line: Str) -> Command {
  typed = line.lower_ascii().replace(",", " ")
  words = typed.words().list()
  match words {
    [] => :blank
    ["accuse", ..] => :accuse(parse_accusation(words[1..]))
    ["notes"] => :notes
    ["case"] => :briefing
    ["help" | "?"] => :help
    ["quit" | "exit"] => :quit
    [word] | ["ask", word] => :ask(Question.from_name(word) else fail Mistake.unknown)
    ["ask", word, ..] | [word, ..] => fail if Question.from_name(word) is none {
      Mistake.unknown
    } else {
      :one_at_a_time
    }
  }
}
