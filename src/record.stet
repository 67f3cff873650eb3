// The record of one attempt at a case, and how it's spelled in a file.
import time
import ./commands
import ./grading { Accusation }
import ./mystery { Fault, Question }

pub const extension = ".case"

// Such a name is safe in a file's name, and in a cell of the marks.
pub type Student = Text
  where is_student(it),
    "has to be 1 to 32 of a-z, 0-9, '.', '_' and '-', beginning with a letter or digit"

fn is_student(name: Str) -> Bool {
  1 <= name.size <= 32
    and name[0] is 'a'..='z' | '0'..='9'
    and name.bytes.all(byte => byte is 'a'..='z' | '0'..='9' | '.' | '_' | '-')
}

pub type Line =
  | student(Student)
  | opened(Moment)
  | case(Fault)
  | turns(Size)
  | chosen_seed
  | ask(Question)
  | accuse(Accusation)
  | quit
  | seed(Size)
  | void(Moment?)  // An old record's has no time.

pub spec fn is_heading(
  lines: [Line],
  student: Student,
  fault: Fault,
  allowance: Size,
  has_chosen_seed: Bool,
) -> Bool {
  lines is [:student(who), :opened(_), :case(dealt), :turns(turns), ..]
    and who == student
    and dealt == fault
    and turns == allowance
    and if has_chosen_seed { lines[4..] is [:chosen_seed] } else { lines.size == 4 }
}

pub spec fn is_ending(lines: [Line], accusation: Accusation?, seed: Size) -> Bool {
  lines is [first, :seed(given)]
    and given == seed
    and if accusation is some(made) { first == :accuse(made) } else { first is :quit }
}

fn spell_time(moment: Moment) -> Text { "{time.format(moment).cut('.').0}Z" }

pub fn Line.spelling(self) -> Text {
  match self {
    :student(name) => "student {name}"
    :opened(moment) => "opened {spell_time(moment)}"
    :case(fault) => "case {fault.name}"
    :turns(allowance) => "turns {allowance}"
    :chosen_seed => "chosen seed"
    :ask(question) => "ask {question.name}"
    :accuse(made) if made.cited.is_empty() => "accuse {made.accused.name} guess"
    :accuse(made) =>
      "accuse {made.accused.name} {made.cited.map(position => "{position + 1}").join(" ")}"
    :quit => "quit"
    :seed(seed) => "seed {seed}"
    :void(some(moment)) => "void {spell_time(moment)}"
    :void(none) => "void"
  }
}

pub fn spell(lines: [Line]) -> Text { lines.map(line => "{line.spelling()}\n").join("") }

// Accepts only the spelling that the game writes.
fn parse_line(bytes: [u8]) -> Line? {
  text = try bytes.utf8()
  line: Line = match text.cut(' ') {
    ("student", some(name)) => :student(try Student.of(name))
    ("opened", some(moment)) => :opened(try time.parse(moment))
    ("case", some(name)) => :case(try Fault.from_name(name))
    ("turns", some(digits)) => :turns(try Size.of(try digits.parse_digits(10)))
    ("chosen", some("seed")) => :chosen_seed
    ("ask", some(name)) => :ask(try Question.from_name(name))
    ("accuse", some(rest)) =>
      :accuse(commands.parse_accusation(rest.words().list()) catch _ { return none })
    ("quit", none) => :quit
    ("seed", some(digits)) => :seed(try Size.of(try digits.parse_digits(10)))
    ("void", some(moment)) => :void(try time.parse(moment))
    ("void", none) => :void(none)
    else => return none
  }

  if line.spelling() == text { line } else { none }
}

pub type Ending = accused(Accusation, seed: Size) | quit | void(Moment?) | unfinished

pub type Record {
  pub readonly student: Student,
  pub readonly opened: Moment,
  pub readonly fault: Fault,
  pub readonly allowance: Size,
  pub readonly has_chosen_seed: Bool,
  pub readonly asked: List<Question>,
  pub readonly ending: Ending,
}
  // It tells of a game that could have been played.
  claim @fault.telltales().size <= @allowance
  claim @asked.size <= @allowance
  claim if @ending is :accused(made, _) {
    every position in made.cited { position < @asked.size }
  }

pub type Flaw = no_heading | bad_line(number: Int) | too_few_turns | overspent | not_observed

pub Flaw is Shown {
  fn text(self) -> LogLine {
    match self {
      :no_heading => "it doesn't begin with the student, opened, case and turns lines"
      :bad_line(number) => "line {number} isn't what a record has there"
      :too_few_turns => "it has too few turns for its complaint"
      :overspent => "it has more questions than turns"
      :not_observed => "it cites an observation that was never made"
    }
  }
}

// A last line without its newline may be a write that was cut short, so it's ignored.
fn parse_lines(contents: [u8]) -> List<Line> {
  (whole, some(_)) = contents.cut_last('\n') else return []
  var lines = List<Line>()
  for bytes in whole.split('\n') {
    lines.push(parse_line(bytes) else fail Flaw.bad_line(lines.size + 1))
  }

  lines
}

// The order of a record's lines. It may stop anywhere after `turns`, as a game that's cut off does.
table can_follow(previous: Line, next: Line) -> Bool {
  :student(_)                          | :opened(_)   => true
  :opened(_)                           | :case(_)     => true
  :case(_)                             | :turns(_)    => true
  :turns(_)                            | :chosen_seed => true
  :turns(_) or :chosen_seed or :ask(_) | :ask(_) or :accuse(_) or :quit or :void(_) => true
  :accuse(_) or :quit                  | :seed(_)     => true
  _                                    | _            => false
}

fn ending_of(lines: [Line]) -> Ending {
  match lines {
    [.., :accuse(made), :seed(seed)] => :accused(made, seed)
    [.., :quit, :seed(_)] => :quit
    [.., :void(moment)] => :void(moment)
    else => :unfinished
  }
}

// Returns what the accusation cites, even if the record stops before its seed.
fn citations_of(lines: [Line]) -> [Size] {
  if lines is [.., :accuse(made)] | [.., :accuse(made), :seed(_)] { made.cited } else { [] }
}

// Returns why no game could have gone like this, or none if one could.
fn impossibility(fault: Fault, allowance: Size, asked: [Question], cited: [Size]) -> Flaw? {
  if fault.telltales().size > allowance { return :too_few_turns }
  if asked.size > allowance { return :overspent }
  if cited.any(position => position >= asked.size) { return :not_observed }
  none
}

pub fn parse(contents: [u8]) -> Record {
  lines = parse_lines(contents)
  [:student(student), :opened(opened), :case(fault), :turns(allowance), ..] =
    lines else fail Flaw.no_heading

  var has_chosen_seed = false, asked = List<Question>()
  for at in 1..lines.size {
    if not can_follow(lines[at - 1], lines[at]) { fail Flaw.bad_line(at + 1) }
    match lines[at] {
      :chosen_seed => has_chosen_seed = true
      :ask(question) => asked.push(question)
      else => {}
    }
  }

  if impossibility(fault, allowance, asked, citations_of(lines)) is some(flaw) { fail flaw }
  Record { student, opened, fault, allowance, has_chosen_seed, asked, ending: ending_of(lines) }
}
