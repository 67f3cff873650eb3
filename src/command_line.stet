// The options, which game they deal, and why they're refused if they can deal none.
import cli
import system
import ./casefile { Unfair }
import ./casting
import ./mystery { Fault, Question }
import ./question_list { QuestionList }
import ./record { Student }
import ./recorder { Destination }

// Starts a family of misbehaving processes. Find the culprit before your turns run out.
pub data Arguments {
  options: Options,
  student: Student?,  // whose attempt this is, for --record
  record: cli.File?,  // record the attempt in a new file in this folder
  marks: cli.File?,   // print the marks for the records in this folder, and play no case
}
  where marks is none or (options == no_options and student is none and record is none),
    "--marks takes no other option",
    student is none or record is not none, "--student needs --record",
    record is none or student is not none, "--record needs --student"

Arguments is cli.Cli {
  student as "--student NAME", record as "--record DIR", marks as "--marks DIR"
}

pub fn Arguments.destination(self) -> Destination? {
  Destination { student: try @student, folder: (try @record).path() }
}

// The arguments that decide which game is dealt.
pub data Options {
  case: Fault?,  // which complaint to investigate, if not one at random
  seed: Size?,   // the same seed deals the same case, so that a class can share one
  turns: Size?,  // how many questions may be asked, if not two more than the case needs
  // leave out these questions, and the cases that need them
  without: List<QuestionList>,
}

Options is cli.Cli { case as "--case", without as "--without LIST" }

const no_options = Options { case: none, seed: none, turns: none, without: [] }

pub spec fn Options.leave_out(self, question: Question) -> Bool {
  any list in @without { list.questions.has(question) }
}

// Each of them once, in the order that `help` has.
pub fn Options.left_out(self) -> List<Question> {
  claim every question: Question { result.has(question) == @leave_out(question) }

  Question.all.filter(question => @without.any(list => list.questions.has(question)))
}

// The options leave this complaint open, and turns enough for its known solution.
pub spec fn Options.admit(self, fault: Fault) -> Bool {
  (@case is none or @case == fault) and if @turns is some(turns) { fault.telltales().size <= turns }
}

// They also leave every question that the solution asks.
pub spec fn Options.can_deal(self, fault: Fault) -> Bool {
  @admit(fault)
    and every question: Question { not (fault.is_telltale(question) and @leave_out(question)) }
}

pub fn Options.allowance(self, fault: Fault) -> Size { @turns else fault.default_turns() }

// Picks a complaint that fits the turns, and needs no left-out question. If none fits the turns,
// fails with the fewest that would do.
pub fn Options.choose_fault(self, seed: Size) -> Fault {
  claim fails == every fault: Fault { not @can_deal(fault) }
  claim (fails Unfair(:too_few_turns(_))) == every fault: Fault { not @admit(fault) }
  claim if succeeds { @can_deal(result) }

  offered = Fault.all.filter(fault => @case is none or @case == fault)
  fitting = offered.filter(fault => fault.telltales().size <= @allowance(fault))
  if fitting.is_empty() {
    fewest = offered.map(fault => fault.telltales().size).min() else panic("a case is on offer")
    fail Unfair.too_few_turns(fewest)
  }

  left_out = @left_out()
  solvable = fitting.filter(fault => not fault.needs_any(left_out))
  if solvable.is_empty() { fail Unfair.too_few_questions }
  casting.draw_fault(seed, solvable)
}

// Says why --turns leaves no case to deal.
pub fn Options.lack_of_turns(self, needed: Size) -> LogLine {
  if @case is none {
    "every case needs at least {needed} turns"
  } else {
    "this case needs at least {needed} turns"
  }
}

// Says why --without leaves no case to deal.
pub fn Options.lack_of_questions(self) -> LogLine {
  if @case is some(fault) {
    needed = @left_out().filter(question => fault.is_telltale(question))
    "this case needs {system.unquoted_line(question_list.spell(needed))}, which --without leaves out"
  } else if @turns is none {
    "every case needs a question that --without leaves out"
  } else {
    "every case that fits the turns needs a question that --without leaves out"
  }
}

// The command line that deals this game again.
pub fn Options.replay(self, fault: Fault, seed: Size) -> Text {
  var line = "--case {fault.name} --seed {seed}"
  if @turns is some(turns) { line.add(" --turns {turns}") }
  if not @without.is_empty() { line.add(" --without {question_list.spell(@left_out())}") }
  line
}
