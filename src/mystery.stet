// The suspects, the questions and the faults, and how an answer rules a suspect out.

pub type Suspect = archiver | backup | courier | digest | exporter | fetcher

pub const suspect_count = 6

// Each question looks for one sign, which a suspect either shows or doesn't.
pub table Question | wording: Str                    | sign: Str {
  pipes            | "Who holds a pipe?"             | "holding report.pipe open for writing"
  locks            | "Who holds a lock?"             | "holding a lock on the ledger"
  files            | "Who has which files open?"     | "holding a deleted file open"
  state            | "Who is asleep, or stopped?"    | "stopped"
  cpu              | "Who is using the CPU?"         | "using the CPU"
  memory           | "Whose memory is growing?"      | "growing in memory"
  reads            | "Who is reading data?"          | "reading data"
  writes           | "Who is writing data?"          | "writing data"
  children         | "Who has children, or zombies?" | "the parent of a zombie"
}

pub const question_count = 9

// A fault is named for its complaint, so that choosing one gives nothing away.
pub type Fault = report | payroll | memory | battery | disk | defunct

// Returns whether the culprit shows a question's sign, or none if the complaint doesn't say.
// story.stet's proofs and tests hold this table and the next to the complaints' words.
pub table stated(fault: Fault, question: Question) -> Bool? {
  :report  | :pipes            => true
  :report  | :cpu or :writes   => false
  :payroll | :locks or :state  => true
  :memory  | :memory           => true
  :memory  | :reads            => false
  :battery | :cpu              => true
  :battery | :reads or :writes => false
  :disk    | :files or :writes => true
  :defunct | :children         => true
  :defunct | :state            => false
  _        | _                 => none
}

// What follows from the stated facts, because a stopped process does no work.
table implied(fault: Fault, question: Question) -> Bool? {
  :payroll                     | :cpu or :memory or :reads or :writes => false
  :memory or :battery or :disk | :state                               => false
  _                            | _                                    => none
}

pub fn culprit_shows(fault: Fault, question: Question) -> Bool? {
  stated(fault, question) else implied(fault, question)
}

pub fn Fault.is_telltale(self, question: Question) -> Bool { stated(self, question) is not none }

// The questions about the stated facts. Asking them all is the known solution.
pub fn Fault.telltales(self) -> List<Question> {
  Question.all.filter(question => @is_telltale(question))
}

// The default allowance is the length of the known solution, and this many more.
const spare_turns = 2

pub fn Fault.default_turns(self) -> Size { @telltales().size + spare_turns }

// Whether the known solution asks one of these questions.
pub fn Fault.needs_any(self, questions: [Question]) -> Bool {
  questions.any(question => @is_telltale(question))
}

// Whether each suspect shows a sign, in the order of `Suspect.all`.
pub type Answer = [Bool; suspect_count]

pub data Observation { question: Question, answer: Answer }

pub fn Observation.rules_out(self, fault: Fault, suspect: Suspect) -> Bool {
  claim result == (culprit_shows(fault, @question) == some(not @answer[Int(suspect)]))

  expected = culprit_shows(fault, @question) else return false
  @answer[Int(suspect)] != expected
}

pub fn is_ruled_out(fault: Fault, observations: [Observation], suspect: Suspect) -> Bool {
  observations.any(observation => observation.rules_out(fault, suspect))
}
