import ./mystery { Question, Suspect, culprit_shows }
import ./record { Line, parse, spell }

const heading = "student,report,payroll,memory,battery,disk,defunct,total,attempts,voids\n"
const solved = "ask locks\nask state\naccuse archiver 1 2\nseed 4\n"
const guessed = "accuse archiver guess\nseed 4\n"

fn payroll(file_name: Str, student: Str, time: Str, rest: Str) -> Attempt {
  text = "student {student}\nopened 2027-01-08T{time}Z\ncase payroll\nturns 4\n{rest}"
  Attempt { file_name: file_name.bytes, record: parse(text) }
}

test "the first try counts, even if a replay does better" {
  (ending, earned) = each(("quit\nseed 4\n", 0), ("ask locks\n", 0), (guessed, 25))
  attempts = [payroll("a", "ann", "09:30:01", solved), payroll("b", "ann", "09:30:00", ending)]
  expect sheet(attempts).text == "{heading}ann,,{earned},,,,,{earned},2,0\n"
  expect sheet(attempts.reversed()) == sheet(attempts)
}

test "within one second, the file's name decides" {
  attempts = [payroll("f9", "ann", "09:30:00", solved), payroll("f10", "ann", "09:30:00", guessed)]
  expect sheet(attempts).text == "{heading}ann,,25,,,,,25,2,0\n"
  expect sheet(attempts.reversed()) == sheet(attempts)
}

test "a void attempt is tallied, but leaves its cell for the next" {
  void = payroll("a", "ann", "09:30:00", "void\n")
  expect sheet([copy void]).text == "{heading}ann,,,,,,,0,1,1\n"
  expect sheet([void, payroll("b", "ann", "09:31:00", solved)]).text
    == "{heading}ann,,100,,,,,100,2,1\n"
}

// With so few seconds and names, tries often overlap or tie.
type Second = Int where 0 <= it <= 9
type Outcome = voided(Second) | bare_void | finished | unfinished
data Try { opened: Second, name: u8, outcome: Outcome, is_payroll: Bool }

fn Try.order(self) -> (Int, Int) { (@opened, @name) }

fn Try.attempt(self) -> Attempt {
  ending: Text = match @outcome {
    :voided(second) => "void 2027-01-08T09:30:0{second}Z\n"
    :bare_void => "void\n"
    :finished => guessed
    :unfinished => ""
  }

  case = if @is_payroll { "payroll" } else { "disk" }
  text = "student ann\nopened 2027-01-08T09:30:0{@opened}Z\ncase {case}\nturns 4\n{ending}"
  Attempt { file_name: [@name], record: parse(text) }
}

// The rule as the ticket words it.
fn model_counted(tries: [Try]) -> Try? {
  var rest = tries.filter(each => each.is_payroll)
  while rest.find_min_by(each => each.order()) is some(at) {
    first = rest.remove(at)
    match first.outcome {
      :voided(second) => rest.retain(each => each.opened >= second)
      :bare_void => {}
      :finished | :unfinished => return first
    }
  }

  none
}

test "the try that counts is the model's, however the tries overlap" (tries: List<Try>) {
  expect counted(tries.map(each => each.attempt()), :payroll)
    == model_counted(tries).map(each => each.attempt())
}

test "voiding the try that counts never promotes one that was already open" (
  tries: List<Try>,
  now: Second,
) {
  var attempts = tries.map(each => each.attempt())
  first = counted(attempts, :payroll) else return
  at = attempts.find(first) else panic("it's one of them")
  attempts[at] = Try { ..tries[at], outcome: :voided(now) }.attempt()
  if counted(attempts, :payroll) is some(next) {
    expect next.record.opened.seconds().floor_mod(60) >= now
  }
}

test "rows are in the byte order of the names" {
  attempts =
    ["s_1", "sa", "s9", "s10", "s.1", "s", "s-1"].map(name => payroll("a", name, "09:30:00", ""))
  text = sheet(attempts).text
  expect text.lines().map(line => line.cut(',').0).join(" ") == "student s s-1 s.1 s10 s9 s_1 sa"
}

test "a record earns what its game gave, whatever the answers that had no bearing" (
  fault: Fault,
  seed: Size,
  looks: List<(Observation, Bool)>,
  innocent: Suspect?,
) {
  cast = casting.deal(fault, seed)
  var case = Case.open(fault, cast.culprit, cast.evidence(), looks.size + 3)
  var made = Accusation { accused: innocent else cast.culprit, cited: [] }
  var lines: List<Line> = [
    :student("ann"),
    :opened(Moment.epoch()),
    :case(fault),
    :turns(case.allowance),
  ]
  for position, (noise, is_cited) in looks {
    question = noise.question
    planted = Observation { question, answer: cast.evidence()[Int(question)] }
    case.record(if culprit_shows(fault, question) is none { noise } else { planted })
    lines.push(:ask(question))
    if is_cited { made.cited.push(position) }
  }

  written = spell(lines) + spell([:accuse(made), :seed(seed)])
  expect points(parse(written)) == grading.grade(case, made).points
}
