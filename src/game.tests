import system { FakeDisk, FakeStdin, FakeStdout }
import ./mystery { Fault, Suspect }
import ./record
import ./recorder { Destination }
import ./samples { report_case, report_evidence, seen, shown_by, survey_showing }

test "a case opens on the first watch that shows what was planted" (fault: Fault, seed: Int) {
  cast = casting.deal(fault, seed)
  var watches = 0
  (case, _) = open_case(cast, 5, [], () => {
    watches += 1
    survey_showing(if watches < 3 { [[false; 6]; 9] } else { cast.evidence() })
  })

  expect watches == 3 and case.culprit == cast.culprit and case.turns_left() == 5
}

test "a case stays shut if any one sign isn't as it was planted" (
  fault: Fault,
  seed: Int,
  question: Question,
  suspect: Suspect,
) {
  cast = casting.deal(fault, seed)
  var live = cast.evidence()
  live[Int(question)][Int(suspect)] = not live[Int(question)][Int(suspect)]
  expect open_case(cast, 5, [], () => survey_showing(live)) fails NotVerified {}
}

// The courier has let go of the pipe.
fn tampered_survey() -> Survey {
  var evidence = report_evidence()
  evidence[Int(Question.pipes)] = shown_by([:archiver, :backup])
  survey_showing(evidence)
}

test "an unlucky watch is repeated, and costs nothing extra" {
  var case = report_case([]), watches = 0
  _ = ask(edit case, :pipes, () => {
    watches += 1
    if watches == 1 { tampered_survey() } else { survey_showing(report_evidence()) }
  })

  expect case.notebook == [seen(:pipes)]
}

test "evidence that stays changed voids the case" {
  var case = report_case([])
  expect ask(edit case, :pipes, tampered_survey) fails Disturbed { question: :pipes }
  expect case.notebook.is_empty()
}

with Stdin = FakeStdin.new(""), Stdout = FakeStdout.new()

fn printed() -> Text { Stdout.out.utf8_lossy() }

// Plays the sample case with this input, and returns the case as it was left.
fn play(typed: [u8], left_out: [Question] = []) -> Case {
  Stdin.input = copy typed
  var case = report_case([], left_out), recorder = Recorder.new(none)
  _ = investigate(edit case, "The briefing", edit recorder, () => survey_showing(report_evidence()))
  case
}

test "mistakes and rereading are free" {
  expect play("pipes\nnotes\ncase\nhelp\npipez\n\ncpu reads\nquit\ncpu\n").turns_left() == 4
  expect printed().count("Observation 1: Who holds a pipe?") == 2
  expect printed().count("The briefing") == 2
}

test "bytes that aren't text are only a mistake" {
  expect play([0xff, 0x1b, '\n']).turns_left() == 5
  expect printed().contains(Mistake.unknown.advice)
}

test "the student gets the first five answers, and no more" (asked: List<Question>) {
  case = play(asked.map(question => "{question.name}\n").join(""))
  expect case.notebook == asked.first_items(5).map(question => seen(question))
  expect printed().count("Observation ") == min(asked.size, 5)
  expect printed().count(Mistake.no_turns_left.advice) == max(asked.size - 5, 0)
}

type Line = question(Question) | free(u8)

const free_lines = ["notes", "case", "help", "", "pipez", "cpu reads", "accuse", "accuse backup 6"]

test "each prompt counts the turns left, however questions and free lines are mixed" (
  lines: List<Line>,
) {
  var typed = "", left = 5, expected: List<Text> = ["5"]
  for line in lines {
    match line {
      :question(question) => {
        typed.add("{question.name}\n")
        if left > 0 { left -= 1 }
      }
      :free(which) => typed.add("{free_lines[Int(which) % free_lines.size]}\n")
    }

    expected.push("{left}")
  }

  _ = play(typed)
  output = printed()
  prompts = output.lines().filter(line => line.ends_with(" left] > "))
  expect prompts.map(prompt => "{prompt[1..].cut(' ').0}") == expected
}

test "an accusation is taken only once it cites what was observed" {
  Stdin.input = copy "pipes\naccuse courier 1 2\ncpu\naccuse courier 1 2\nwrites\n".bytes
  var case = report_case([]), recorder = Recorder.new(none)
  outcome = investigate(edit case, "", edit recorder, () => survey_showing(report_evidence()))
  expect outcome == :ended(Accusation { accused: :courier, cited: [0, 1] })
  expect case.notebook.size == 2
  expect printed().count(Mistake.not_observed.advice) == 1
}

test "after the last answer nothing looks at the helpers, so tampering can't void the case" {
  Stdin.input = copy "pipes\nnotes\ncase\naccuse courier 1 2 3\n".bytes
  var case = report_case([:pipes, :cpu, :writes, :state, :locks]), watches = 0
  var recorder = Recorder.new(none)
  outcome = investigate(edit case, "", edit recorder, () => {
    watches += 1
    tampered_survey()
  })

  expect watches == 0
  expect outcome is :ended(some(made)) and grading.grade(case, made).points == 100
}

const not_in_lab = "That question isn't part of this lab. Type help to list the ones that are.\n"

test "both lists of questions omit those that are left out, and keep their order" {
  _ = play("help\n", left_out: [:children, :locks, :children])
  output = printed()
  listed =
    output.lines().filter(line => line.ends_with("?")).map(line => "{line.trim().cut(' ').0}")
  offered: List<Text> = ["pipes", "files", "state", "cpu", "memory", "reads", "writes"]
  expect listed == offered + offered
}

test "a left-out question is free, however it's typed" {
  typed = each("locks", "LOCKS", "ask locks", "  Ask,\tLocks, ")
  expect play("{typed}\n", left_out: [:locks]).turns_left() == 5
  expect printed().ends_with("[5 turns left] > \n{not_in_lab}\n[5 turns left] > \n")
}

test "a left-out question gets the same reply with no turns left" {
  _ = play("{"cpu\n".repeat(5)}locks\n", left_out: [:locks])
  expect printed().ends_with("[0 turns left] > \n{not_in_lab}\n[0 turns left] > \n")
}

test "the student gets the first five answers that aren't left out" (
  asked: List<Question>,
  unwanted: List<Question>,
) {
  left_out = unwanted.filter(question => question is not :pipes | :cpu | :writes)
  allowed = asked.filter(question => not left_out.has(question))
  case = play(asked.map(question => "{question.name}\n").join(""), left_out)
  expect case.notebook == allowed.first_items(5).map(question => seen(question))
  expect printed().count(not_in_lab) == asked.size - allowed.size
  expect left_out.all(question => not printed().contains(question.wording))
}

with Fs, Disk, FileInfo, FileControl = FakeDisk.new()

fn begin_record(case: Case) -> Recorder {
  io.make_folders("lab")
  var recorder = Recorder.new(Destination { student: "ann", folder: "lab" })
  recorder.begin(case, has_chosen_seed: false)
  recorder
}

// Returns what follows the record's first four lines.
fn recorded() -> Text {
  text = io.read_text("lab/{io.list_names("lab")[0]}")
  text.cut_text("turns 5\n").1 else panic("it has a heading")
}

fn void_line() -> Text { record.spell([:void(Clock.now() + 1s)]) }

test "only answers are recorded, and not free lines, mistakes or a question too many" {
  Stdin.input = copy "{free_lines.join("\n")}\nASK Pipes\n{"cpu\n".repeat(5)}".bytes
  var case = report_case([])
  var recorder = begin_record(case)
  _ = investigate(edit case, "", edit recorder, () => survey_showing(report_evidence()))
  expect recorded() == "ask pipes\n" + "ask cpu\n".repeat(4)
}

test "changed evidence is recorded as void alone" {
  Stdin.input = copy "cpu\npipes\n".bytes
  var case = report_case([])
  var recorder = begin_record(case)
  expect investigate(edit case, "", edit recorder, tampered_survey) fails Disturbed { .. }
  expect recorded() == "ask cpu\n{void_line()}"
}

data TooBusy {}

fn failing_watch() -> Survey { fail TooBusy {} }

test "a watch that fails, as on a busy machine, is recorded as void" {
  Stdin.input = copy "cpu\n".bytes
  var case = report_case([])
  var recorder = begin_record(case)
  expect investigate(edit case, "", edit recorder, failing_watch) fails TooBusy {}
  expect recorded() == void_line()
}

test "a left-out question makes no watch, and adds nothing to the record" {
  Stdin.input = copy "locks\n".bytes
  var case = report_case([], left_out: [:locks])
  var recorder = begin_record(case)
  expect investigate(edit case, "", edit recorder, failing_watch) == :ended(none)
  expect recorded() == ""
}

test "an answer that can't be recorded isn't shown, and doesn't make the record void" {
  Stdin.input = copy "cpu\n".bytes
  var case = report_case([])
  var recorder = begin_record(case)
  Fs.free_bytes = 0
  outcome = investigate(edit case, "", edit recorder, () => survey_showing(report_evidence()))
  expect outcome == :unrecorded and recorder.handout() is not none
  expect recorded() == "" and not printed().contains("Observation")
}
