import time
import server/scenarios { CommandResult, run_command, write_file }
import ./main { expect_refusal }
import ./mystery { Question, Suspect, culprit_shows }
import ./record { Line, parse, spell }

// Every time in these tests is how long it has been since nine, on the morning of the lab.
fn lab_time(past_nine: Duration) -> Moment {
  nine = time.parse("2027-01-08T09:00:00Z") else panic("it's a time")
  nine + past_nine
}

fn spell_time(past_nine: Duration) -> Text { "{lab_time(past_nine)}".replace(".000Z", "Z") }

// A record's heading, and then `rest`.
fn record_text(student: Str, opened: Duration, fault: Fault, turns: Int, rest: Str) -> Text {
  "student {student}\nopened {spell_time(opened)}\ncase {fault.name}\nturns {turns}\n{rest}"
}

// The rest of a record whose game ended in an accusation.
fn accusing(accusation: Str, asked: Str, seed: Int) -> Text {
  questions = asked.words().map(question => "ask {question}\n").join("")
  "{questions}accuse {accusation}\nseed {seed}\n"
}

fn void_at(voided: Duration) -> Text { "void {spell_time(voided)}\n" }

const solved_report = accusing("exporter 1 2 3", asked: "pipes cpu writes", seed: 3)  // 100 points
const solved_payroll = accusing("archiver 1 2", asked: "locks state", seed: 4)        // 100 points
const by_locks = accusing("archiver 1", asked: "locks", seed: 4)                      // 85 points
const by_state = accusing("archiver 1", asked: "state", seed: 4)                      // 70 points
const guessed = accusing("archiver guess", asked: "", seed: 4)                        // 25 points

fn payroll_attempt(name: Str, student: Str, opened: Duration, rest: Str) -> Attempt {
  Attempt { file_name: name.bytes, record: parse(record_text(student, opened, :payroll, 4, rest)) }
}

fn write_record(name: Str, student: Str, opened: Duration, fault: Fault, turns: Int, rest: Str) {
  write_file("lab/{name}.case", record_text(student, opened, fault, turns, rest))
}

// The files are numbered from 00, in the order that's given.
fn write_payroll_records(records: [(Str, Duration, Text)]) {
  for at, (student, opened, rest) in records {
    write_record(at.zero_pad(2), student, opened, :payroll, 4, rest)
  }
}

const header = "student,report,payroll,memory,battery,disk,defunct,total,attempts,voids\n"

// Each of `bad` is what's said of a record that's left out, and each remark of one that counts.
fn expect_marks(rows: [Str], bad: [Str] = [], remarks: [Str] = []) {
  expect run_command("--marks lab") == CommandResult {
    exit_code: if bad.is_empty() { 0 } else { 1 },
    stdout: header + rows.map(row => "{row}\n").join(""),
    stderr: bad.map(reason => "detective: left out {reason}\n").join("")
      + remarks.map(remark => "detective: {remark}\n").join(""),
  }
}

// What a record earns.

test "each record earns what the game gives" with scenarios {
  scenarios.run(main.main, autostart: false, () => {
    write_record("4", "ann", 40m, :report, 5, solved_report)
    write_record("3", "ann", 30m, :payroll, 4, solved_payroll)
    ann = "ann,100,100,,,,,200,2,0"

    writes_uncited = accusing("exporter 3 2 2", asked: "pipes pipes cpu writes", seed: 3)
    no_telltale_cited = accusing("archiver 1 2", asked: "children memory locks state", seed: 4)
    write_record("6", "bo", 41m, :report, 5, writes_uncited)
    write_record("5", "bo", 31m, :payroll, 4, no_telltale_cited)
    bo = "bo,85,40,,,,,125,2,0"

    wrong_name = accusing("digest 1 2 3", asked: "pipes cpu writes", seed: 3)
    write_record("1", "cy", 30m, :report, 5, wrong_name)
    write_record("2", "cy", 35m, :payroll, 2, guessed)
    cy = "cy,0,25,,,,,25,2,0"

    expect_marks([ann, bo, cy])
  })
}

test "the other four complaints are marked by their own facts" with scenarios {
  scenarios.run(main.main, autostart: false, () => {
    write_record("a", "ann", 30m, :memory, 4, accusing("courier 1 2", "memory reads", seed: 10))
    write_record("b", "ann", 35m, :battery, 5, accusing("fetcher 1 3", "cpu reads writes", seed: 0))
    write_record("c", "ann", 40m, :disk, 4, accusing("exporter 1", "files", seed: 1))
    write_record("d", "ann", 45m, :defunct, 4, accusing("digest 2", "children state", seed: 1))
    expect_marks(["ann,,,100,85,70,40,295,4,0"])
  })
}

test "a record earns points for the rule that a stopped process does no work" with scenarios {
  scenarios.run(main.main, autostart: false, () => {
    by_all_work = accusing("archiver 1 2 3 4", asked: "cpu memory reads writes", seed: 4)
    write_record("a", "ann", 30m, :payroll, 4, accusing("archiver 1", "cpu", seed: 4))
    write_record("b", "bo", 30m, :payroll, 4, by_all_work)
    write_record("c", "cy", 30m, :memory, 4, accusing("courier 1", "state", seed: 10))
    write_record("d", "di", 30m, :disk, 4, accusing("exporter 1 2", "files state", seed: 1))
    expect_marks([
      "ann,,55,,,,,55,1,0", "bo,,70,,,,,70,1,0", "cy,,,40,,,,40,1,0", "di,,,,,100,,100,1,0",
    ])
  })
}

test "a record earns what its game gave, whatever the answers that had no bearing" (
  fault: Fault,
  seed: Size,
  looks: List<(Observation, Bool)>,
  innocent: Suspect?,
) {
  cast = casting.deal(fault, seed)
  var case = Case.open(fault, cast.culprit, cast.evidence(), looks.size + 3)
  var made = Accusation { accused: innocent else cast.culprit, cited: [] }
  var lines = List<Line>()
  for position, (noise, is_cited) in looks {
    question = noise.question
    planted = Observation { question, answer: cast.evidence()[Int(question)] }
    case.spend_turn(if culprit_shows(fault, question) is none { noise } else { planted })
    lines.push(:ask(question))
    if is_cited { made.cited.push(position) }
  }

  rest = spell(lines) + spell([:accuse(made), :seed(seed)])
  written = record_text("ann", 30m, fault, case.allowance, rest)
  expect points(parse(written)) == grading.grade(case, made).points
}

test "an unfinished record earns nothing, and still counts" with scenarios {
  scenarios.run(main.main, autostart: false, () => {
    write_record("a", "s10", 30m, :payroll, 4, "ask locks\nask state\n")
    write_record("b", "s10", 33m, :payroll, 4, solved_payroll)
    write_record("c", "s9", 30m, :payroll, 4, solved_payroll.trim_suffix("\n"))
    write_record("d", "s9", 40m, :battery, 5, "ask cpu\nask rea")
    write_record("e", "s.1", 30m, :defunct, 4, "")
    write_record("f", "s.1", 31m, :report, 5, solved_report)
    expect_marks(["s.1,100,,,,,0,100,2,0", "s10,,0,,,,,0,2,0", "s9,,0,,0,,,0,2,0"])
  })
}

// Which attempt counts.

test "the first attempt counts, even if a replay does better" {
  (ending, earned) = each(("quit\nseed 4\n", 0), ("ask locks\n", 0), (guessed[..], 25))
  attempts = [
    payroll_attempt("a", "ann", 30m + 1s, solved_payroll),
    payroll_attempt("b", "ann", 30m, ending),
  ]
  expect sheet(attempts).text == "{header}ann,,{earned},,,,,{earned},2,0\n"
  expect sheet(attempts.reversed()) == sheet(attempts)
}

test "within one second, the file's name decides" {
  attempts = [
    payroll_attempt("f9", "ann", 30m, solved_payroll),
    payroll_attempt("f10", "ann", 30m, guessed),
  ]
  expect sheet(attempts).text == "{header}ann,,25,,,,,25,2,0\n"
  expect sheet(attempts.reversed()) == sheet(attempts)
}

test "a void attempt is tallied, but leaves its cell for the next" {
  void = payroll_attempt("a", "ann", 30m, "void\n")
  expect sheet([copy void]).text == "{header}ann,,,,,,,0,1,1\n"
  expect sheet([void, payroll_attempt("b", "ann", 31m, solved_payroll)]).text
    == "{header}ann,,100,,,,,100,2,1\n"
}

test "the first attempt that isn't void is the one that's marked" with scenarios {
  scenarios.run(main.main, autostart: false, () => {
    write_record("a", "ann", 23h, :payroll, 4, solved_payroll)
    write_record("b", "ann", 30m, :payroll, 4, "quit\nseed 4\n")
    write_record("c", "bo", 30m, :payroll, 4, "ask locks\nvoid\n")
    write_record("d", "bo", 32m, :payroll, 4, by_locks)
    write_record("e", "bo", 34m, :payroll, 4, solved_payroll)
    write_record("f10", "cy", 30m, :payroll, 4, by_state)
    write_record("f9", "cy", 30m, :payroll, 4, solved_payroll)
    write_record("g", "di", 30m, :disk, 4, "void\n")
    expect_marks(["ann,,0,,,,,0,2,0", "bo,,85,,,,,85,3,1", "cy,,70,,,,,70,2,0", "di,,,,,,,0,1,1"])
  })
}

test "an attempt that opened before an earlier one was void is skipped" with scenarios {
  scenarios.run(main.main, autostart: false, () => {
    write_payroll_records([
      ("ann", 30m, void_at(35m)),
      ("ann", 31m, solved_payroll),
      ("bo", 30m, "ask locks\n{void_at(35m)}"),
      ("bo", 35m - 1s, solved_payroll),
      ("bo", 35m, by_locks),
      ("bo", 40m, solved_payroll),
    ])
    expect_marks(["ann,,,,,,,0,2,1", "bo,,85,,,,,85,4,1"])
  })
}

test "a skipped attempt affects no other, and nor does a void after the one that counts"
    with scenarios {
  scenarios.run(main.main, autostart: false, () => {
    write_payroll_records([
      ("ann", 30m, void_at(35m)),
      ("ann", 31m, void_at(50m)),
      ("ann", 36m, by_state),
      ("ann", 51m, solved_payroll),
      ("bo", 30m, void_at(32m)),
      ("bo", 33m, void_at(40m)),
      ("bo", 34m, solved_payroll),
      ("bo", 41m, by_locks),
      ("cy", 30m, by_state),
      ("cy", 31m, void_at(45m)),
      ("cy", 46m, solved_payroll),
    ])
    expect_marks(["ann,,70,,,,,70,4,2", "bo,,85,,,,,85,4,2", "cy,,70,,,,,70,3,1"])
  })
}

test "a void skips nothing if it's bare, cut short or at another complaint" with scenarios {
  scenarios.run(main.main, autostart: false, () => {
    write_record("report", "ann", 31m, :report, 5, solved_report)
    write_payroll_records([
      ("ann", 30m, void_at(45m)),
      ("bo", 30m, "void\n"),
      ("bo", 30m, solved_payroll),
      ("cy", 30m, void_at(30m + 5s)),
      ("cy", 30m, solved_payroll),
      ("di", 30m, void_at(35m).trim_suffix("\n")),
      ("di", 36m, solved_payroll),
    ])
    expect_marks([
      "ann,100,,,,,,100,2,1", "bo,,100,,,,,100,2,1", "cy,,,,,,,0,2,1", "di,,0,,,,,0,2,0",
    ])
  })
}

// A generated attempt of Ann's. With so few seconds and names, they often overlap or tie.
data Sketch { opened: Second, name: u8, outcome: Outcome, is_payroll: Bool }
type Second = Int where 0 <= it <= 9
type Outcome = voided(Second) | bare_void | finished | unfinished

fn Sketch.order(self) -> (Int, Int) { (@opened, @name) }

fn Sketch.attempt(self) -> Attempt {
  ending: Text = match @outcome {
    :voided(second) => void_at(1s * second)
    :bare_void => "void\n"
    :finished => guessed
    :unfinished => ""
  }

  text = record_text("ann", 1s * @opened, if @is_payroll { :payroll } else { :disk }, 4, ending)
  Attempt { file_name: [@name], record: parse(text) }
}

// The first attempt counts unless it's void. If it is, those that opened before its void's time
// are dropped, and the rest are taken likewise.
fn model_counted(sketches: [Sketch]) -> Sketch? {
  var rest = sketches.filter(each => each.is_payroll)
  while rest.find_min_by(each => each.order()) is some(at) {
    first = rest.remove(at)
    match first.outcome {
      :voided(second) => rest.retain(each => each.opened >= second)
      :bare_void => {}
      :finished | :unfinished => return first
    }
  }

  none
}

test "the attempt that counts is the model's, however they overlap" (sketches: List<Sketch>) {
  expect counted(sketches.map(each => each.attempt()), :payroll)
    == model_counted(sketches).map(each => each.attempt())
}

test "voiding the attempt that counts never promotes one that was already open" (
  sketches: List<Sketch>,
  now: Second,
) {
  var attempts = sketches.map(each => each.attempt())
  first = counted(attempts, :payroll) else return
  at = attempts.find(first) else panic("it's one of them")
  attempts[at] = Sketch { ..sketches[at], outcome: :voided(now) }.attempt()
  if counted(attempts, :payroll) is some(next) { expect next.record.opened >= lab_time(1s * now) }
}

// The remarks on seeds and turns.

test "a chosen seed is pointed out, if its attempt counts" with scenarios {
  scenarios.run(main.main, autostart: false, () => {
    write_payroll_records([
      ("ann", 30m, "chosen seed\n{solved_payroll}"),
      ("bo", 30m, "chosen seed\n{void_at(31m)}"),
      ("bo", 32m, by_locks),
      ("cy", 30m, "chosen seed\n"),
    ])
    expect_marks(["ann,,100,,,,,100,1,0", "bo,,85,,,,,85,2,1", "cy,,0,,,,,0,1,0"], remarks: [
      "ann's payroll had a chosen seed",
      "cy's payroll had a chosen seed",
    ])
  })
}

test "more turns than the default are pointed out, and fewer aren't" with scenarios {
  scenarios.run(main.main, autostart: false, () => {
    write_record("a", "ann", 30m, :payroll, 9, solved_payroll)
    write_record("b", "bo", 30m, :payroll, 2, solved_payroll)
    write_record("c", "bo", 40m, :report, 5, solved_report)
    expect_marks(["ann,,100,,,,,100,1,0", "bo,100,100,,,,,200,2,0"], remarks: [
      "ann's payroll had 9 turns, not 4",
    ])
  })
}

test "the remarks are in the table's order, with the seed first" with scenarios {
  scenarios.run(main.main, autostart: false, () => {
    write_record("a", "ann", 30m, :payroll, 4, void_at(20m))  // The clock was set back.
    write_record("b", "ann", 30m, :payroll, 9, "chosen seed\n{solved_payroll}")
    write_record("c", "ann", 40m, :report, 6, "chosen seed\nquit\nseed 3\n")
    expect_marks(["ann,0,100,,,,,100,3,1"], remarks: [
      "ann's report had a chosen seed",
      "ann's report had 6 turns, not 5",
      "ann's payroll had a chosen seed",
      "ann's payroll had 9 turns, not 4",
    ])
  })
}

type SpareTurns = Int where 0 <= it <= 4
data Played { is_ann: Bool, fault: Fault, is_chosen: Bool, spare: SpareTurns, is_void: Bool }
type Lab = List<Played> where it.size <= 20

fn Played.student(self) -> Str {
  if @is_ann { "ann" } else { "a..b-1" }
}

fn Played.rest(self) -> Text {
  (if @is_chosen { "chosen seed\n" } else { "" }) + (if @is_void { "void\n" } else { "" })
}

test "the teacher hears of each advantage in an attempt that counts, and of no other" (lab: Lab)
    with scenarios {
  needed = [3, 2, 2, 3, 2, 2]
  var expected = ""
  for student in ["a..b-1", "ann"] {
    for fault in Fault.all {
      first = lab.first_where(each => {
        each.student() == student and each.fault == fault and not each.is_void
      }) else continue

      had = "detective: {student}'s {fault.name} had"
      least = needed[Int(fault)]
      if first.is_chosen { expected.add("{had} a chosen seed\n") }
      if first.spare > 2 {
        expected.add("{had} {least + first.spare} turns, not {least + 2}\n")
      }
    }
  }

  scenarios.run(main.main, autostart: false, () => {
    write_file("lab/roster.txt", "")
    for at, each in lab {
      turns = needed[Int(each.fault)] + each.spare
      write_record("{99 - at}", each.student(), 1m * at, each.fault, turns, each.rest())
    }

    marked = run_command("--marks lab")
    expect marked.exit_code == 0 and marked.stderr == expected
  })
}

// Bad records.

test "a bad record is named and left out, and the rest are marked" with scenarios {
  scenarios.run(main.main, autostart: false, () => {
    three_questions = accusing("archiver 2 3", asked: "cpu locks state", seed: 4)
    write_record("good", "ann", 40m, :payroll, 4, by_locks)
    write_file("lab/empty.case", "")
    write_record("overspent", "ann", 30m, :payroll, 2, three_questions)
    write_record("padded", "di", 30m, :payroll, 4, "{solved_payroll}points 100\n")
    write_record("tight", "cy", 30m, :report, 2, accusing("exporter 1 2", "pipes cpu", seed: 3))
    write_record("unseen", "bo", 30m, :payroll, 4, accusing("archiver 1 2", "locks", seed: 4))
    expect_marks(["ann,,85,,,,,85,1,0"], bad: [
      `lab/empty.case: it doesn't begin with the student, opened, case and turns lines`,
      `lab/overspent.case: it has more questions than turns`,
      `lab/padded.case: line 9 isn't what a record has there`,
      `lab/tight.case: it has too few turns for its complaint`,
      `lab/unseen.case: it cites an observation that was never made`,
    ])
  })
}

test "a misplaced chosen seed, or a void with half a time, makes a record bad" with scenarios {
  scenarios.run(main.main, autostart: false, () => {
    write_payroll_records([
      ("ann", 30m, "ask locks\nchosen seed\naccuse archiver 1\nseed 4\n"),
      ("bo", 30m, "void 09:35\n"),
      ("bo", 31m, by_locks),
      ("cy", 30m, "chosen seed\nchosen seed\n{solved_payroll}"),
    ])
    expect_marks(["bo,,85,,,,,85,1,0"], bad: [
      `lab/00.case: line 6 isn't what a record has there`,
      `lab/01.case: line 5 isn't what a record has there`,
      `lab/03.case: line 6 isn't what a record has there`,
    ])
  })
}

test "a record that's spelled another way is bad, but not for a last line that's cut short"
    with scenarios {
  scenarios.run(main.main, autostart: false, () => {
    good = record_text("ann", 30m, :payroll, 4, solved_payroll)
    write_file("lab/a.case", good.replace("\n", "\r\n"))
    write_file("lab/b.case", good.replace("turns 4", "turns 04"))
    write_file("lab/c.case", good.replace("locks", "LOCKS"))
    write_file("lab/d.case", "{good}\n")
    write_record("e", "ed", 30m, :payroll, 4, "{solved_payroll}points 100")
    expect_marks(["ed,,100,,,,,100,1,0"], bad: [
      `lab/a.case: line 1 isn't what a record has there`,
      `lab/b.case: line 4 isn't what a record has there`,
      `lab/c.case: line 5 isn't what a record has there`,
      `lab/d.case: line 9 isn't what a record has there`,
    ])
  })
}

// The table and its folder.

test "rows are in the byte order of the names" {
  students = ["s_1", "sa", "s9", "s10", "s.1", "s", "s-1"]
  text = sheet(students.map(student => payroll_attempt("a", student, 30m, ""))).text
  expect text.lines().map(line => line.cut(',').0).join(" ") == "student s s-1 s.1 s10 s9 s_1 sa"
}

test "with no records directly in the folder, there's just the header" with scenarios {
  scenarios.run(main.main, autostart: false, () => {
    write_file("lab/roster.txt", "ann\nbo\n")
    write_record("old/a", "ann", 30m, :payroll, 4, solved_payroll)
    expect_marks([])
  })
}

test "marking refuses a folder that can't be listed, and any other option" with scenarios {
  scenarios.run(main.main, autostart: false, () => {
    write_file("lab/roster.txt", "ann\n")
    needs = "--marks needs a folder that can be listed"
    expect_refusal("--marks nowhere", "{needs}: \"nowhere\": no such file or folder")
    expect_refusal("--marks lab/roster.txt", "{needs}: \"lab/roster.txt\": it isn't a folder")
    for other in [
      "--case disk",
      "--seed 0",
      "--turns 4",
      "--without pipes",
      "--student ann",
      "--record lab",
      "--student ann --record lab",
    ] {
      expect_refusal("--marks lab {other}", "--marks takes no other option (see --help)")
    }
  })
}
