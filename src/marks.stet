// What each record earns, and the table of a class's marks.
import ./casefile { Case }
import ./casting
import ./grading { Accusation }
import ./mystery { Fault, Observation }
import ./record { Record, Student }

// The record tells of this case: its seed dealt the suspects, and its questions filled the
// notebook.
spec fn tells_of(record: Record, seed: Size, case: Case) -> Bool {
  case.fault == record.fault
    and case.culprit == casting.deal(record.fault, seed).culprit
    and case.evidence == casting.deal(record.fault, seed).evidence()
    and case.notebook.map(noted => noted.question) == record.asked
}

// Plays a record's questions again, with the answers that its seed planted. In the real game, each
// answer that could rule someone out was checked against those.
fn replay(record: Record, seed: Size) -> Case {
  claim tells_of(record, seed, result)

  cast = casting.deal(record.fault, seed)
  var case = Case.open(cast.fault, cast.culprit, cast.evidence(), record.allowance) catch _ {
    panic("every seed deals a case that opens, given turns enough")
  }

  for question in record.asked {
    case.record(Observation { question, answer: case.evidence[Int(question)] })
  }

  case
}

fn points(record: Record) -> Int {
  // It's what the game gave, whatever the helpers were seen doing that had no bearing on the case.
  claim if record.ending is :accused(made, seed) {
    every played: Case {
      if tells_of(record, seed, played) { result == grading.grade(played, made).points }
    }
  } else {
    result == 0
  }

  match record.ending {
    :accused(made, seed) => grading.grade(replay(record, seed), made).points
    :quit | :void | :unfinished => 0
  }
}

pub data Attempt { file_name: List<u8>, record: Record }

// The one of a student's attempts that counts for this complaint.
fn counted(attempts: [Attempt], fault: Fault) -> Attempt? {
  claim if result is some(first) {
    attempts.has(first) and first.record.fault == fault and first.record.ending is not :void
  }

  // A replay never takes the place of an earlier try, unless that was void.
  claim every other in attempts {
    if other.record.fault == fault and other.record.ending is not :void {
      result is some(first)
        and first.record.opened <= other.record.opened
        and (first.record.opened < other.record.opened or first.file_name <= other.file_name)
    }
  }

  attempts
    .filter(each => each.record.fault == fault and each.record.ending is not :void)
    .min_by(each => (each.record.opened, each.file_name[..]))
}

fn row(student: Student, attempts: [Attempt]) -> Text {
  var cells = "", total = 0
  for fault in Fault.all {
    if counted(attempts, fault) is some(first) {
      earned = points(first.record)
      cells.add_int(earned)
      total += earned
    }

    cells.add(",")
  }

  voids = attempts.count(each => each.record.ending is :void)
  "{student},{cells}{total},{attempts.size},{voids}\n"
}

pub fn sheet(attempts: [Attempt]) -> Text {
  var text = "student,{Fault.all.map(fault => fault.name).join(",")},total,attempts,voids\n"
  by_student = attempts.sorted_by(each => each.record.student[..])
  for own in by_student.chunks_by(each => each.record.student[..]) {
    text.add(row(own[0].record.student, own))
  }

  text
}
