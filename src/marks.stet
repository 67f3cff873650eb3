// What each record earns, and the table of a class's marks.
import io
import system
import tasks
import ./casefile { Case }
import ./casting
import ./grading { Accusation }
import ./messages
import ./mystery { Fault, Observation, Suspect }
import ./record as record_form { Flaw, Record, Student }

// The record tells of this case: its seed dealt the suspects, and its questions filled the
// notebook.
spec fn tells_of(record: Record, seed: Size, case: Case) -> Bool {
  case.fault == record.fault
    and case.culprit == casting.deal(record.fault, seed).culprit
    and case.evidence == casting.deal(record.fault, seed).evidence()
    and case.notebook.map(noted => noted.question) == record.asked
}

// Plays a record's questions again, with the answers that its seed planted. In the real game, each
// answer that could rule someone out was checked against those.
fn replay(record: Record, seed: Size) -> Case {
  claim tells_of(record, seed, result)

  cast = casting.deal(record.fault, seed)
  var case = Case.open(cast.fault, cast.culprit, cast.evidence(), record.allowance) catch _ {
    panic("every seed deals a case that opens, given turns enough")
  }

  for question in record.asked {
    case.spend_turn(Observation { question, answer: case.evidence[Int(question)] })
  }

  case
}

// Two games that a record tells of differ only in answers that rule out nobody.
proof fn rules_out_alike(record: Record, seed: Size, one: Case, other: Case) {
  require tells_of(record, seed, one), tells_of(record, seed, other)
  claim one.notebook.size == other.notebook.size
  claim every at in 0..one.notebook.size {
    every suspect: Suspect {
      one.notebook[at].rules_out(one.fault, suspect)
        == other.notebook[at].rules_out(other.fault, suspect)
    }
  }
}

proof fn graded_alike(record: Record, seed: Size, one: Case, other: Case, made: Accusation) {
  require tells_of(record, seed, one), tells_of(record, seed, other)
  require made.cites_only_what_was_seen(one), made.cites_only_what_was_seen(other)
  claim grading.grade(one, made).points == grading.grade(other, made).points

  rules_out_alike(record, seed, one, other)
}

fn points(record: Record) -> Int {
  // It's what the game gave, whatever the helpers were seen doing that had no bearing on the case.
  claim if record.ending is :accused(made, seed) {
    every played: Case {
      if tells_of(record, seed, played) { result == grading.grade(played, made).points }
    }
  } else {
    result == 0
  }

  match record.ending {
    :accused(made, seed) => {
      case = replay(record, seed)
      earned = grading.grade(case, made).points
      prove every played: Case {
        if tells_of(record, seed, played) { earned == grading.grade(played, made).points }
      } by {
        graded_alike(record, seed, case, played, made)
      }

      earned
    }
    :quit | :void(_) | :unfinished => 0
  }
}

data Attempt { file_name: List<u8>, record: Record }

spec fn Attempt.is_no_later_than(self, other: Attempt) -> Bool {
  @record.opened < other.record.opened
    or (@record.opened == other.record.opened and @file_name <= other.file_name)
}

// This attempt is void, and the other, at the same complaint, opened between this one's opening and
// its void. That's the only reason to skip an attempt.
//
// `counted_opened` is when the attempt that counts opened, or none if none counts. A void that's
// dated after that is no reason: if it had skipped anything, it would have skipped that one too.
// Say that Ann opens attempts at 9:30, 9:31 and 9:40, and the third counts. The first can then
// explain skipping the second if it was void at 9:35, but not if it was void at 9:45.
spec fn Attempt.overlaps(self, other: Attempt, counted_opened: Moment?) -> Bool {
  @record.fault == other.record.fault
    and @is_no_later_than(other)
    and @record.ending is :void(some(voided))
    and other.record.opened < voided
    and if counted_opened is some(limit) { voided <= limit }
}

// The one of a student's attempts that counts for this complaint.
fn counted(attempts: [Attempt], fault: Fault) -> Attempt? {
  claim if result is some(first) {
    attempts.has(first) and first.record.fault == fault and first.record.ending is not :void(_)
  }

  // An attempt that isn't void is passed over only if a void one overlaps it.
  claim every other in attempts {
    if other.record.fault == fault and other.record.ending is not :void(_) {
      (result is some(first) and first.is_no_later_than(other))
        or any earlier in attempts { earlier.overlaps(other, result?.record.opened) }
    }
  }

  // An attempt that opened while an earlier one could still count never counts in its place. So
  // each earlier void was over by the time that it opened, or was itself overlapped.
  claim every other in attempts {
    if result is some(first)
        and other.record.fault == fault
        and not first.is_no_later_than(other)
        and other.record.ending is :void(some(voided)) {
      voided <= first.record.opened
        or any earlier in attempts { earlier.overlaps(other, first.record.opened) }
    }
  }

  in_order = attempts
    .filter(each => each.record.fault == fault)
    .sorted_by(each => (each.record.opened, each.file_name[..]))

  // The attempts that opened before this are skipped.
  var cutoff = (try in_order.first()).record.opened
  for at, each in in_order {
    invariant cutoff == in_order[0].record.opened
      or any voided in 0..at { in_order[voided].record.ending == :void(cutoff) }
    invariant every done in 0..at {
      (in_order[done].record.ending is :void(voided) and (voided else cutoff) <= cutoff)
        or any earlier in attempts { earlier.overlaps(in_order[done], cutoff) }
    }

    if each.record.opened < cutoff { continue }
    :void(voided) = each.record.ending else return each
    if voided is some(time) { cutoff = max(cutoff, time) }
  }

  none
}

// What a student gave themselves in an attempt, which its points don't show.
fn advantages(record: Record) -> List<Text> {
  var found = List<Text>()
  if record.has_chosen_seed { found.push("a chosen seed") }

  usual = record.fault.default_turns()
  if record.allowance > usual { found.push("{record.allowance} turns, not {usual}") }
  found
}

// The table, and what the teacher should know of the attempts that count in it.
data Sheet { text: Text, remarks: List<Text> = [] }

fn Sheet.add_row(edit self, student: Student, attempts: [Attempt]) {
  var cells = "", total = 0
  for fault in Fault.all {
    if counted(attempts, fault) is some(first) {
      earned = points(first.record)
      cells.add_int(earned)
      total += earned
      for advantage in advantages(first.record) {
        @remarks.push("{student}'s {fault.name} had {advantage}")
      }
    }

    cells.add(",")
  }

  voids = attempts.count(each => each.record.ending is :void(_))
  @text.add("{student},{cells}{total},{attempts.size},{voids}\n")
}

fn sheet(attempts: [Attempt]) -> Sheet {
  var marked = Sheet {
    text: "student,{Fault.all.map(fault => fault.name).join(",")},total,attempts,voids\n",
  }

  by_student = attempts.sorted_by(each => each.record.student[..])
  for own in by_student.chunks_by(each => each.record.student[..]) {
    marked.add_row(own[0].record.student, own)
  }

  marked
}

// A file that's too large for memory costs only its own record, and not the whole table.
fn read_record(folder: io.Folder, name: Str) -> Record {
  tasks.isolated(() => record_form.parse(folder.read(name))) catch tasks.StopReport(stop) {
    fail folder.error(name, if stop.reason is :memory { :too_large } else { :other })
  }
}

// Prints the marks for the records in a folder, and returns the exit code. Students fill that
// folder, so it's read as an io.Folder, which follows no link and opens no pipe.
pub fn print(path: Path) -> u8 {
  claim never uses programs
  claim never uses files except [files.read]

  (folder, names) = {
    opened = io.Folder.open_to_read(path)
    listed = opened.list_names()
    (opened, listed)
  } catch e {
    return messages.report(2, "--marks needs a folder that can be listed: {e}")
  }

  var attempts = List<Attempt>(), exit_code: u8 = 0
  for name in names {
    if not name.ends_with(record_form.extension) { continue }
    parsed = read_record(folder, name) catch e {
      exit_code = match e {
        Flaw(flaw) => messages.report(1, "left out {folder.name_of(name)}: {flaw}")
        io.Error(cause) => messages.report(1, "left out {cause}")
      }

      continue
    }

    attempts.push(Attempt { file_name: system.raw_name_bytes(name), record: parsed })
  }

  marked = sheet(attempts)
  for remark in marked.remarks { messages.warn("{system.unquoted_line(remark)}") }
  io.write_stdout(marked.text) catch e { return messages.report(1, "{e}") }
  exit_code
}
