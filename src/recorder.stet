// Writes an attempt's record as the case is played.
//
// Only `begin` can fail. A later write that goes wrong is kept in the recorder, and isn't thrown,
// since the game still has things to do, and a failure in any of those would hide it.
import io
import tasks
import ./casefile { Case }
import ./grading { Accusation }
import ./messages
import ./mystery { Question }
import ./record { Line, Student }

// Whose attempt it is, and where its record goes.
pub data Destination { student: Student, folder: Path }

// Marking orders the attempts of one second by their files' names, so the name has a finer time.
fn Destination.create_file(self, now: Moment, extension: Str) -> (Path, io.File) {
  var stamp = now.micros()
  loop {
    name = "{@student}-{stamp.zero_pad(16)}{extension}"
    path: Path = "{@folder}/{name}"
    stamp += 1
    file = io.create_new(path, none) catch io.Error { reason: :exists, .. } { continue }
    return (path, file)
  }
}

// Fails if a record couldn't be made there. Only trying can tell: /proc's permissions let root in.
// It doesn't list the folder, since a teacher may let students add files without seeing the others.
pub fn Destination.check(self) {
  path = @create_file(Clock.now(), ".probe").0 catch e { fail io.error(@folder, e.reason) }
  io.remove(path, durable: false)
}

pub data NotRecorded { cause: io.Error }

pub NotRecorded is Shown {
  fn text(self) -> LogLine { "can't write the record: {@cause}" }
}

pub type Recorder {
  pub readonly destination: Destination?,  // None in a game that isn't recorded.
  file: io.File? = none,                   // It's made when the case opens.
  lines: List<Line> = [],                  // What the file should hold.
  failure: NotRecorded? = none,            // The write that went wrong, if one did.
}
  claim @file is none or @destination is not none

pub fn Recorder.new(take destination: Destination?) -> Recorder { Recorder { destination } }

pub spec fn Recorder.is_on(self) -> Bool { @file is not none }

// A write has gone wrong, so the game has to stop.
pub fn Recorder.has_failed(self) -> Bool { @failure is not none }

pub spec fn Recorder.has_kept(self, unwritten: NotRecorded) -> Bool { @failure == unwritten }

// Puts a case that has just opened on record. If that fails, it leaves no file.
pub fn Recorder.begin(edit self, case: Case, has_chosen_seed: Bool) {
  place = @destination else return
  opened = Clock.now()
  (path, file) = place.create_file(opened, record.extension) catch cause {
    fail NotRecorded { cause }
  }

  @file = file
  var heading: List<Line> = [
    :student(place.student),
    :opened(opened),
    :case(case.fault),
    :turns(case.allowance),
  ]
  if has_chosen_seed { heading.push(:chosen_seed) }

  {
    @add(heading)
    io.sync_parent(path) catch cause { fail NotRecorded { cause } }
  } catch e {
    as_cleanup(() => io.remove(path)) catch stuck { messages.warn("can't remove {stuck}") }
    @file = none
    fail e
  }
}

// The end of the year 9999, after which a record can't spell a time.
const last_second = 253_402_300_799

// A record keeps whole seconds, so a void is dated at the next one. That's after the `opened` of
// every attempt that's already open, even one that opened in this second.
fn void_time(now: Moment) -> Moment {
  claim every opened: Moment {
    if opened <= now and now.seconds() < last_second { opened.seconds() < result.seconds() }
  }

  now.round_down(1s) + 1s
}

fn void_line() -> Line { :void(void_time(Clock.now())) }

// The lines are on the disk when this returns.
fn Recorder.add(edit self, lines: [Line]) {
  claim if succeeds and (old self).is_on() { io.File.sync returned _ }
  claim before io.File.sync(_) { io.File.add returned _ }
  claim before io.File.add(_, data) {
    any record.spell(spelled) returned text { spelled == lines and data == text.bytes }
  }

  file = @file else return
  {
    file.add(record.spell(lines))
    file.sync()
  } catch cause {
    fail NotRecorded { cause }
  }

  @lines.extend(lines)
}

// Returns whether the question is on record. If it isn't, it gets no answer, and the case is void.
pub fn Recorder.ask(edit self, question: Question) -> Bool {
  @add([:ask(question)]) catch unwritten {
    @keep_failure(unwritten, [void_line()])
    return false
  }

  true
}

// There's no accusation if the student gave up.
pub fn Recorder.finish(edit self, accusation: Accusation?, seed: Size) {
  claim every Recorder.add failed unwritten { @has_kept(unwritten) }

  @end_with([if accusation is some(made) { :accuse(made) } else { :quit }, :seed(seed)])
}

pub fn Recorder.void(edit self) { @end_with([void_line()]) }

fn Recorder.end_with(edit self, ending: [Line]) {
  @add(ending) catch unwritten { @keep_failure(unwritten, ending) }
}

fn Recorder.keep_failure(edit self, take unwritten: NotRecorded, ending: [Line]) {
  @failure = unwritten
  @lines.extend(ending)
}

// The whole of a record that couldn't be written, for the student to give to their teacher.
pub data Handout { why: NotRecorded, text: Text }

pub fn Recorder.handout(self) -> Handout? {
  why = try @failure

  // A write that a signal cut short gets none, or Ctrl-C would buy another first attempt.
  if why.cause.reason is :canceled { return none }

  request = "Give this to your teacher, to save in place of {why.cause.path}:"
  Handout { why, text: "{request}\n{record.spell(@lines).trim_end()}" }
}

// If the record ends in a void, this waits for its time, so that the student's next attempt counts.
pub fn Recorder.wait_out_void(self) {
  if @lines.last() is some(:void(some(time))) { _ = tasks.sleep(min(time - Clock.now(), 1s)) }
}
