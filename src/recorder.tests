import system { FakeDisk }
import tasks
import ./samples { report_case }

with Fs, Disk, FileInfo, FileControl = FakeDisk.new()

fn lab() -> Destination {
  io.make_folders("lab")
  Destination { student: "ann", folder: "lab" }
}

fn begin_record(take place: Destination, case: Case) -> Recorder {
  var recorder = Recorder.new(place)
  recorder.begin(case, has_chosen_seed: false)
  recorder
}

fn records() -> List<record.Record> {
  io.list_names("lab").map(name => record.parse(io.read("lab/{name}")))
}

test "a record grows with the case, and each step survives a power cut" {
  steps = each(0..=2)
  var recorder = begin_record(lab(), report_case([]))
  var expected = "student ann\n{Line.opened(Clock.now()).spelling()}\ncase report\nturns 5\n"
  if steps >= 1 {
    expect recorder.ask(:cpu)
    expected.add("ask cpu\n")
  }

  if steps >= 2 {
    recorder.finish(none, 7)
    expected.add("quit\nseed 7\n")
  }

  Disk.restart(each(0..10))
  expect io.list_names("lab").map(name => io.read_text("lab/{name}")) == [expected]
}

test "games that open at the same instant get a file each, named in the order that they opened" {
  place = lab()
  for spare in 0..12 {
    case = Case.open(:report, :courier, samples.report_evidence(), 3 + spare)
    _ = begin_record(place, case)
  }

  expect records().map(each => Int(each.allowance)) == List.filled_by(12, at => 3 + at)
}

test "games that are recorded side by side keep to their own files" {
  place = lab()
  _ = tasks.map_index(5, asked => {
    var recorder = begin_record(place, report_case([]))
    for _ in 0..asked { expect recorder.ask(:cpu) }
    asked
  })

  expect records().map(each => Int(each.asked.size)).sorted() == [0, 1, 2, 3, 4]
}

test "a record that can't be begun leaves no file" {
  place = lab()
  Fs.free_bytes = each(0, 20)
  expect begin_record(place, report_case([])) fails NotRecorded { .. }
  expect io.list_names("lab").is_empty()
}

// Asks two questions, and ends the case in one of three ways. Returns how many were answered.
fn play_until_failure(edit recorder: Recorder, ending: Str) -> Int {
  for answered in 0..2 {
    if not recorder.ask(:cpu) { return answered }
  }

  match ending {
    "void" => recorder.void()
    "quit" => recorder.finish(none, 7)
    else => recorder.finish(Accusation { accused: :courier, cited: [1] }, 7)
  }

  2
}

test "wherever the disk gives out, the whole record is in its file or is handed over" {
  ending = each("void", "quit", "accuse courier 2")
  var recorder = begin_record(lab(), report_case([]))
  name = io.list_names("lab")[0]
  heading = io.read_text("lab/{name}")
  if each(true, false) { Fs.free_bytes = each(0..45) } else { Fs.syncs_before_failure = each(0..4) }

  voided = record.spell([:void(Clock.now() + 1s)])
  answered = play_until_failure(edit recorder, ending)

  last_lines = if answered < 2 or ending == "void" { voided } else { "{ending}\nseed 7\n" }
  whole = heading + "ask cpu\n".repeat(answered) + last_lines
  if recorder.has_failed() {
    expect recorder.handout() is some(handout)
      and "{handout.text}\n"
        == "Give this to your teacher, to save in place of lab/{name}:\n{whole}"
  } else {
    expect recorder.handout() is none and io.read_text("lab/{name}") == whole
  }
}

test "a write that a signal cuts short earns no handout" {
  var recorder = begin_record(lab(), report_case([]))
  Disk.sync_yielding.answer_next(:canceled)
  expect not recorder.ask(:cpu)
  expect recorder.has_failed() and recorder.handout() is none
}

test "a void skips an attempt that's open by then, and not one that opens after the game" {
  var recorder = begin_record(lab(), report_case([]))
  _ = tasks.sleep(Clock.now().round_up(1s) + each(0s, 1us, 500ms, 999_999us) - Clock.now())
  before = Clock.now()
  recorder.void()
  recorder.wait_out_void()
  expect records()[0].ending is :void(some(time))
    and before.seconds() < time.seconds() <= Clock.now().seconds()
}

test "a folder is checked without leaving anything in it" {
  place = lab()
  place.check()
  expect io.list_names("lab").is_empty()

  Fs.denied = ["lab"]
  expect place.check() fails io.Error { reason: :denied, .. }
}
