import system { FakeDisk }
import tasks
import ./samples { report_case }

with Fs, Disk, FileInfo, FileControl = FakeDisk.new()

fn lab() -> Destination {
  io.make_folders("lab")
  Destination { student: "ann", folder: "lab" }
}

fn records() -> List<record.Record> {
  io.list_names("lab").map(name => record.parse(io.read("lab/{name}")))
}

test "a record grows with the case, and each step survives a power cut" {
  steps = each(0..=2)
  recorder = Recorder.begin(lab(), report_case([]))
  var expected = "student ann\n{Line.opened(Clock.now()).spelling()}\ncase report\nturns 5\n"
  if steps >= 1 {
    recorder.add([:ask(:cpu)])
    expected.add("ask cpu\n")
  }

  if steps >= 2 {
    recorder.finish(none, 7)
    expected.add("quit\nseed 7\n")
  }

  Disk.restart(each(0..10))
  expect io.list_names("lab").map(name => io.read_text("lab/{name}")) == [expected]
}

test "games that open at the same instant get a file each, named in the order that they opened" {
  place = lab()
  for spare in 0..12 {
    case = Case.open(:report, :courier, samples.report_evidence(), 3 + spare)
    _ = Recorder.begin(place, case)
  }

  expect records().map(each => Int(each.allowance)) == List.filled_by(12, at => 3 + at)
}

test "games that are recorded side by side keep to their own files" {
  place = lab()
  _ = tasks.map_index(5, asked => {
    recorder = Recorder.begin(place, report_case([]))
    for _ in 0..asked { recorder.add([:ask(:cpu)]) }
    asked
  })

  expect records().map(each => Int(each.asked.size)).sorted() == [0, 1, 2, 3, 4]
}

test "a record that can't be begun leaves no file" {
  place = lab()
  Fs.free_bytes = each(0, 20)
  expect Recorder.begin(place, report_case([])) fails NotRecorded { .. }
  expect io.list_names("lab").is_empty()
}

test "a folder is checked without leaving anything in it" {
  place = lab()
  place.check()
  expect io.list_names("lab").is_empty()

  Fs.denied = ["lab"]
  expect place.check() fails io.Error { reason: :denied, .. }
}
