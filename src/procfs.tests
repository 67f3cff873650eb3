import system { FakeDisk }

fn stat_line(pid: Int, name: Str, state: Str) -> Text {
  "{pid} ({name}) {state} 2433 2435 1419 0 -1 4194304 121 0 0 0 31 4 900 900 20 0 2 0 38126\n"
}

const locked_fdinfo = """
  pos:\t0
  flags:\t02504002
  mnt_id:\t32
  ino:\t9977987
  lock:\t1: FLOCK  ADVISORY  READ 70 fe:00:9977987 0 EOF
  """

// Process 70 has two threads, two descriptors and a zombie child. Its other child has just gone.
fn sample_proc() -> FakeDisk {
  files: List<(Text, Text)> = [
    ("70/stat", stat_line(70, "exe", "S")),
    ("70/smaps_rollup", "Rss:     2160 kB\nPss_Anon:  7 kB\nAnonymous:     332 kB\n"),
    ("70/io", "rchar: 7587\nwchar: 5548\nread_bytes: 0\nwrite_bytes: 8192\n"),
    ("70/fdinfo/10", locked_fdinfo),
    ("70/fdinfo/9", "pos:\t0\nflags:\t02104001\nmnt_id:\t20\nino:\t4848\n"),
    ("70/task/70/schedstat", "310990350 70160 6\n"),
    ("70/task/71/schedstat", "40000000 0 1\n"),
    ("70/task/70/children", ""),
    ("70/task/71/children", "72 73 "),
    ("72/stat", stat_line(72, "exe", "Z")),
  ]

  var disk = FakeDisk.new()
  for (path, text) in files { disk.files["/proc/{path}"] = copy text.bytes }
  disk
}

with Fs, Disk, FileInfo, FileControl = sample_proc()

test "a snapshot gathers a process's files" {
  expect snapshot(70) == Snapshot {
    state: 'S',
    cpu_ms: 350,
    memory_kib: 332,
    read_bytes: 7587,
    written_bytes: 5548,
    descriptors: [
      Descriptor { number: 9, mount: 20, inode: 4848, access: :write_only },
      Descriptor { number: 10, mount: 32, inode: 9977987, access: :read_write, lock: :shared },
    ],
    children: [Child { pid: 72, state: 'Z' }],
  }
}

test "a zombie has exited, and so has a process that isn't there" {
  expect snapshot(72) fails Exited { pid: 72 }
  expect snapshot(73) fails Exited { pid: 73 }
}

test "an old kernel's fdinfo is reported, and not taken for no files" {
  Fs.files["/proc/70/fdinfo/9"] = copy "pos:\t0\nflags:\t01\nmnt_id:\t20\n".bytes
  expect snapshot(70) fails Unreadable { pid: 70, .. }
}

test "a zombie still has its group" {
  expect [70, 72, 73].map(pid => group_of(pid)) == [some(2435), some(2435), none]
}

test "a process's name can't pass for its state" (name: Text) {
  expect parse_state(stat_line(70, "a) Z ({name}", "T")) == 'T'
}

test "a process's name can't pass for its group" (name: Text) {
  expect parse_group(stat_line(70, "a) S 1 70 ({name}", "T")) == 2435
}

expect parse_state(each("", "70 (exe)", "70 exe S 1 2 3")) is none
expect parse_lock(locked_fdinfo.replace("READ", "WRITE")) == :exclusive
