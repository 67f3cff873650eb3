// Reads what Linux says about a process in /proc. proc(5) describes the files.
import io

pub table Access | wording: Str {
  read_only      | "reading"
  write_only     | "writing"
  read_write     | "reading and writing"
}

pub type LockKind = shared | exclusive

pub data Descriptor { number: Int, mount: Int, inode: Int, access: Access, lock: LockKind? = none }

// A state is the letter that ps shows.
pub data Child { pid: Int, state: Char }

pub data Snapshot {
  state: Char,
  cpu_ms: Int,
  memory_kib: Int,  // Resident memory that no file backs: the heap and the stacks.
  read_bytes: Int,
  written_bytes: Int,
  descriptors: List<Descriptor>,
  children: List<Child>,
}

pub data Exited { pid: Int }

// A file doesn't have the fields that we need. fdinfo has had them since Linux 5.14.
pub data Unreadable { pid: Int, file: Literal }

// Counts from the state. The name comes before that, and may itself have spaces and parentheses.
fn stat_word(stat: Str, position: Size) -> Str? { (try stat.cut_last(')').1).words().get(position) }

fn parse_state(stat: Str) -> Char? { Char((try stat_word(stat, 0))[0]) }
fn parse_group(stat: Str) -> Int? { (try stat_word(stat, 2)).parse_digits(10) }

// Returns the number in a line such as "rchar: 812" or "Anonymous:   332 kB".
fn field(text: Str, name: Str, radix: Int = 10) -> Int? {
  require radix == 8 or radix == 10

  for line in text.lines() {
    if line.cut(':') is (key, some(value)) and key == name {
      return (try value.words().first()).parse_digits(radix)
    }
  }

  none
}

// A lock's line looks like "lock: 1: FLOCK  ADVISORY  READ 2488 fe:00:9977987 0 EOF".
fn parse_lock(fdinfo: Str) -> LockKind? {
  line = try fdinfo.lines().first_where(each => each.starts_with("lock:"))
  if line.words().has("WRITE") { :exclusive } else { :shared }
}

fn parse_fdinfo(number: Int, text: Str) -> Descriptor? {
  flags = try field(text, "flags", radix: 8)
  Descriptor {
    number,
    mount: try field(text, "mnt_id"),
    inode: try field(text, "ino"),
    access: copy (try Access.all.get(flags & 3)),  // O_RDONLY is 0, O_WRONLY 1 and O_RDWR 2.
    lock: parse_lock(text),
  }
}

// Returns none if the file has gone, as when a descriptor is closed just after it was listed.
fn read_if_present(path: Path) -> Text? {
  bytes = io.read(path) catch io.Error { reason: :missing, .. } { return none }
  bytes.utf8_lossy()
}

fn read_state(pid: Int) -> Char? {
  text = try read_if_present("/proc/{pid}/stat")
  parse_state(text) else fail Unreadable { pid, file: "stat" }
}

fn list_numbers(folder: Path) -> List<Int> {
  io.list_names(folder).filter_map(name => name.parse_digits(10)).sorted()
}

fn read_descriptors(pid: Int) -> List<Descriptor> {
  var descriptors = List<Descriptor>()
  for number in list_numbers("/proc/{pid}/fdinfo") {
    text = read_if_present("/proc/{pid}/fdinfo/{number}") else continue
    descriptors.push(parse_fdinfo(number, text) else fail Unreadable { pid, file: "fdinfo" })
  }

  descriptors
}

// `stat` counts in steps of 10 ms. That's too coarse on a machine that a whole class is using,
// where a busy process may get little more than that in a second. `schedstat` counts nanoseconds.
fn read_cpu_ms(pid: Int) -> Int {
  var total_ms = 0
  for thread in list_numbers("/proc/{pid}/task") {
    text = read_if_present("/proc/{pid}/task/{thread}/schedstat") else continue
    ns = text.cut(' ').0.parse_digits(10) else fail Unreadable { pid, file: "schedstat" }
    total_ms += ns / 1_000_000
  }

  total_ms
}

// Linux lists each child under the thread that started it.
fn read_children(pid: Int) -> List<Child> {
  var children = List<Child>()
  for thread in list_numbers("/proc/{pid}/task") {
    listed = read_if_present("/proc/{pid}/task/{thread}/children") else continue
    for word in listed.words() {
      child = word.parse_digits(10) else fail Unreadable { pid, file: "children" }
      state = read_state(child) else continue
      children.push(Child { pid: child, state })
    }
  }

  children
}

// Returns none if the process has exited, whether or not it has been collected.
fn living_state(pid: Int) -> Char? {
  state = try read_state(pid)
  if state is 'Z' | 'X' { none } else { state }
}

pub fn has_exited(pid: Int) -> Bool { living_state(pid) is none }

// Returns a process's group, even if it's a zombie, or none if that can't be read.
pub fn group_of(pid: Int) -> Int? {
  parse_group(try (read_if_present("/proc/{pid}/stat") catch _ { none }))
}

pub fn snapshot(pid: Int) -> Snapshot {
  state = living_state(pid) else fail Exited { pid }

  // This file counts the pages. The figures in `status` can lag by more than a slow leak adds.
  memory = io.read_text("/proc/{pid}/smaps_rollup")
  traffic = io.read_text("/proc/{pid}/io")
  Snapshot {
    state,
    cpu_ms: read_cpu_ms(pid),
    memory_kib: field(memory, "Anonymous") else fail Unreadable { pid, file: "smaps_rollup" },
    read_bytes: field(traffic, "rchar") else fail Unreadable { pid, file: "io" },
    written_bytes: field(traffic, "wchar") else fail Unreadable { pid, file: "io" },
    descriptors: read_descriptors(pid),
    children: read_children(pid),
  }
}
