import ./procfs { Child, Descriptor }

const props = [
  Prop { name: "errors.log", inode: 1 },
  Prop { name: "report.pipe", inode: 2, is_pipe: true },
  Prop { name: "spool.pipe", inode: 3, is_pipe: true },
  Prop { name: "ledger", inode: 4 },
  Prop { name: "diary", inode: 5 },
]

const log = Descriptor { number: 2, mount: 32, inode: 1, access: :write_only }

const idle = Snapshot {
  state: 'S',
  cpu_ms: 5000,
  memory_kib: 90_000,
  read_bytes: 1 << 30,
  written_bytes: 1 << 30,
  descriptors: [log],
  children: [],
}

fn signs(after: Snapshot) -> List<Question> {
  reading = Reading.new("backup", 70, idle, after, props)
  Question.all.filter(question => reading.shows(question))
}

fn signs_holding(
  inode: Int,
  access: Access,
  lock: LockKind? = none,
  mount: Int = 32,
) -> List<Question> {
  signs(Snapshot {
    ..idle,
    descriptors: [log, Descriptor { number: 6, mount, inode, access, lock }],
  })
}

test "large totals are no sign, and nor is noise" {
  expect signs(idle) == []
  expect signs(Snapshot { ..idle, cpu_ms: 5009, memory_kib: 90_008 }) == []
  expect signs(Snapshot { ..idle, read_bytes: (1 << 30) + 80, written_bytes: (1 << 30) + 80 }) == []
}

test "a change during the watch is a sign" {
  expect signs(Snapshot { ..idle, cpu_ms: 5010 }) == [:cpu]
  expect signs(Snapshot { ..idle, memory_kib: 90_012 }) == [:memory]
  expect signs(Snapshot { ..idle, memory_kib: 80_000 }) == []
  expect signs(Snapshot { ..idle, read_bytes: (1 << 30) + 4096 }) == [:reads]
  expect signs(Snapshot { ..idle, written_bytes: (1 << 30) + 4096 }) == [:writes]
}

test "only the writing end of the report's pipe counts" {
  expect signs_holding(2, each(Access.write_only, :read_write)) == [:pipes]
  expect signs_holding(2, :read_only) == []
  expect signs_holding(3, :read_write) == []
}

test "only a lock on the ledger counts" {
  expect signs_holding(4, :read_write, each(LockKind.shared, :exclusive)) == [:locks]
  expect signs_holding(4, :read_write) == []
  expect signs_holding(5, :read_write, :exclusive) == []
}

test "a file in the folder that has no name has been deleted" {
  expect signs_holding(99, :write_only) == [:files]
}

test "a descriptor on another mount isn't one of the case's files, whatever its inode" {
  expect signs_holding(each(2, 4, 99), :read_write, :shared, mount: 14) == []
}

test "a stop and a zombie are signs, but a living child isn't" {
  expect signs(Snapshot { ..idle, state: 'T' }) == [:state]
  expect signs(Snapshot { ..idle, children: [Child { pid: 71, state: 'Z' }] }) == [:children]
  expect signs(Snapshot { ..idle, children: [Child { pid: 71, state: 'S' }] }) == []
}
