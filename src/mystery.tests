expect Suspect.all.size == suspect_count
expect Question.all.size == question_count

test "each complaint has its own telltale questions" {
  expect Fault.report.telltales() == [:pipes, :cpu, :writes]
  expect Fault.payroll.telltales() == [:locks, :state]
  expect Fault.memory.telltales() == [:memory, :reads]
  expect Fault.battery.telltales() == [:cpu, :reads, :writes]
  expect Fault.disk.telltales() == [:files, :writes]
  expect Fault.defunct.telltales() == [:state, :children]
}

test "one answer rules out different suspects under different complaints" {
  writers = Observation { question: :writes, answer: [true, true, false, false, false, false] }
  ruled_out = Fault.all.map(fault => Suspect.all.filter(each => writers.rules_out(fault, each)))
  expect ruled_out[Int(Fault.report)] == [:archiver, :backup]
  expect ruled_out[Int(Fault.disk)] == [:courier, :digest, :exporter, :fetcher]
  expect ruled_out[Int(Fault.defunct)].is_empty()
}

test "what's implied is just that nobody is both stopped and working" {
  fault = each(Fault.all)
  work = [Question.cpu, :memory, :reads, :writes]
  is_stopped = stated(fault, :state) == true
  is_working = work.any(question => stated(fault, question) == true)
  for question in Question.all {
    is_impossible = is_stopped and work.has(question) or is_working and question == :state
    expect implied(fault, question) == if is_impossible { some(false) } else { none }
  }
}

test "without observations nobody is ruled out" {
  expect not is_ruled_out(each(Fault.all), [], each(Suspect.all))
}
