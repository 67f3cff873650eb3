import ./casefile { Case }
import ./mystery { Observation, is_ruled_out }

fn observe_all(cast: Cast) -> List<Observation> {
  evidence = cast.evidence()
  Question.all.map(question => Observation { question, answer: evidence[Int(question)] })
}

test "every cast makes a case that opens" (fault: Fault, seed: Int) {
  cast = deal(fault, seed)
  expect Case.open(fault, cast.culprit, cast.evidence(), 3).culprit == cast.culprit
}

test "the known solution has no step to spare" (fault: Fault, seed: Int) {
  observations = observe_all(deal(fault, seed))
  for skipped in fault.telltales() {
    rest =
      observations.filter(each => fault.is_telltale(each.question) and each.question != skipped)
    expect Suspect.all.count(suspect => not is_ruled_out(fault, rest, suspect)) >= 2
  }
}

test "no one question solves a case" (fault: Fault, seed: Int) {
  for observation in observe_all(deal(fault, seed)) {
    expect Suspect.all.count(suspect => not observation.rules_out(fault, suspect)) >= 2
  }
}

test "in the payroll's case everyone has the ledger open" (seed: Int) {
  expect deal(:payroll, seed).roles
    .all(role => role.signs.has(:locks) or role.quirks.has(:opens_ledger))
}

test "nobody is guilty of a second fault" (fault: Fault, seed: Int) {
  observations = observe_all(deal(fault, seed))
  for other in Fault.all.filter(each => each != fault) {
    expect Suspect.all.all(suspect => is_ruled_out(other, observations, suspect))
  }
}

test "several innocents are odd" (fault: Fault, seed: Int) {
  cast = deal(fault, seed)
  expect Suspect.all.count(each => each != cast.culprit and cast.roles[Int(each)].signs.size > 0)
    >= 3
}

test "nobody both hoards and leaks, which would pass the cap on memory" (fault: Fault, seed: Int) {
  expect not deal(fault, seed).roles
    .any(role => role.signs.has(:memory) and role.quirks.has(:hoards_memory))
}

test "a seed repeats its case" (seed: Int) {
  expect deal(draw_fault(seed, Fault.all), seed) == deal(draw_fault(seed, Fault.all), seed)
}

test "any suspect may be guilty of any fault" {
  var drawn = Set<(Fault, Suspect)>()
  for seed in 0..300 {
    cast = deal(draw_fault(seed, Fault.all), seed)
    drawn.add((cast.fault, cast.culprit))
  }

  expect drawn.size == Fault.all.size * Suspect.all.size
}
