// Deals each suspect a role: one culprit, a near miss for each telltale, and odd bystanders.
import json { Json }
import random
import ./casefile { Evidence }
import ./mystery { Fault, Question, Suspect, question_count, stated, suspect_count }

// More than this would bury the telltales in noise.
const max_signs = 3

// A harmless oddity that turns up in a question's answer without being its sign.
pub table Quirk    | resembles: Question {
  taps_report_pipe | :pipes
  holds_spool_pipe | :pipes
  locks_diary      | :locks
  opens_ledger     | :locks
  opens_diary      | :files
  hoards_memory    | :memory
  has_living_child | :children
}

pub data Role {
  signs: List<Question>,  // The questions whose signs it shows.
  quirks: List<Quirk> = [],
}

pub Role is Json

pub data Cast {
  fault: Fault,
  culprit: Suspect,
  roles: List<Role>,  // In the order of `Suspect.all`.
} where roles.size == suspect_count

// The answers that the questions will have if every helper plays its role.
pub fn Cast.evidence(self) -> Evidence {
  claim every question: Question, suspect: Suspect {
    result[Int(question)][Int(suspect)] == @roles[Int(suspect)].signs.has(question)
  }

  var evidence = [[false; suspect_count]; question_count]
  for question in Question.all {
    for position, role in @roles { evidence[Int(question)][position] = role.signs.has(question) }
  }

  evidence
}

// The telltale questions that would rule out a suspect with these signs.
fn alibis(fault: Fault, signs: [Question]) -> List<Question> {
  Question.all.filter(question => stated(fault, question) == some(not signs.has(question)))
}

fn is_playable(fault: Fault, signs: [Question]) -> Bool {
  is_working = signs.any(sign => sign is :cpu | :memory | :reads | :writes)
  if signs.has(:state) and is_working { return false }

  // Nobody drains report.pipe unless the report is running.
  if signs.has(:pipes) and fault != :report { return false }

  // There's one planted fault, so nobody may be guilty of another.
  Fault.all.all(other => other == fault or not alibis(other, signs).is_empty())
}

fn playable_sign_sets(fault: Fault) -> List<List<Question>> {
  var sets: List<List<Question>> = [[]]
  for question in Question.all {
    sets.append(sets.filter(signs => signs.size < max_signs).map(signs => signs + [question]))
  }

  sets.filter(signs => is_playable(fault, signs))
}

fn draw_role(edit rng: random.Rng, sign_sets: [List<Question>]) -> Role {
  Role { signs: rng.choice(sign_sets) else panic("every part has a playable set of signs") }
}

// A quirk that resembles a telltale is always there as a red herring, and any other may be.
fn add_quirks(edit rng: random.Rng, fault: Fault, edit roles: [Role]) {
  for quirk in Quirk.all {
    if not fault.is_telltale(quirk.resembles) and rng.chance(0.5) { continue }
    takers = Suspect.all.filter(each => not roles[Int(each)].signs.has(quirk.resembles))

    // Otherwise the list of open files would clear those who don't have the ledger open.
    if fault == :payroll and quirk == :opens_ledger {
      for taker in takers { roles[Int(taker)].quirks.push(quirk) }
    } else if rng.choice(takers) is some(taker) {
      roles[Int(taker)].quirks.push(quirk)
    }
  }
}

// A seed keeps its usual fault if that's among the choices, and otherwise draws one of them.
pub fn draw_fault(seed: Int, choices: [Fault]) -> Fault {
  require not choices.is_empty()
  claim choices.has(result)

  var rng = random.stream(seed, 0)
  usual = Fault.all[rng.below(Fault.all.size)]
  if choices.has(usual) { usual } else { choices[rng.below(choices.size)] }
}

// The same fault and seed always give the same cast.
pub fn deal(fault: Fault, seed: Int) -> Cast {
  claim result.fault == fault

  var rng = random.stream(seed, 1 + Int(fault))
  playable = playable_sign_sets(fault)

  // Each telltale is the only alibi of someone, so the known solution needs them all.
  var roles = List<Role>()
  for telltale in fault.telltales() {
    roles.push(draw_role(edit rng, playable.filter(signs => alibis(fault, signs) == [telltale])))
  }

  odd = playable.filter(signs => not signs.is_empty() and not alibis(fault, signs).is_empty())
  while roles.size < suspect_count - 1 { roles.push(draw_role(edit rng, odd)) }
  rng.shuffle(edit roles)

  culprit = Suspect.all[rng.below(suspect_count)]
  guilty = draw_role(edit rng, playable.filter(signs => alibis(fault, signs).is_empty()))
  roles.insert(Int(culprit), guilty)

  add_quirks(edit rng, fault, edit roles)
  Cast { fault, culprit, roles }
}
