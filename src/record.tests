import ./mystery { Suspect }

const heading = "student ann\nopened 2027-01-08T09:30:00Z\ncase payroll\nturns 4\n"
const sample = "{heading}ask locks\nask state\naccuse archiver 1 2\nseed 4\n"

fn moment(text: Str) -> Moment { time.parse(text) else panic("it's a time") }

test "a record is spelled a line at a time, with its times cut to the second" {
  expect spell([
    :student("ann"),
    :opened(moment("2027-01-08T10:30:00.999999+01:00")),
    :case(:payroll),
    :turns(4),
    :ask(:locks),
    :ask(:state),
    :accuse(Accusation { accused: :archiver, cited: [0, 1] }),
    :seed(4),
  ]) == sample

  expect spell([:accuse(Accusation { accused: :backup, cited: [] }), :quit, :void(none)])
    == "accuse backup guess\nquit\nvoid\n"
  expect spell([:void(moment("2027-01-08T09:35:00Z"))]) == "void 2027-01-08T09:35:00Z\n"
}

test "any game reads back as it was written" (
  seconds: u32,
  fault: Fault,
  turns: Size,
  has_chosen_seed: Bool,
  asked: List<Question>,
  accused: Suspect,
  picks: List<u8>,
  seed: Size,
) {
  opened = Moment.from_seconds(seconds)
  allowance = max(turns, max(asked.size, 3))
  cited: List<Size> = if asked.is_empty() {
    []
  } else {
    picks.map(pick => Size(Int(pick) % asked.size))
  }

  made = Accusation { accused, cited }
  written = spell([:student("ann"), :opened(opened), :case(fault), :turns(allowance)])
    + (if has_chosen_seed { spell([:chosen_seed]) } else { "" })
    + spell(asked.map(question => Line.ask(question)))
    + spell([:accuse(made), :seed(seed)])
  expect parse(written) == Record {
    student: "ann",
    opened,
    fault,
    allowance,
    has_chosen_seed,
    asked,
    ending: :accused(made, seed),
  }
}

test "a student's name" {
  for name in ["a", "7", "s.1", "ann_lee-2", "a.."] { expect is_student(name) }
  for name in ["", "Ann", "aNn", "a,b", "a b", "a/b", ".a", "-a", "_a", "zoë", "a\n"] {
    expect not is_student(name)
  }

  expect is_student("a".repeat(32)) and not is_student("a".repeat(33))
}

test "a record that's cut short is unfinished, once it has four whole lines" {
  size = each(0..sample.size)
  if size < heading.size {
    expect parse(sample[..size]) fails :no_heading
  } else {
    expect parse(sample[..size]).ending == :unfinished
  }
}

test "a last line without its newline is ignored, whatever it holds" {
  expect parse("{sample}points 100") == parse(sample)
  expect parse(concat([sample, [0xff, 0]])) == parse(sample)
  expect parse("{heading}void").ending == :unfinished
}

test "void stands alone, and quit needs its seed" {
  expect parse("{heading}void\n").ending == :void(none)
  expect parse("{heading}void 2027-01-08T09:35:00Z\n").ending
    == :void(moment("2027-01-08T09:35:00Z"))
  expect parse("{heading}quit\nseed 0\n").ending == :quit
  expect parse("{heading}quit\n").ending == :unfinished
}

test "a line that the game would spell another way is bad" {
  for (right, wrong, number) in [
    ("ann", "Ann", 1),
    ("\n", "\r\n", 1),
    (":00Z", ":00.5Z", 2),
    (":00Z", ":00+00:00", 2),
    ("01-08", "02-30", 2),
    ("payroll", "murder", 3),
    ("turns 4", "turns 04", 4),
    ("turns 4", "turns -4", 4),
    ("ask locks", "locks", 5),
    ("ask locks", "", 5),
    ("ask state", "ask state ", 6),
    (" 1 2", "", 7),
    ("1 2", "1,2", 7),
    ("1 2", "1  2", 7),
    ("1 2", "0 1", 7),
    ("1 2", "guess 1", 7),
    ("archiver", "butler", 7),
    ("seed 4", "seed 72057594037927937", 8),
    ("seed 4", "seed 99999999999999999999", 8),
  ] {
    expect parse(sample.replace(right, wrong)) fails Flaw.bad_line(number)
  }
}

test "a void's time has the form that opened has" {
  wrong = each(
    "",
    "09:35",
    "2027-01-08T09:35:00.5Z",
    "2027-01-08T09:35:00+00:00",
    "2027-01-08t09:35:00z",
    "2027-02-30T09:35:00Z",
    " 2027-01-08T09:35:00Z",
  )
  expect parse("{heading}void {wrong}\n") fails Flaw.bad_line(5)
}

test "a line that's out of place is bad" {
  for (rest, number) in [
    ("seed 4\n", 5),
    ("turns 4\n", 5),
    ("void\nseed 4\n", 6),
    ("void\nask cpu\n", 6),
    ("void 2027-01-08T09:35:00Z\nseed 4\n", 6),
    ("quit\nvoid\n", 6),
    ("accuse backup guess\nask cpu\n", 6),
    ("quit\nseed 4\nvoid\n", 7),
  ] {
    expect parse("{heading}{rest}") fails Flaw.bad_line(number)
  }

  expect parse(sample.replace("case payroll\nturns 4", "turns 4\ncase payroll")) fails :no_heading
}

test "chosen seed is good only once, and right after the turns" {
  at = each(0..=8)
  var lines = sample.lines().map(line => "{line}\n")
  lines.insert(at, "chosen seed\n")
  text = lines.join("")
  if at < 4 {
    expect parse(text) fails :no_heading
  } else if at > 4 {
    expect parse(text) fails Flaw.bad_line(at + 1)
  } else {
    expect parse(text) == Record { ..parse(sample), has_chosen_seed: true }
    for wrong in ["chosen", "chosen seed 4", "chosen  seed", "Chosen seed"] {
      expect parse(text.replace("chosen seed", wrong)) fails Flaw.bad_line(5)
    }
  }
}

test "an impossible game is bad, however it ends" {
  ending = each("", "void\n", "quit\nseed 4\n", "accuse backup guess\nseed 4\n")
  expect parse(heading.replace("turns 4", "turns 1") + ending) fails :too_few_turns
  expect parse(heading.replace("turns 4", "turns 2") + ending).allowance == 2
  expect parse(heading + "ask cpu\n".repeat(5) + ending) fails :overspent
  expect parse(heading + "ask cpu\n".repeat(4) + ending).asked.size == 4
}

test "citing what was never observed is bad, even with no seed" {
  expect parse("{heading}ask cpu\naccuse backup 1 2\n{each("", "seed 4\n")}") fails :not_observed
}
