#!/usr/bin/env python3
"""Real games leave out the questions that --without names, and can still be solved."""
import os
import re
import sys
import tempfile
from concurrent.futures import ThreadPoolExecutor
from pathlib import Path

sys.dont_write_bytecode = True
from student import COMPLAINTS, SHOWS, Game, marks

NOT_IN_LAB = "\nThat question isn't part of this lab. Type help to list the ones that are.\n\n"


def offered(page):
    return re.findall(r"^  (\w+) +Who.*\?$", page, re.M)


def a_lab_of_seven_questions_earns_full_credit_on_record():
    lab = Path(tempfile.mkdtemp(dir="."))
    options = "--case payroll --seed 4 --without children,pipes --student ann --record"
    game = Game(*options.split(), lab).begin()
    seven = ["locks", "files", "state", "cpu", "memory", "reads", "writes"]
    assert offered(game.briefing) == offered(game.say("help")) == seven, game.briefing
    assert game.briefing.endswith("[4 turns left] > "), game.briefing
    for line in ["pipes", "ask children", " PIPES, "]:
        assert game.say(line) == NOT_IN_LAB + "[4 turns left] > ", line

    game.say("locks")
    game.say("state")
    debrief = game.say("accuse archiver 1 2")
    assert "FULL CREDIT: 100 of 100 points" in debrief, debrief
    assert debrief.endswith("use --case payroll --seed 4 --without pipes,children\n"), debrief
    game.expect_end(0)

    [file] = lab.iterdir()
    rest = "case payroll\nturns 4\nchosen seed\nask locks\nask state\naccuse archiver 1 2\nseed 4\n"
    assert file.read_text().split("\n", 2)[2] == rest
    assert marks(lab) == ["ann,,100,,,,,100,1,0"]


def a_case_is_dealt_and_solved_with_only_its_own_questions(case):
    facts = COMPLAINTS[case]
    left_out = [question for question in SHOWS if question not in facts]
    options = f"--seed 2 --turns {len(facts)} --without"
    game = Game(*options.split(), ",".join(reversed(left_out))).begin()
    assert sorted(offered(game.briefing)) == sorted(facts), game.briefing

    culprit = game.find_culprit(case)
    for question in left_out:
        assert game.say(question) == NOT_IN_LAB + "[0 turns left] > ", question

    debrief = game.say(f"accuse {culprit} {' '.join(str(n + 1) for n in range(len(facts)))}")
    assert "FULL CREDIT: 100 of 100 points" in debrief, debrief
    assert set(re.findall(r"^  \d\. (\w+)", debrief, re.M)) == set(facts), debrief
    assert debrief.endswith(f"use --case {case} {options} {','.join(left_out)}\n"), debrief
    game.expect_end(0)


def a_refusal_starts_nothing(case, without):
    game = Game("--case", case, "--without", without)
    output, errors = game.process.communicate()
    assert (game.process.returncode, output) == (2, b""), (case, without, output)
    assert b"--without" in errors and os.listdir(game.temp) == [], errors


with ThreadPoolExecutor(7) as students:
    recorded = students.submit(a_lab_of_seven_questions_earns_full_credit_on_record)
    list(students.map(a_case_is_dealt_and_solved_with_only_its_own_questions, COMPLAINTS))
    recorded.result()

a_refusal_starts_nothing("payroll", "")
for case, facts in COMPLAINTS.items():
    for question in facts:
        a_refusal_starts_nothing(case, question)
