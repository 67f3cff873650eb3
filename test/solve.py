#!/usr/bin/env python3
"""A class plays every case at once. Each student reasons from the printed tables alone."""
import os
import sys
from concurrent.futures import ThreadPoolExecutor

sys.dont_write_bytecode = True
from student import COMPLAINTS, Game, state_of


def descriptors(pid):
    """Returns each one's target and whether it's writable, as ls -l shows them."""
    links = [f"/proc/{pid}/fd/{number}" for number in os.listdir(f"/proc/{pid}/fd")]
    return [(os.readlink(link), os.lstat(link).st_mode & 0o200) for link in links]


# The same signs by another route. The game doesn't read these links.
REALLY_SHOWS = {
    "pipes": lambda pid: any(to.endswith("/report.pipe") and w for to, w in descriptors(pid)),
    "files": lambda pid: any(to.endswith(" (deleted)") for to, _ in descriptors(pid)),
    "state": lambda pid: state_of(pid) == "T",
}


class CrossChecked(Game):
    def who_shows(self, question):
        showing = super().who_shows(question)
        if question in REALLY_SHOWS:
            really = {name for name, pid in self.pids.items() if REALLY_SHOWS[question](pid)}
            assert showing == really, (self.process.args, question, showing, really)
        return showing


def solve(case, seed):
    facts = COMPLAINTS[case]
    game = CrossChecked("--case", case, "--seed", seed, "--turns", len(facts)).begin()
    culprit = game.find_culprit(case)
    assert "no turns left" in game.say("memory")
    debrief = game.say(f"accuse {culprit} {' '.join(str(n + 1) for n in range(len(facts)))}")
    assert "FULL CREDIT: 100 of 100 points" in debrief, (case, seed, debrief)
    game.expect_end(0)


seeds = range(int(sys.argv[1]) if len(sys.argv) > 1 else 2)
with ThreadPoolExecutor(30) as students:
    for game in [students.submit(solve, case, seed) for seed in seeds for case in COMPLAINTS]:
        game.result()
