#!/usr/bin/env python3
"""Whenever a student presses Ctrl-Z, each figure in the answer is still one short watch's worth."""
import signal
import sys
import time
from concurrent.futures import ThreadPoolExecutor

sys.dont_write_bytecode = True
from student import Game, amount, rows_of

# A watch lasts two seconds at most, which touches nine of a helper's rounds. These allow one more,
# and the heap's own growth. A helper at work does twice as much while the game is suspended.
MOST = {"cpu": 360, "memory": 100, "reads": 80, "writes": 80}
SUSPENDED_SECONDS = 6

# These aim at the first snapshots, the wait and the second snapshots.
MOMENTS = [0.001, 0.4, 1.002]


def suspend_during(question):
    game = Game("--case", "memory", "--seed", 10, "--turns", len(MOMENTS)).begin()
    for spent, moment in enumerate(MOMENTS, 1):
        game.type(question)
        time.sleep(moment)
        game.process.send_signal(signal.SIGSTOP)
        time.sleep(SUSPENDED_SECONDS)
        game.process.send_signal(signal.SIGCONT)

        page = game.read_page()
        assert f"Observation {spent}:" in page, (page, game.process.stderr.read())
        assert 0 < max(map(amount, rows_of(page).values())) <= MOST[question], page

    game.say("quit")
    game.expect_end(0)


with ThreadPoolExecutor(len(MOST)) as students:
    list(students.map(suspend_during, MOST))
