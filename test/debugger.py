#!/usr/bin/env python3
"""A student who has left a debugger on a helper still gets the verdict."""
import ctypes
import os
import sys
import time

sys.dont_write_bytecode = True
from student import Game, state_of

PTRACE_SEIZE = 0x4206
libc = ctypes.CDLL(None, use_errno=True)


def attach(pid):
    """Like gdb at its prompt, this never waits for the process, so its parent can't collect it."""
    if libc.ptrace(*map(ctypes.c_long, [PTRACE_SEIZE, pid, 0, 0])) != 0:
        with open(os.environ["SKIP_FILE"], "w") as skip:
            skip.write(f"can't trace a process: {os.strerror(ctypes.get_errno())}\n")
        sys.exit(0)


def solved_game():
    game = Game("--case", "report", "--seed", 3).begin()
    for question in ["pipes", "cpu", "writes"]:
        assert "Observation" in game.say(question)
    return game


def expect_only_zombies(game, held):
    left = {pid: state_of(pid) for pid in game.helpers if state_of(pid)}
    assert left == {pid: "Z" for pid in held}, left
    assert os.listdir(game.temp) == []


game = solved_game()
culprit = game.pids["exporter"]
attach(culprit)
accused = time.monotonic()
debrief = game.say("accuse exporter 1 2 3")
assert "FULL CREDIT: 100 of 100 points" in debrief, game.process.stderr.read()
assert "All the helpers have been stopped." in debrief, game.process.stderr.read()
assert game.process.wait() == 0 and time.monotonic() - accused < 10
expect_only_zombies(game, [culprit])
