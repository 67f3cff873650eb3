#!/usr/bin/env python3
"""A student who has left a debugger on a helper still gets the verdict."""
import ctypes
import os
import sys
import time

sys.dont_write_bytecode = True
from student import Game, descendants, state_of

PTRACE_SEIZE = 0x4206
PTRACE_O_TRACEEXIT = 0x40
libc = ctypes.CDLL(None, use_errno=True)


def attach(pid, options=0):
    """Like gdb at its prompt, this never waits for the process, so its parent can't collect it."""
    if libc.ptrace(*map(ctypes.c_long, [PTRACE_SEIZE, pid, 0, options])) != 0:
        with open(os.environ["SKIP_FILE"], "w") as skip:
            skip.write(f"can't trace a process: {os.strerror(ctypes.get_errno())}\n")
        sys.exit(0)


def solved_game():
    game = Game("--case", "report", "--seed", 3).begin()
    for question in ["pipes", "cpu", "writes"]:
        assert "Observation" in game.say(question)
    return game


def expect_only_zombies(game, held):
    left = {pid: state_of(pid) for pid in game.helpers if state_of(pid)}
    assert left == {pid: "Z" for pid in held}, left
    assert os.listdir(game.temp) == []


game = solved_game()
culprit = game.pids["exporter"]
attach(culprit)
accused = time.monotonic()
debrief = game.say("accuse exporter 1 2 3")
assert "FULL CREDIT: 100 of 100 points" in debrief, game.process.stderr.read()
assert "All the helpers have been stopped." in debrief, game.process.stderr.read()
assert game.process.wait() == 0 and time.monotonic() - accused < 10
expect_only_zombies(game, [culprit])

# A helper's child can't be collected either, and the game doesn't wait for that.
game = Game("--case", "defunct", "--seed", 1).begin()
[worker] = [pid for each in game.pids.values() for pid in descendants(each) if state_of(pid) != "Z"]
attach(worker)
gave_up = time.monotonic()
assert "All the helpers have been stopped." in game.say("quit"), game.process.stderr.read()
assert game.process.wait() == 0 and time.monotonic() - gave_up < 10
expect_only_zombies(game, [worker])

# This tracer, like a suspended strace, holds a helper on its way out, so it can't even die. The
# game has to say so and fail, but only after the verdict, and it still stops the others.
game = solved_game()
held = game.pids["archiver"]
attach(held, PTRACE_O_TRACEEXIT)
debrief = game.say("accuse exporter 1 2 3")
assert "FULL CREDIT: 100 of 100 points" in debrief and "have been stopped" not in debrief, debrief
ending = (game.process.wait(), game.process.stderr.read())
assert ending == (1, b"detective: a helper was killed, but hasn't gone yet\n"), ending
assert [pid for pid in game.helpers if state_of(pid) not in (None, "Z")] == [held]
