#!/usr/bin/env python3
"""A student who presses Ctrl-Z during a question, and comes back later, gets a true answer."""
import signal
import sys
import time

sys.dont_write_bytecode = True
from student import Game, amount, rows_of

game = Game("--case", "disk", "--seed", 3).begin()
game.type("cpu")
time.sleep(0.4)
game.process.send_signal(signal.SIGSTOP)
time.sleep(10)
game.process.send_signal(signal.SIGCONT)
page = game.read_page()

# No helper could use this much in the one second that the page speaks of.
assert all(amount(row) < 1000 for row in rows_of(page).values()), page
game.say("quit")
game.expect_end(0)
