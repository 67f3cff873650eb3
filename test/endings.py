#!/usr/bin/env python3
"""However a case ends, its helpers are gone."""
import os
import signal
import sys
import time

sys.dont_write_bytecode = True
from student import CLOSED_OUTPUT, Game, death_of, descendants, eventually, reset_signals, state_of

reset_signals()


def crowded_game():
    """This case has a suspended helper, zombies and a living grandchild."""
    game = Game("--case", "defunct", "--seed", 1).begin()
    states = [state_of(pid) for pid in game.helpers]
    assert "T" in states and "Z" in states and len(states) - states.count("Z") > 6, states
    [folder] = os.scandir(game.temp)
    assert folder.stat().st_mode & 0o777 == 0o700
    return game


def solved_game_with_dead_culprit():
    game = Game("--case", "report", "--seed", 3).begin()
    for question in ["pipes", "cpu", "writes"]:
        assert "Observation" in game.say(question)
    game.kill_helper("exporter")
    return game


for line in ["quit", "accuse backup guess"]:
    game = crowded_game()
    assert "All the helpers have been stopped." in game.say(line)
    game.expect_end(0)

game = crowded_game()
game.process.stdin.close()
assert "you gave up" in game.read_page()
game.expect_end(0)

for sent in [signal.SIGINT, signal.SIGTERM, signal.SIGHUP, signal.SIGQUIT]:
    game = crowded_game()
    game.process.send_signal(sent)
    assert game.read_page() == ""
    game.expect_end(-sent)

# Ctrl-C in the middle of a question.
game = crowded_game()
game.type("cpu")
time.sleep(0.3)
game.process.send_signal(signal.SIGINT)
game.expect_end(-signal.SIGINT)

# Ctrl-C while the helpers are starting.
game = Game("--case", "report")
assert eventually(lambda: descendants(game.process.pid))
game.helpers = descendants(game.process.pid)
game.process.send_signal(signal.SIGINT)
game.expect_end(-signal.SIGINT)

# Nobody reads the output any more.
game = crowded_game()
game.process.stdout.close()
game.type("help")
game.expect_end(1, CLOSED_OUTPUT)

# A game that's killed outright can't tidy up, but its helpers still die. Collecting them is then
# up to init.
game = crowded_game()
game.process.kill()
game.process.wait()
assert eventually(lambda: all(state_of(pid) in (None, "Z") for pid in game.helpers))

# A student kills a suspect from another terminal.
game = crowded_game()
game.kill_helper("digest")
assert "Observation" not in game.say("state")
game.expect_end(1, death_of("digest"))

# A student kills the culprit after the last answer. Every observation was sound, so it's graded.
game = solved_game_with_dead_culprit()
assert game.say("notes").count("Observation") == 3
assert "FULL CREDIT: 100 of 100 points" in game.say("accuse exporter 1 2 3")
game.expect_end(0)

# But one more question voids that case, even a question that has no bearing on it.
game = solved_game_with_dead_culprit()
assert game.say("locks") == "\n"
game.expect_end(1, death_of("exporter"))

# A student resumes the suspended ones.
game = crowded_game()
for pid in game.pids.values():
    os.kill(pid, signal.SIGCONT)
assert "Observation" not in game.say("state")
game.expect_end(1, "detective: the evidence on state has changed, so the case is void\n")

# The known solution doesn't fit, so the case never opens.
game = Game("--case", "report", "--turns", 2)
game.helpers = []
assert game.read_page() == ""
game.expect_end(2, "detective: this case needs at least 3 turns\n")
