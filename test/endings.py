#!/usr/bin/env python3
"""However a case ends, its helpers are gone."""
import os
import signal
import sys
import time

sys.dont_write_bytecode = True
from student import CLOSED_OUTPUT, Game, death_of, descendants, eventually, reset_signals, state_of

reset_signals()


def crowded_game():
    """This case has a suspended helper, zombies and a living grandchild."""
    game = Game("--case", "defunct", "--seed", 1).begin()
    states = [state_of(pid) for pid in game.helpers]
    assert "T" in states and "Z" in states and len(states) - states.count("Z") > 6, states
    [folder] = os.scandir(game.temp)
    assert folder.stat().st_mode & 0o777 == 0o700
    return game


def solved_game_with_dead_culprit():
    game = Game("--case", "report", "--seed", 3).begin()
    for question in ["pipes", "cpu", "writes"]:
        assert "Observation" in game.say(question)
    game.kill_helper("exporter")
    return game


def typing_an_ending_stops_the_helpers(line):
    game = crowded_game()
    assert "All the helpers have been stopped." in game.say(line)
    game.expect_end(0)


def the_end_of_the_input_is_giving_up():
    game = crowded_game()
    game.process.stdin.close()
    assert "you gave up" in game.read_page()
    game.expect_end(0)


def a_signal_stops_the_helpers_and_shows_nothing(sent):
    game = crowded_game()
    game.process.send_signal(sent)
    assert game.read_page() == ""
    game.expect_end(-sent)


def ctrl_c_during_a_question_stops_the_helpers():
    game = crowded_game()
    game.type("cpu")
    time.sleep(0.3)
    game.process.send_signal(signal.SIGINT)
    game.expect_end(-signal.SIGINT)


def ctrl_c_stops_helpers_that_are_still_starting():
    game = Game("--case", "report")
    assert eventually(lambda: descendants(game.process.pid))
    game.helpers = descendants(game.process.pid)
    game.process.send_signal(signal.SIGINT)
    game.expect_end(-signal.SIGINT)


def a_closed_output_stops_the_helpers():
    game = crowded_game()
    game.process.stdout.close()
    game.type("help")
    game.expect_end(1, CLOSED_OUTPUT)


def the_helpers_die_with_a_game_that_is_killed():
    """Such a game can't tidy up, so collecting them is up to init."""
    game = crowded_game()
    game.process.kill()
    game.process.wait()
    assert eventually(lambda: all(state_of(pid) in (None, "Z") for pid in game.helpers))


def killing_a_suspect_voids_the_case():
    game = crowded_game()
    game.kill_helper("digest")
    assert "Observation" not in game.say("state")
    game.expect_end(1, death_of("digest"))


def a_death_after_the_last_answer_does_not_void_the_case():
    game = solved_game_with_dead_culprit()
    assert game.say("notes").count("Observation") == 3
    assert "FULL CREDIT: 100 of 100 points" in game.say("accuse exporter 1 2 3")
    game.expect_end(0)


def even_a_question_with_no_bearing_finds_a_death():
    game = solved_game_with_dead_culprit()
    assert game.say("locks") == "\n"
    game.expect_end(1, death_of("exporter"))


def resuming_the_suspended_helpers_voids_the_case():
    game = crowded_game()
    for pid in game.pids.values():
        os.kill(pid, signal.SIGCONT)
    assert "Observation" not in game.say("state")
    game.expect_end(1, "detective: the evidence on state has changed, so the case is void\n")


def a_case_whose_solution_does_not_fit_never_opens():
    game = Game("--case", "report", "--turns", 2)
    game.helpers = []
    assert game.read_page() == ""
    game.expect_end(2, "detective: this case needs at least 3 turns\n")


for line in ["quit", "accuse backup guess"]:
    typing_an_ending_stops_the_helpers(line)
the_end_of_the_input_is_giving_up()
for sent in [signal.SIGINT, signal.SIGTERM, signal.SIGHUP, signal.SIGQUIT]:
    a_signal_stops_the_helpers_and_shows_nothing(sent)
ctrl_c_during_a_question_stops_the_helpers()
ctrl_c_stops_helpers_that_are_still_starting()
a_closed_output_stops_the_helpers()
the_helpers_die_with_a_game_that_is_killed()
killing_a_suspect_voids_the_case()
a_death_after_the_last_answer_does_not_void_the_case()
even_a_question_with_no_bearing_finds_a_death()
resuming_the_suspended_helpers_voids_the_case()
a_case_whose_solution_does_not_fit_never_opens()
