#!/usr/bin/env python3
"""Fifteen students for each core play the busiest case at once, and all get their answers.

Set PROGRAM to the built game's full path, and run this in an empty folder.
"""
import os
import sys
from concurrent.futures import ThreadPoolExecutor

sys.dont_write_bytecode = True
sys.path.insert(0, os.path.join(os.path.dirname(__file__), "..", "test"))
from student import Game


def play(seed):
    game = Game("--case", "battery", "--seed", seed).begin()
    for question in ["cpu", "reads", "writes", "cpu", "cpu"]:
        assert "Observation" in game.say(question), game.process.stderr.read()
    game.say("quit")
    game.expect_end(0)


class_size = 15 * len(os.sched_getaffinity(0))
with ThreadPoolExecutor(class_size) as students:
    list(students.map(play, range(class_size)))
