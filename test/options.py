#!/usr/bin/env python3
"""The options and their defaults do what README.md says."""
import re
import sys
from concurrent.futures import ThreadPoolExecutor

sys.dont_write_bytecode = True
from student import COMPLAINTS, SHOWS, Game, rows_of


def give_up(game):
    debrief = game.say("quit")
    game.expect_end(0)
    return debrief


def replay_options(debrief):
    [options] = re.findall(r"^To play this case again, use (.*)\n\Z", debrief, re.M)
    return options.split()


def two_turns_are_spare(case):
    game = Game("--case", case).begin()
    needed = len(COMPLAINTS[case])
    assert game.briefing.endswith(f"[{needed + 2} turns left] > "), game.briefing
    debrief = give_up(game)
    assert f"A solution in {needed} turns" in debrief, debrief
    return replay_options(debrief)[-1]


def look_around(*options):
    """Returns what a student can tell of a case: its complaint, turns, some signs and debrief."""
    game = Game(*options).begin()
    pages = {question: game.say(question) for question in ["locks", "files", "state", "children"]}
    assert not any("seed" in page for page in [game.briefing, *pages.values()])
    signs = {
        question: [name for name, row in rows_of(page).items() if SHOWS[question](row)]
        for question, page in pages.items()
    }
    complaint = game.briefing.split("These are real processes")[0]
    first_prompt = game.briefing.splitlines()[-1]
    return complaint, first_prompt, signs, give_up(game)


def the_closing_line_deals_the_same_case(*options):
    first = look_around(*options)
    again = look_around(*replay_options(first[-1]))
    assert again == first, (first, again)


def the_closing_line_repeats(options):
    debrief = give_up(Game(*options.split()).begin())
    assert debrief.endswith(f"\nTo play this case again, use {options}\n"), (options, debrief)


def a_seed_alone_deals_the_same_case(seed):
    first, again = [give_up(Game("--seed", seed).begin()) for _ in range(2)]
    assert again == first and replay_options(first)[-1] == str(seed), (first, again)


def two_turns_open_a_case(seed, complaints):
    game = Game("--seed", seed, "--turns", 2).begin()
    assert game.briefing.endswith("[2 turns left] > "), game.briefing
    debrief = give_up(game)
    assert "A solution in 2 turns" in debrief and replay_options(debrief)[1] in complaints, debrief


def the_readme_example_runs_as_shown():
    game = Game("--case", "payroll", "--seed", 4).begin()
    assert rows_of(game.say("locks")) == {
        "archiver": "ledger (shared)",
        "backup": "ledger (shared)",
        "courier": "-",
        "digest": "-",
        "exporter": "diary (exclusive)",
        "fetcher": "-",
    }
    assert game.who_shows("state") == {"archiver", "digest", "fetcher"}
    debrief = game.say("accuse archiver 1 2")
    assert "FULL CREDIT: 100 of 100 points. It was the archiver" in debrief, debrief
    game.expect_end(0)


def a_piped_solution_earns_full_credit():
    game = Game("--case", "report", "--seed", 3)
    output, errors = game.process.communicate(b"pipes\ncpu\nwrites\naccuse exporter 1 2 3\n")
    assert b"FULL CREDIT: 100 of 100 points" in output, (output, errors)
    assert (game.process.returncode, errors) == (0, b"")


def a_wrong_option_starts_nothing(options):
    game = Game(*options.split())
    output, errors = game.process.communicate()
    assert (game.process.returncode, output) == (2, b""), (options, output)
    assert options.split()[0] in errors.decode(), errors


with ThreadPoolExecutor(12) as students:
    seeds = students.map(two_turns_are_spare, COMPLAINTS)
    games = [
        students.submit(the_closing_line_deals_the_same_case),
        students.submit(the_closing_line_deals_the_same_case, "--seed", 0, "--turns", 2),
        students.submit(the_closing_line_repeats, "--case payroll --seed 4 --turns 2"),
        students.submit(the_closing_line_repeats, "--case payroll --seed 4 --turns 4"),
        students.submit(the_closing_line_repeats, "--case payroll --seed 4"),
        students.submit(a_seed_alone_deals_the_same_case, 0),
        students.submit(a_seed_alone_deals_the_same_case, 123_456_789_012),
        students.submit(two_turns_open_a_case, 0, ["payroll", "memory", "disk", "defunct"]),
        students.submit(two_turns_open_a_case, 4, ["payroll"]),
        students.submit(the_readme_example_runs_as_shown),
        students.submit(a_piped_solution_earns_full_credit),
    ]
    assert len(set(seeds)) > 1, "every game without a seed was given the same one"
    for game in games:
        game.result()

for options in ["--case murder", "--seed -1", "--turns many", "--hint", "--record /proc --student a"]:
    a_wrong_option_starts_nothing(options)
