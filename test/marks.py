#!/usr/bin/env python3
"""Marking copes with what students could really leave in the folder, and with a large class."""
import os
import sys

sys.dont_write_bytecode = True
from student import run_marks

HEADING = "student,report,payroll,memory,battery,disk,defunct,total,attempts,voids\n"
SOLVED = "ask locks\nask state\naccuse archiver 1 2\nseed 4\n"


def write_record(path, student, rest, turns=4):
    with open(path, "w") as file:
        file.write(f"student {student}\nopened 2027-01-08T09:30:00Z\ncase payroll\n")
        file.write(f"turns {turns}\n{rest}")


def links_pipes_and_odd_names_cost_only_their_own_records():
    os.mkdir("odd")
    write_record("elsewhere", "bo", SOLVED)
    os.symlink("../elsewhere", "odd/link.case")
    os.symlink("nowhere", "odd/dangling.case")
    os.mkdir("odd/folder.case")
    os.mkfifo("odd/pipe.case")
    with open("odd/forged\nline\x1b[2J.case", "wb") as file:
        file.write(b"\xff\n")

    # The first of these names isn't UTF-8, and comes before the second by its bytes.
    write_record(b"odd/\x80.case", "ann", SOLVED)
    write_record(b"odd/\xc3\xa9.case", "ann", "")

    exit_code, table, errors = run_marks("odd")
    said = errors.splitlines()
    assert (exit_code, table) == (1, f"{HEADING}ann,,100,,,,,100,2,0\n"), (exit_code, table, said)
    assert len(said) == 5 and all(line.isprintable() for line in said), said
    for name, line in zip(["dangling", "folder", "forged", "link", "pipe"], said):
        assert f"odd/{name}" in line, said


def an_empty_folder_gives_just_the_heading():
    os.mkdir("empty")
    assert run_marks("empty") == (0, HEADING, "")


def a_file_too_large_for_memory_costs_only_its_own_record():
    """One that's all a hole costs a student nothing. The runtime reports it before the game."""
    os.mkdir("huge")
    write_record("huge/good.case", "ann", SOLVED)
    with open("huge/a.case", "wb") as file:
        file.truncate(256 << 20)
    exit_code, table, errors = run_marks("huge", STET_MEMORY="64M")
    said = errors.splitlines()
    assert (exit_code, table) == (1, f"{HEADING}ann,,100,,,,,100,1,0\n"), (exit_code, table, said)
    assert said[-1] == "detective: left out \"huge/a.case\": it's too large", said


def a_class_of_1000_and_a_very_long_game_are_marked():
    os.mkdir("large")
    students = [f"s{number:04}" for number in range(1000)]
    for student in students:
        write_record(f"large/{student}-1.case", student, "void\n")
        write_record(f"large/{student}-2.case", student, f"chosen seed\n{SOLVED}")
        write_record(f"large/{student}-3.case", student, "points 100\n")
    citations = " ".join(str(number + 1) for number in range(200_000))
    long_game = "ask cpu\n" * 199_998 + SOLVED.replace("1 2", citations)
    write_record("large/long.case", "zed", long_game, turns=2**56)

    exit_code, table, errors = run_marks("large")
    said = errors.splitlines()
    rows = "".join(f"{student},,100,,,,,100,2,1\n" for student in students)
    remarks = [f"detective: {student}'s payroll had a chosen seed" for student in students]
    remarks.append(f"detective: zed's payroll had {2**56} turns, not 4")
    assert exit_code == 1 and all(" left out " in line for line in said[:1000]), said[:1]
    assert said[1000:] == remarks, said[-1:]
    assert table == f"{HEADING}{rows}zed,,100,,,,,100,1,0\n"


links_pipes_and_odd_names_cost_only_their_own_records()
an_empty_folder_gives_just_the_heading()
a_file_too_large_for_memory_costs_only_its_own_record()
a_class_of_1000_and_a_very_long_game_are_marked()
