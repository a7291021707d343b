#!/usr/bin/env python3
"""Runs the built program on large desks of several shapes, and checks its report.

An optional argument sets the number of students.
"""
import os
import random
import subprocess
import sys
import time

STUDENTS = int(sys.argv[1]) if len(sys.argv) > 1 else 50_000


def run(shape, copies, courses, requests, reservations):
    """Checks the rules on what's printed, and returns the numbers of served and moved students."""
    files = {
        "barcode,edition": copies.items(),
        "course,edition": [(name, edition) for name in courses for edition in courses[name]],
        "student,course": requests.items(),
        "student,barcode,status": [(student, *held) for student, held in reservations.items()],
    }
    names = ["copies.csv", "courses.csv", "requests.csv", "reservations.csv"]
    for name, (header, rows) in zip(names, files.items()):
        with open(name, "w") as file:
            file.write("\n".join([header] + [",".join(row) for row in rows]) + "\n")

    command = [os.environ["PROGRAM"], *names]
    start = time.monotonic()
    report = subprocess.check_output(command, text=True)
    print(f"{shape}: {time.monotonic() - start:.2f} s")
    assert report == subprocess.check_output(command, text=True), "a second run differs"

    assigned, moves, waiting = [
        [line.split() for line in section.splitlines()[1:]] for section in report.split("\n\n")
    ]
    given = {row[0]: row[1] for row in assigned}
    assert len(set(given.values())) == len(assigned)
    assert all(copies[given[student]] in courses[requests[student]] for student in given)
    assert list(given) == [student for student in requests if student in given]
    assert waiting == [[student, requests[student]] for student in requests if student not in given]
    moved = {student: old for student, (old, _) in reservations.items() if given[student] != old}
    assert all(reservations[student][1] == "reserved" for student in moved)
    assert moves == [[student, moved[student], "->", given[student]] for student in requests if student in moved]

    labels = {"reserved": "kept", "collected": "collected"}
    changes = {student: "moved" if student in moved else labels[held[1]] for student, held in reservations.items()}
    assert all(row[2:] == [copies[row[1]], changes.get(row[0], "new")] for row in assigned)
    return len(given), len(moved)


def one_long_chain():
    """The one newcomer can only be served by moving everybody else."""
    copies = {f"c{i}": f"e{i}" for i in range(STUDENTS)}
    courses = {f"k{i}": [f"e{i}", f"e{max(i - 1, 0)}"] for i in range(STUDENTS)}
    requests = {f"s{i}": f"k{i}" for i in range(STUDENTS)}
    reservations = {f"s{i}": (f"c{i - 1}", "reserved") for i in range(1, STUDENTS)}
    assert run("one long chain", copies, courses, requests, reservations) == (STUDENTS, STUDENTS - 1)


def one_popular_book():
    """A third of the students hold the old edition, which is all that the rest can use."""
    third = STUDENTS // 3
    copies = {f"{edition}{i}": edition for edition in ["old", "new"] for i in range(third)}
    courses = {"flexible": ["old", "new"], "strict": ["old"]}
    requests = {f"s{i}": "flexible" if i < third else "strict" for i in range(STUDENTS)}
    reservations = {f"s{i}": (f"old{i}", "reserved") for i in range(third)}
    assert run("one popular book", copies, courses, requests, reservations) == (2 * third, third)


def tangled_campus():
    """Courses overlap at random, and there are about as many copies as students."""
    rng = random.Random(1)
    editions = [f"e{i}" for i in range(STUDENTS // 50)]
    copies = {f"c{i}": rng.choice(editions) for i in range(STUDENTS)}
    courses = {f"k{i}": rng.sample(editions, rng.randint(1, 5)) for i in range(STUDENTS // 25)}
    course_names = list(courses)
    requests = {f"s{i}": rng.choice(course_names) for i in range(STUDENTS)}
    shelves = {edition: [] for edition in editions}
    for barcode, edition in copies.items():
        shelves[edition].append(barcode)

    reservations = {}
    for student, course in requests.items():
        shelf = shelves[rng.choice(courses[course])]
        if shelf and rng.random() < 0.6:
            reservations[student] = (shelf.pop(), "collected" if rng.random() < 0.2 else "reserved")

    served, moved = run("tangled campus", copies, courses, requests, reservations)
    assert len(reservations) < served < STUDENTS and moved > 0


one_long_chain()
one_popular_book()
tangled_campus()
