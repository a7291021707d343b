#!/usr/bin/env python3
"""Runs the built program on large desks of several shapes, and checks its report.

An optional argument sets the number of students.
"""
import collections
import os
import random
import re
import subprocess
import sys
import time

STUDENTS = int(sys.argv[1]) if len(sys.argv) > 1 else 50_000
NAMES = ["copies.csv", "courses.csv", "requests.csv", "reservations.csv"]


def write_csv(name, header, rows):
    with open(name, "w", encoding="utf-8") as file:
        file.write("\n".join([header] + [",".join(row) for row in rows]) + "\n")


def launch(shape, arguments):
    start = time.monotonic()
    result = subprocess.run([os.environ["PROGRAM"], *arguments], capture_output=True, text=True)
    print(f"{shape}: {time.monotonic() - start:.2f} s")
    return result


def write_records(copies, courses, requests, reservations):
    files = {
        "barcode,edition": copies.items(),
        "course,edition": [(name, edition) for name in courses for edition in courses[name]],
        "student,course": requests.items(),
        "student,barcode,status": [(student, *held) for student, held in reservations.items()],
    }
    for name, (header, rows) in zip(NAMES, files.items()):
        write_csv(name, header, rows)


def execute(shape, copies, courses, requests, reservations):
    """Returns what the program does with these records."""
    write_records(copies, courses, requests, reservations)
    result = launch(shape, NAMES)
    command = [os.environ["PROGRAM"], *NAMES]
    assert result.stdout == subprocess.run(command, capture_output=True, text=True).stdout, "a second run differs"
    return result


def rows_of(section):
    return [line.split() for line in section.splitlines()[1:]]


def run(shape, copies, courses, requests, reservations):
    """Checks the rules on what's printed, and returns the numbers of served and moved students."""
    return check(execute(shape, copies, courses, requests, reservations), copies, courses, requests, reservations)


def check(result, copies, courses, requests, reservations):
    assert (result.returncode, result.stderr) == (0, "")
    assigned, moves, waiting = map(rows_of, result.stdout.split("\n\n"))
    given = {row[0]: row[1] for row in assigned}
    assert len(set(given.values())) == len(assigned)
    assert all(copies[given[student]] in courses[requests[student]] for student in given)
    assert list(given) == [student for student in requests if student in given]
    assert waiting == [[student, requests[student]] for student in requests if student not in given]
    moved = {student: old for student, (old, _) in reservations.items() if given[student] != old}
    assert all(reservations[student][1] == "reserved" for student in moved)
    assert moves == [[student, moved[student], "->", given[student]] for student in requests if student in moved]

    labels = {"reserved": "kept", "collected": "collected"}
    changes = {student: "moved" if student in moved else labels[held[1]] for student, held in reservations.items()}
    assert all(row[2:] == [copies[row[1]], changes.get(row[0], "new")] for row in assigned)
    return len(given), len(moved)


def run_with_stranded(shape, copies, courses, requests, reservations):
    """Checks that the others are served as if the stranded weren't on file, and returns the stranded."""
    result = execute(shape, copies, courses, requests, reservations)
    report, _, section = result.stdout.partition("\nStranded: ")
    stranded = {student: held for student, *held in rows_of(section)}
    assert (result.returncode, result.stderr) == (1, f"allocate: {len(stranded)} students are stranded\n")
    assert list(stranded) == [student for student in requests if student in stranded]
    for student, (barcode, edition, status) in stranded.items():
        assert reservations[student] == (barcode, status)
        assert edition == copies[barcode] and edition not in courses[requests[student]]

    def without(records, keys):
        return {key: value for key, value in records.items() if key not in keys}

    held = {barcode for barcode, _, _ in stranded.values()}
    rest = (without(copies, held), courses, without(requests, stranded), without(reservations, stranded))
    others = execute(f"{shape}, without the stranded", *rest)
    check(others, *rest)
    assert report == others.stdout
    return list(stranded)


def one_long_chain():
    """The one newcomer can only be served by moving everybody else."""
    copies = {f"c{i}": f"e{i}" for i in range(STUDENTS)}
    courses = {f"k{i}": [f"e{i}", f"e{max(i - 1, 0)}"] for i in range(STUDENTS)}
    requests = {f"s{i}": f"k{i}" for i in range(STUDENTS)}
    reservations = {f"s{i}": (f"c{i - 1}", "reserved") for i in range(1, STUDENTS)}
    assert run("one long chain", copies, courses, requests, reservations) == (STUDENTS, STUDENTS - 1)


def one_popular_book():
    """A third of the students hold the old edition, which is all that the rest can use."""
    third = STUDENTS // 3
    copies = {f"{edition}{i}": edition for edition in ["old", "new"] for i in range(third)}
    courses = {"flexible": ["old", "new"], "strict": ["old"]}
    requests = {f"s{i}": "flexible" if i < third else "strict" for i in range(STUDENTS)}
    reservations = {f"s{i}": (f"old{i}", "reserved") for i in range(third)}
    assert run("one popular book", copies, courses, requests, reservations) == (2 * third, third)


def draw_campus(rng, share_with_copies):
    """Courses overlap at random, and there are about as many copies as students."""
    editions = [f"e{i}" for i in range(STUDENTS // 50)]
    copies = {f"c{i}": rng.choice(editions) for i in range(STUDENTS)}
    courses = {f"k{i}": rng.sample(editions, rng.randint(1, 5)) for i in range(STUDENTS // 25)}
    course_names = list(courses)
    requests = {f"s{i}": rng.choice(course_names) for i in range(STUDENTS)}
    shelves = {edition: [] for edition in editions}
    for barcode, edition in copies.items():
        shelves[edition].append(barcode)

    reservations = {}
    for student, course in requests.items():
        shelf = shelves[rng.choice(courses[course])]
        if shelf and rng.random() < share_with_copies:
            reservations[student] = (shelf.pop(), "collected" if rng.random() < 0.2 else "reserved")

    return copies, courses, requests, reservations


def tangled_campus():
    copies, courses, requests, reservations = draw_campus(random.Random(1), 0.6)
    served, moved = run("tangled campus", copies, courses, requests, reservations)
    assert len(reservations) < served < STUDENTS and moved > 0


def draw_changed_campus(rng, share_with_copies=1):
    """Most copies are promised, and then a quarter of the courses change their lists."""
    copies, courses, requests, reservations = draw_campus(rng, share_with_copies)
    editions = sorted(set(copies.values()))
    for course in rng.sample(list(courses), len(courses) // 4):
        courses[course] = rng.sample(editions, rng.randint(1, 5))

    return copies, courses, requests, reservations


def changed_campus():
    copies, courses, requests, reservations = draw_changed_campus(random.Random(2))
    misfits = sum(copies[barcode] not in courses[requests[student]] for student, (barcode, _) in reservations.items())
    stranded = run_with_stranded("changed campus", copies, courses, requests, reservations)
    assert STUDENTS // 50 < len(stranded) < misfits - STUDENTS // 50


def long_dead_end():
    """A tenth of the students hold dropped editions, and could only join a chain that frees nothing."""
    misfits = STUDENTS // 10
    chain = STUDENTS - misfits
    copies = {f"c{i}": f"e{i}" for i in range(STUDENTS)}
    courses = {f"k{i}": [f"e{i}", f"e{min(i + 1, chain - 1)}"] for i in range(chain)}
    requests = {f"s{i}": f"k{i}" if i < chain else f"k{(i - chain) // 10}" for i in range(STUDENTS)}
    reservations = {f"s{i}": (f"c{i}", "reserved") for i in range(STUDENTS)}
    assert run_with_stranded("long dead end", copies, courses, requests, reservations) == list(requests)[chain:]


def draw_events(rng, courses, requests, reservations):
    """Returns an event for each student, and applies them to the requests and the reservations."""
    events, course_names = [], list(courses)
    while len(events) < STUDENTS:
        student = f"s{rng.randrange(STUDENTS + STUDENTS // 10)}"
        barcode, status = reservations.get(student, ("", None))
        if student not in requests:
            requests[student] = rng.choice(course_names)
            events.append(("request", student, "", requests[student]))
        elif status and rng.random() < 0.5:
            event, new_status = ("collect", "collected") if status == "reserved" else ("exchange", "reserved")
            reservations[student] = (barcode, new_status)
            events.append((event, student, barcode, ""))
        else:
            del requests[student]
            reservations.pop(student, None)
            events.append(("return", "", barcode, "") if status == "collected" else ("cancel", student, "", ""))

    return events


def busy_day(shape, rng, copies, courses, requests, reservations):
    """The events give the same report as editing the files would, and the saved files repeat it."""
    write_records(copies, courses, requests, reservations)
    write_csv("events.csv", "event,student,barcode,course", draw_events(rng, courses, requests, reservations))
    today = launch(f"{shape}, with events and a save", [*NAMES, "--events", "events.csv", "--save", shape])
    by_hand = execute(f"{shape}, edited by hand", copies, courses, requests, reservations)
    assert today.returncode in (0, 1)
    assert (today.returncode, today.stdout, today.stderr) == (by_hand.returncode, by_hand.stdout, by_hand.stderr)
    check_next_day(shape, today)


def check_next_day(shape, today):
    tomorrow = launch(f"{shape}, the next day", [f"{shape}/{name}" for name in NAMES])
    assigned, _, *rest = today.stdout.split("\n\n")
    kept = re.sub(r" (new|moved)$", " kept", assigned, flags=re.MULTILINE)
    assert (tomorrow.returncode, tomorrow.stdout) == (today.returncode, "\n\n".join([kept, "Moves: 0", *rest]))


def flood(shape, rng, copies, courses, requests, reservations):
    """Each edition loses as many copies as it has free, whether they're reserved or not."""
    holders = {barcode: student for student, (barcode, _) in reservations.items()}
    spare = collections.Counter(edition for barcode, edition in copies.items() if barcode not in holders)
    events, stock = [], dict(copies)
    for barcode in rng.sample(list(copies), len(copies)):
        edition, holder = copies[barcode], holders.get(barcode)
        if holder and (reservations[holder][1] == "collected" or edition not in courses[requests[holder]]):
            continue
        if spare[edition]:
            spare[edition] -= 1
            del stock[barcode]
            events.append(("withdraw", "", barcode, ""))

    write_records(copies, courses, requests, reservations)
    write_csv("events.csv", "event,student,barcode,course", events)
    today = launch(f"{shape}, with {len(events)} withdrawals", [*NAMES, "--events", "events.csv", "--save", shape])
    assert today.returncode == int("Stranded" in today.stdout), today.stderr
    assigned, _, _, *stranded = map(rows_of, today.stdout.split("\n\n"))
    held = {row[0]: row[1] for rows in [assigned, *stranded] for row in rows}
    assert all(barcode in stock for barcode in held.values())
    assert all(student in held for student in reservations)
    with open(f"{shape}/copies.csv") as file:
        assert file.read().splitlines()[1:] == [",".join(row) for row in stock.items()]

    check_next_day(shape, today)


def warned_of_everything():
    """Each copy has a note of two lines, and each student and barcode has a look-alike."""
    pairs = range(STUDENTS // 2)
    names = [f"s{mark}{i}" for i in pairs for mark in ["", "\u200e"]]
    write_records({}, {"math": ["8e"]}, {name: "math" for name in names}, {})
    write_csv("copies.csv", "barcode,edition,note", [(name, "8e", '"wet\nand torn"') for name in names])
    result = launch("warned of everything", NAMES)
    assert result.returncode == 0 and result.stdout.startswith(f"Assignments: {len(names)}\n")

    expected = [f"copies.csv:{2 * i + 2}: a quote continues this row to line {2 * i + 3}" for i in range(len(names))]
    for kind in ["students", "barcodes"]:
        expected += [f'these look alike, but count as different {kind}: "s{i}", "s<U+200E>{i}"' for i in pairs]
    assert result.stderr.splitlines() == [f"allocate: warning: {warning}" for warning in expected]


one_long_chain()
one_popular_book()
tangled_campus()
changed_campus()
long_dead_end()
busy_day("busy campus", random.Random(3), *draw_campus(random.Random(1), 0.6))
busy_day("busy changed campus", random.Random(4), *draw_changed_campus(random.Random(2)))
flood("flooded campus", random.Random(5), *draw_campus(random.Random(1), 0.6))
flood("flooded changed campus", random.Random(6), *draw_changed_campus(random.Random(2), 0.6))
warned_of_everything()
