#!/usr/bin/env python3
"""Has the built program, $PROGRAM, export large and awkward problems, and checks the files that it
writes with Python's unlimited integers."""
import fcntl
import itertools
import json
import math
import os
import pathlib
import pty
import random
import select
import struct
import subprocess
import termios
import time

EDGE = 10**18


def export(name, promises, cases, low=-EDGE, high=EDGE):
    """Each case is a list of polygons and a list of points. Returns the export's folder."""
    def places(pairs):
        return [{"x": x, "y": y} for x, y in pairs]

    folder = pathlib.Path(name)
    folder.mkdir()
    (folder / "problem.json").write_text(json.dumps({
        "rules": {"limits": {"low": low, "high": high}, "promises": promises},
        "cases": [
            {"polygons": [{"corners": places(each)} for each in polygons], "points": places(points)}
            for polygons, points in cases
        ],
    }))

    started = time.monotonic()
    keyboard, terminal = pty.openpty()
    fcntl.ioctl(terminal, termios.TIOCSWINSZ, struct.pack("4H", 50, 160, 0, 0))
    program = subprocess.Popen([os.environ["PROGRAM"], name], stdin=terminal, stdout=terminal)
    try:
        for expected, keys in [(b"Pen", b"w"), (b"Wrote", b"q")]:
            output = b""
            while expected not in output:
                assert select.select([keyboard], [], [], 120)[0], output
                output += os.read(keyboard, 1 << 16)
            os.write(keyboard, keys)
        while program.poll() is None:
            if select.select([keyboard], [], [], 0.05)[0]:
                os.read(keyboard, 1 << 16)
        assert program.returncode == 0
    finally:
        program.kill()

    print(f"{name}: {time.monotonic() - started:.1f} s")
    return folder / "export-001"


def read_test(path):
    """Returns the polygons and the points, with a reflection's corners in their original order."""
    numbers = map(int, path.read_text().split())

    def places():
        return [(next(numbers), next(numbers)) for _ in range(next(numbers))]

    polygons, points = [places() for _ in range(next(numbers))], places()
    assert next(numbers, None) is None
    if "reflected" in path.name:
        polygons = [each[:1] + each[:0:-1] for each in polygons]
    return polygons, points


def cross(a, b, c):
    return (b[0] - a[0]) * (c[1] - a[1]) - (b[1] - a[1]) * (c[0] - a[0])


def turn(a, b, c):
    area = cross(a, b, c)
    return (area > 0) - (area < 0)


def arrangement(case, flip=1):
    """How each three vertices turn, and which is between the others if they line up."""
    places = sum(case[0], []) + case[1]
    return [
        (a == b, flip * turn(a, b, c), turn(a, b, c) == 0 and min(a, b) < c < max(a, b))
        for a, b, c in itertools.permutations(places, 3)
    ]


def is_strictly_convex(corners):
    """Counterclockwise, with every other corner strictly left of each edge."""
    count = len(corners)
    return all(
        turn(corners[i - 1], corners[i], corners[(i + j) % count]) == 1
        for i in range(count)
        for j in range(1, count - 1)
    )


def check_slivers():
    """Small crowded drawings are sheared into huge slivers, where floats would see only a line."""
    rng = random.Random(1)

    def scatter(count, shear):
        small = [(rng.randint(-2, 2), rng.randint(-2, 2)) for _ in range(count)]
        return [(shear * x + (shear - 1) * y, (shear + 1) * x + shear * y) for x, y in small]

    shears = [rng.randrange(2, EDGE // 4) for _ in range(300)]
    cases = [([scatter(rng.randint(3, 4), shear)], scatter(3, shear)) for shear in shears]
    folder = export("slivers", ["strictly_convex", "counterclockwise"], cases)
    kinds = set()
    for number, case in enumerate(cases, 1):
        valid = list(folder.glob(f"valid/{number:03}-*"))
        if not is_strictly_convex(case[0][0]):
            assert not valid and read_test(folder / f"invalid/{number:03}.in") == case
            continue

        assert read_test(folder / f"valid/{number:03}-original.in") == case
        for path in valid:
            kinds.add(path.name[4:])
            polygons, points = variant = read_test(path)
            assert all(abs(n) <= EDGE for place in polygons[0] + points for n in place)
            assert arrangement(variant, -1 if "reflected" in path.name else 1) == arrangement(case)
    assert len(kinds) == 9, kinds


def near_misses(corners, points):
    """The report's lines for a case with one polygon."""
    named = [(f"A{i}", at) for i, at in enumerate(corners, 1)]
    edges = list(zip(named, named[1:] + named[:1]))
    named += [(f"p{i}", at) for i, at in enumerate(points, 1)]
    return [
        f"  Near miss: {name} {'left' if cross(a, b, at) > 0 else 'right'} of {start}-{end}"
        for (start, a), (end, b) in edges
        for name, at in named
        if a != b and abs(cross(a, b, at)) == math.gcd(b[0] - a[0], b[1] - a[1])
    ]


def sheared(places, slope, low, high):
    """Finds the largest k by bisection. Returns it and the centered places, or None."""
    def axes(k):
        return (
            [x + k * (x - slope * y) for x, y in places],
            [y + slope * k * (x - slope * y) for x, y in places],
        )

    k, too_large = 0, 10 * EDGE
    while too_large - k > 1:
        middle = (k + too_large) // 2
        if all(max(axis) - min(axis) <= high - low for axis in axes(middle)):
            k = middle
        else:
            too_large = middle
    if k == 0 or too_large == 10 * EDGE:
        return None

    centered = [[n + (low + high - min(axis) - max(axis)) // 2 for n in axis] for axis in axes(k)]
    return k, list(zip(*centered))


def check_shears(name, low, high):
    """Drawings of every size, anywhere in the limits."""
    rng = random.Random(2)

    def scatter():
        size = min(rng.choice([1, 4, 9, 10**9, EDGE, 2 * EDGE]), high - low)
        x, y = (rng.choice([low, high - size, rng.randint(low, high - size)]) for _ in "xy")
        places = [(x + rng.randint(0, size), y + rng.randint(0, size)) for _ in range(6)]
        return [places[:4]], places[4:]

    cases = [scatter() for _ in range(100)]
    folder = export(name, [], cases, low, high)
    reports = (folder / "report.txt").read_text().split("Case ")[1:]
    assert len(reports) == len(cases)
    for number, (([corners], points), report) in enumerate(zip(cases, reports), 1):
        misses = near_misses(corners, points)
        assert [line for line in report.splitlines() if "Near miss" in line] == misses
        for word, slope in [("sheared-rising", 1), ("sheared-falling", -1)]:
            path = folder / f"valid/{number:03}-{word}.in"
            expected = sheared(corners + points, slope, low, high)
            if expected is None:
                assert not path.exists() and f"no {word} variant" in report
                continue

            k, places = expected
            assert read_test(path) == ([places[:4]], places[4:])
            assert f"{path.name}, sheared by {k}\n" in report
            assert near_misses(places[:4], places[4:]) == misses


def first_slant(polygons):
    """The name of the first edge that's neither horizontal nor vertical, or None."""
    for letter, corners in zip("AB", polygons):
        for i, (a, b) in enumerate(zip(corners, corners[1:] + corners[:1]), 1):
            if (b[0] - a[0]) * (b[1] - a[1]) != 0:
                return f"{letter}{i}-{letter}{i % len(corners) + 1}"
    return None


def check_rectilinear():
    """Floor plans of every size, some with a corner that's off by one, with and without the promise."""
    rng = random.Random(3)

    def floor_plan(size):
        stops = [(rng.randint(-size, size), rng.randint(-size, size)) for _ in range(3)]
        corners = [at for a, b in zip(stops, stops[1:] + stops[:1]) for at in (a, (b[0], a[1]))]
        if rng.random() < 0.25:
            i = rng.randrange(len(corners))
            (x, y), (dx, dy) = corners[i], rng.choice([(0, 1), (0, -1), (1, 0), (-1, 0)])
            corners[i] = (x + dx, y + dy)
        return corners

    sizes = [rng.choice([0, 1, 9, 10**9, EDGE - 1]) for _ in range(200)]
    cases = [([floor_plan(size), floor_plan(size)], [(0, 0), (1, 2)]) for size in sizes]
    promised, free = export("fences", ["rectilinear"], cases), export("free-fences", [], cases)
    reports = (promised / "report.txt").read_text().split("Case ")[1:]
    assert len(reports) == len(cases)
    outcomes = set()
    for number, (case, report) in enumerate(zip(cases, reports), 1):
        files = {path.name: path.read_text() for path in promised.glob(f"valid/{number:03}-*")}
        if edge := first_slant(case[0]):
            outcomes.add("invalid")
            assert not files and read_test(promised / f"invalid/{number:03}.in") == case
            assert f"  Breaks Rectilinear: {edge} is slanted\n" in report
            continue

        for path in free.glob(f"valid/{number:03}-*"):
            word = path.stem[4:]
            if first_slant(read_test(path)[0]):
                outcomes.add(f"no {word}")
                assert f"  no {word} variant: it would break Rectilinear\n" in report
            else:
                outcomes.add(word)
                assert files.pop(path.name) == path.read_text()
        assert not files
    refused = {outcome for outcome in outcomes if outcome.startswith("no ")}
    assert refused == {"no sheared-rising", "no sheared-falling"} and len(outcomes) == 12, outcomes


def check_many_near_misses():
    """A strip that's one unit high, so each corner barely misses half of the edges."""
    strip = [(x, 0) for x in range(250)] + [(x, 1) for x in reversed(range(250))]
    folder = export("strip", ["convex"], [([strip], [])])
    lines = (folder / "report.txt").read_text().splitlines()
    assert [line for line in lines if "Near miss" in line] == near_misses(strip, [])
    assert len(list(folder.glob("valid/01-sheared-*"))) == 2


def check_large():
    """A thousand corners with the slowest promise, and a star with as many that crosses itself."""
    parabola = [(i * 10**14, i * i * 10**11) for i in range(-500, 501)]
    star = [parabola[i * 500 % 1001] for i in range(1001)]
    cases = [([parabola], []), ([star], [])]
    folder = export("large", ["no_three_in_line", "strictly_convex"], cases)
    assert len(list(folder.glob("valid/01-*"))) == 9 and not list(folder.glob("valid/02-*"))
    assert (folder / "report.txt").read_text().count("  Cross: ") == 1001 * 499


check_slivers()
check_shears("whole-grid", -EDGE, EDGE)
check_shears("far-corner", EDGE - 101, EDGE)
check_shears("lopsided", -EDGE, 6)
check_rectilinear()
check_many_near_misses()
check_large()
