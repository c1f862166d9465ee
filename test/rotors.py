#!/usr/bin/env python3
"""Runs the built program on real and on the largest rotors, and checks what it prints against the
arguments, by trigonometry."""
import collections
import random
import re

import command


def check(holes, masses, blocked=(), max_dummies=None, first=None):
    """The masses are in milligrams, and the holes are counted from 1."""
    done = command.run(holes, masses, blocked, first=first)
    tubes = command.balanced_tubes(done, holes, blocked)

    samples = sorted((tube.number, tube.mass) for tube in tubes if tube.kind == "S")
    assert samples == list(enumerate(masses, 1)), done.args
    assert first is None or command.Tube(first, "S", 1, masses[0]) in tubes, done.args
    dummies = [tube.mass for tube in tubes if tube.kind == "D"]
    assert all(min(masses) <= mass <= max(masses) for mass in dummies), done.args
    assert max_dummies is None or len(dummies) <= max_dummies, (done.args, len(dummies))

    drawn = re.findall(r"(\d+):([SD]\d+|##)", done.stdout)
    listed = [(tube.hole, f"{tube.kind}{tube.number}") for tube in tubes]
    listed += [(hole, "##") for hole in blocked]
    assert sorted((int(hole), label) for hole, label in drawn) == sorted(listed), done.args

    assert figure_totals(holes, done.stdout) == {tube.hole: tube.mass for tube in tubes}, done.args


def figure_totals(holes, output):
    """Checks each listed figure's name and spacing, and adds up their masses by hole."""
    names = {2: "pair", 3: "triangle", 5: "pentagon", 7: "heptagon"}
    totals = collections.Counter()
    pattern = r"(\S+) of (-?\d+)\.(\d{3}) g in holes ((?:\d+,\s+)+\d+)"
    for name, grams, milligrams, numbers in re.findall(pattern, output):
        corners = [int(number) for number in numbers.split(",")]
        sides = len(corners)
        assert name == names.get(sides, f"{sides}-gon"), (name, corners)
        assert holes % sides == 0, corners
        assert corners == list(range(corners[0], holes + 1, holes // sides)), corners
        totals.update(dict.fromkeys(corners, int(grams + milligrams)))
    return {hole: mass for hole, mass in totals.items() if mass != 0}


rng = random.Random(1)


def unrelated(count):
    return [rng.randint(10_000, 12_000) for _ in range(count)]


for holes in [12, 24, 30, 48, 96]:
    check(holes, [5000] * (holes - 1), max_dummies=1)
    check(holes, unrelated(holes * 2 // 3), max_dummies=holes // 3)
    check(holes, unrelated(holes // 4) * 2 + unrelated(4), max_dummies=2)
    check(holes, [rng.choice([5000, 7300]) for _ in range(holes // 2)], blocked=[2, 7])

check(1000, [1_000_000_000] * 1000, max_dummies=0)
check(1000, unrelated(500))
check(997, [1], max_dummies=996)
check(840, [5000] * 839, max_dummies=1)
check(840, unrelated(560))
check(840, [5000] * 561, blocked=rng.sample(range(1, 841), 105), max_dummies=0)

check(1000, [1_000_000_000] * 1000, max_dummies=0, first=1000)
check(1000, unrelated(500), first=778)
check(997, [1], max_dummies=996, first=500)
check(840, unrelated(560), first=839)
