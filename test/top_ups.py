#!/usr/bin/env python3
"""Runs the built program with --top-up on nearly full rotors. On up to 100 holes, its answers are
compared with a model that tabulates every split of the sorted samples, and every mix of figures
that fits. Smaller loads are compared with trying everything in src/top_up.tests."""
import itertools
import math
import random
import re

import command


def run(holes, masses, blocked, top_up):
    """Returns the layout's dummies and buffer, or else the refusal. Holes are counted from 0."""
    numbers = [hole + 1 for hole in blocked]
    done = command.run(holes, masses, numbers, top_up)
    if done.returncode == 1:
        return done.stderr

    tubes = command.balanced_tubes(done, holes, numbers)
    buffers = [tube.mass - masses[tube.number - 1] for tube in tubes if tube.kind == "S"]
    assert len(buffers) == len(masses) and all(0 <= b <= top_up for b in buffers), done.args
    return len(tubes) - len(masses), sum(buffers)


def named_top_up(refusal):
    found = re.search(r" It balances with --top-up (\d+)\.(\d{3})\.\n$", refusal)
    return found and int(found[1] + found[2])


def primes_of(holes):
    return [p for p in range(2, holes + 1) if holes % p == 0 and all(p % d for d in range(2, p))]


def mixes_that_fit(holes, blocked):
    """How many figures of each prime fit together. No figure joins two of these rings."""
    primes = primes_of(holes)
    rings = holes // math.prod(primes)
    mixes = {(0,) * len(primes)}
    for ring in range(rings):
        smallest, *larger = [
            [sum(1 << hole for hole in range(start, holes, holes // sides))
             for start in range(ring, holes // sides, rings)]
            for sides in primes
        ]
        loads = [(sum(1 << hole for hole in blocked), ())]
        for figures in larger:
            loads = [(taken, counts + (0,)) for taken, counts in loads]
            for figure in figures:
                loads += [(t | figure, c[:-1] + (c[-1] + 1,)) for t, c in loads if not t & figure]
        here = {(count,) + counts for taken, counts in loads
                for count in range(sum(not taken & figure for figure in smallest) + 1)}
        mixes = {tuple(map(sum, zip(mix, more))) for mix in mixes for more in here}
    return mixes


def best_layout(holes, masses, mixes, top_up):
    primes, masses = primes_of(holes), sorted(masses)
    tubes = {mix: sum(map(math.prod, zip(mix, primes))) for mix in mixes}
    room_for_dummies = max(tubes.values()) - len(masses)
    buffers = [{(0,) * len(primes): 0}] + [{} for _ in masses]
    for first, (level, sides) in itertools.product(range(len(masses)), enumerate(primes)):
        for end in range(first + 1, min(first + sides, len(masses)) + 1):
            added = [masses[end - 1] - mass for mass in masses[first:end]]
            for mix, buffer in buffers[first].items() if max(added) <= top_up else ():
                more = mix[:level] + (mix[level] + 1,) + mix[level + 1:]
                if more in mixes and tubes[more] - end <= room_for_dummies:
                    buffers[end][more] = min(buffers[end].get(more, math.inf), buffer + sum(added))
    return min(((tubes[mix] - len(masses), buffer)
                for mix, buffer in buffers[-1].items()), default=None)


rng = random.Random(1)


def clustered(count, sizes):
    """Masses that are cheapest in figures of these sizes, whether or not those fit."""
    masses = []
    while len(masses) < count:
        base = rng.randint(10_000, 90_000)
        masses += [base + rng.randint(0, 60) for _ in range(rng.choice(sizes))]
    return rng.sample(masses[:count], count)


def check_against_model(holes, masses, blocked, top_up):
    mixes = mixes_that_fit(holes, blocked)
    case = (holes, masses, blocked, top_up)
    best, answer = best_layout(holes, masses, mixes, top_up), run(*case)
    if isinstance(answer, tuple):
        # A layout as weighed may share holes, and so beat the model.
        assert answer == best or (answer[1] == 0 and (best is None or answer < best)), case
    elif least := named_top_up(answer):
        assert best is None and best_layout(holes, masses, mixes, least - 1) is None, case
        assert run(holes, masses, blocked, least) == best_layout(holes, masses, mixes, least), case
    else:
        assert best_layout(holes, masses, mixes, math.inf) is None, case


for holes in [24, 30, 32, 36, 40, 42, 45, 48, 48, 60, 70, 72, 84, 90, 96, 99, 100]:
    for _ in range(3):
        blocked = rng.sample(range(holes), rng.choice([0, 1, 2, holes // 6]))
        masses = clustered(holes - len(blocked) - rng.randint(0, 4), primes_of(holes))
        check_against_model(holes, masses, blocked, rng.choice([60, 2000, 80_000]))

# With one hole spare, the cheapest splits seldom fit.
for holes, top_up in itertools.product([60, 72, 96], [0, 500]):
    check_against_model(holes, [rng.randint(10_000, 12_000) for _ in range(holes - 1)], [], top_up)

heaviest = rng.sample(range(1, 1_000_000_001), 1000)
assert run(1000, heaviest, [], 1_000_000_000)[0] == 0
assert run(997, heaviest[:997], [], named_top_up(run(997, heaviest[:997], [], 0)))[0] == 0
assert run(840, heaviest[:840], [], named_top_up(run(840, heaviest[:840], [], 0)))[0] == 0
