"""What the scripts here share: running the built program, and reading its table back. Masses are in
milligrams, and holes are counted from 1."""
import cmath
import collections
import os
import re
import subprocess

# `kind` is S for a sample and D for a dummy.
Tube = collections.namedtuple("Tube", "hole kind number mass")


def run(holes, masses, blocked=(), top_up=None, first=None):
    command = [os.environ["PROGRAM"], str(holes)] + [grams(mass) for mass in masses]
    if blocked:
        command += ["--blocked", ",".join(map(str, blocked))]
    if top_up:
        command += [f"--top-up={grams(top_up)}"]
    if first:
        command += ["--first", str(first)]
    return subprocess.run(command, capture_output=True, text=True, timeout=120)


def grams(mass):
    return f"{mass / 1000:.3f}"


def balanced_tubes(done, holes, blocked):
    """Returns the tubes that a run listed, once it has checked that each has a usable hole of its
    own, and by trigonometry that their pulls cancel."""
    assert done.returncode == 0, (done.args, done.stderr)
    rows = re.findall(r"^ *(\d+)  ([SD])(\d+) +(\d+)\.(\d{3}) g", done.stdout, re.MULTILINE)
    tubes = [Tube(int(hole), kind, int(number), int(whole + thousandths))
             for hole, kind, number, whole, thousandths in rows]

    used = [tube.hole for tube in tubes]
    assert len(set(used)) == len(used), done.args
    assert all(1 <= hole <= holes and hole not in blocked for hole in used), done.args

    pull = sum(tube.mass * cmath.exp(2j * cmath.pi * tube.hole / holes) for tube in tubes)
    assert abs(pull) < 1e-13 * sum(tube.mass for tube in tubes), (done.args, pull)
    return tubes
