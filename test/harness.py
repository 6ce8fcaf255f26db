"""Runs the built program, and tries a script's check on many pictures."""
import os
import random
import subprocess
import sys


def run(text, *args):
    command = [os.environ["PROGRAM"], *args]
    return subprocess.run(command, input=text, capture_output=True, encoding="utf-8")


def seeds(count):
    """A number on the script's command line takes the place of `count`."""
    return range(int(sys.argv[1]) if len(sys.argv) > 1 else count)


def check_pictures(check, trials, outcomes, least):
    """A trial is a maker of pictures and a seed. `check` is given the picture and then those two, and
    returns one of the outcomes. Each has to come up `least` times, or too little was tried."""
    counts = dict.fromkeys(outcomes, 0)
    for make, seed in trials:
        picture = make(random.Random(seed))
        try:
            counts[check(picture, make, seed)] += 1
        except Exception:
            print(f"{make.__name__}, seed {seed}:\n{picture}")
            raise
    print(counts)
    assert min(counts.values()) >= least
