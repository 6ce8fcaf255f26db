#!/usr/bin/env python3
"""Gives the built program pictures that are drawn at random, with no thought for whether they make
sense, and has oracle.py's reader and solver judge its verdicts and drawings."""
import re
import sys

sys.dont_write_bytecode = True
from harness import check_pictures, run, seeds
from oracle import can_be, is_only_answer, is_same_problem
from pictures import crowded_picture, random_picture


def check(text, _make, _seed):
    report = run(text)
    if answered := re.match(r"One answer: \? = (\S+)", report.stdout):
        assert report.returncode == 0 and is_only_answer(text, answered[1])
        scaled, *variants = report.stdout.split("Closer to scale\n")[1].split("\nVariant ")
        assert is_only_answer(scaled, answered[1]) and len(variants) == 3
        assert is_same_problem(text, scaled, keeps_numbers=True)
        for variant in variants:
            heading, drawing = variant.split("\n", 1)
            assert is_only_answer(drawing, re.fullmatch(r"\d \(\? = ([1-9]\d*)\)", heading)[1])
            assert is_same_problem(text, drawing, keeps_numbers=False)
        return "one answer"
    assert report.returncode == 1, report.stderr
    if both := re.search(r"Both \? = (\S+) and \? = (\S+) fit", report.stdout):
        assert both[1] != both[2] and can_be(text, 0, both[1]) and can_be(text, 0, both[2])
        return "too little"
    assert not can_be(text)
    return "impossible"


trials = [(make, seed) for seed in seeds(1000) for make in (random_picture, crowded_picture)]
check_pictures(check, trials, ["one answer", "too little", "impossible"], least=100)
