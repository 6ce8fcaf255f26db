#!/usr/bin/env python3
"""Gives the built program pictures that are drawn at random, with no thought for whether they make
sense, and compares what it prints with a second reader and solver that share nothing with it."""
import itertools
import os
import random
import re
import subprocess
import sys
from fractions import Fraction


def read(text):
    """Returns (size, fill, label) for each amount. A size maps columns to their coefficients."""
    pieces, totals = read_apart(text)
    return pieces + totals


def read_apart(text):
    amounts, totals = [], {}
    for number, line in enumerate(text.split("\n")):
        bar = re.search(r"\[.*\]", line)
        for drawn in re.finditer(r"\[.*\]|<.*?>|\{.*?\}", line):
            start = drawn.start()
            left = start - 1 if bar and start == bar.end() else start
            for inside in drawn.group()[1:-1].split("|"):
                start += len(inside) + 1
                fill, label = re.search(r"[#=x]", inside), re.search(r"[\d.?]+", inside)
                amounts.append(({start: 1, left: -1}, fill and fill[0], label and label[0]))
                left = start
            line = line[: drawn.start()] + " " * len(drawn.group()) + line[drawn.end() :]
        for mark in re.finditer(r"([}:]) ?([\d.?]*)", line):
            total = totals.pop((number - 1, mark.start()), [{}, None, None])
            totals[number, mark.start()] = total
            total[2] = mark[2] or total[2]
            if bar and mark[1] == "}":
                total[0] = combine(total[0], 1, {bar.end() - 1: 1, bar.start(): -1}, 1)
    return amounts, list(totals.values())


def combine(a, times_a, b, times_b):
    sums = {key: Fraction(a.get(key, 0) * times_a + b.get(key, 0) * times_b) for key in {*a, *b}}
    return {key: value for key, value in sums.items() if value}


def is_possible(zeros, positives):
    """Substitution, and then Fourier-Motzkin elimination. The key "one" holds the constant."""
    while zeros:
        zero, *zeros = zeros
        key = next((key for key in zero if key != "one"), None)
        if key is None:
            if zero:
                return False
            continue
        zeros, positives = (
            [combine(form, 1, zero, -Fraction(form.get(key, 0)) / zero[key]) for form in forms]
            for forms in (zeros, positives)
        )
    while keys := {key for form in positives for key in form} - {"one"}:
        key = min(keys, key=lambda key: sum(key in form for form in positives))
        ups = [form for form in positives if form.get(key, 0) > 0]
        downs = [form for form in positives if form.get(key, 0) < 0]
        positives = [form for form in positives if key not in form]
        positives += [combine(up, -down[key], down, up[key]) for up in ups for down in downs]
        positives = [dict(form) for form in {frozenset(form.items()) for form in positives}]
    return all(form.get("one", 0) > 0 for form in positives)


def can_be(text, sign=None, answer=None):
    """Can the ? be below (-1), at (0) or above (1) this answer? With neither, can it be anything?"""
    zeros, positives, fills = [], [], {}
    for size, fill, label in read(text):
        positives.append(size)
        if fill:
            zeros.append(combine(size, 1, fills.setdefault(fill, size), -1))
        if label == "?" and answer:
            excess = combine(size, 1, {"one": Fraction(answer)}, -1)
            (positives if sign else zeros).append(combine(excess, sign or 1, {}, 0))
        elif label and label != "?":
            zeros.append(combine(size, 1, {"one": Fraction(label)}, -1))
    return is_possible(zeros, positives)


def is_only_answer(text, answer):
    return [can_be(text, sign, answer) for sign in (-1, 0, 1)] == [False, True, False]


def must_meet(amounts, a, b):
    """Are two columns in one place whatever the numbers are, if equal labels stay equal?"""
    zeros, firsts = [], {}
    for size, fill, label in amounts:
        zeros += [combine(size, 1, firsts.setdefault(key, size), -1) for key in (fill, label) if key]
    return not is_possible(zeros, [{a: 1, b: -1}])


def arrows_are_clear(drawing):
    """Is the < of each arrow that touches a bar in a column that has no edge?"""
    edges = {column for size, _, _ in read_apart(drawing)[0] for column in size}
    tips = {found.end() - 1 for line in drawing.split("\n") for found in re.finditer("]<", line)}
    return not edges & tips


def keeps_order(labels):
    """Takes (old, new) pairs."""
    news = [new for _, new in sorted((Fraction(old), Fraction(new)) for old, new in labels)]
    return news == sorted(news)


def is_same_problem(text, drawing, keeps_numbers, held=()):
    (pieces, totals), (new_pieces, new_totals) = read_apart(text), read_apart(drawing)
    if len(pieces) != len(new_pieces) or not arrows_are_clear(drawing):
        return False
    moves = {pair for old, new in zip(pieces, new_pieces) for pair in zip(old[0], new[0])}
    for (a, moved_a), (b, moved_b) in itertools.combinations(moves, 2):
        if a == b or (moved_a == moved_b and not must_meet(pieces + totals, a, b)):
            return False

    def moved(size):
        result = {}
        for column, times in size.items():
            result = combine(result, 1, {dict(moves)[column]: times}, 1)
        return result

    kept = (None, "?", *held)

    def matches(olds, news):
        labels = {(old[2], new[2]) for old, new in zip(olds, news)}
        return (
            [(moved(size), fill) for size, fill, _ in olds] == [tuple(new[:2]) for new in news]
            and len(labels) == len({old for old, _ in labels}) == len({new for _, new in labels})
            and all((old == new) == (keeps_numbers or old in kept) for old, new in labels)
            and all(new not in (None, "?") for old, new in labels if old != new)
            and keeps_order([pair for pair in labels if pair[0] not in (None, "?")])
        )

    orders = itertools.permutations(new_totals)
    return any(matches(pieces + totals, new_pieces + list(order)) for order in orders)


def random_picture(rng):
    """Each label is typed as @ at first."""
    lines, edges = [], set()
    for _ in range(rng.randint(1, 3)):
        slots = sorted({rng.choice([0, 0, 0, 2]), *rng.sample(range(1, 8), rng.randint(2, 3))})
        parts = []
        for left, right in zip(slots, slots[1:]):
            label = rng.choice(["@", "", "", ""])
            parts.append(label.center((right - left) * 6 - 1, rng.choice("##=x  ")))
        lines.append(" " * (slots[0] * 6) + "[" + "|".join(parts) + "]")
        edges.update(slots)
    counted = rng.randint(0, len(lines))
    for at in range(counted):
        lines[at] = lines[at].ljust(45) + ("} @" if at == 0 else "}")
    for _ in range(rng.randint(0 if counted else 1, 2)):
        left, right = sorted(rng.sample(sorted(edges), 2))
        lines.append(" " * (left * 6) + "<" + "@".center((right - left) * 6 - 1, "-") + ">")
    text = "\n".join(lines)
    labels = ["?"] + [str(rng.randint(1, 9)) for _ in range(text.count("@") - 1)]
    rng.shuffle(labels)
    return re.sub("@", lambda _: labels.pop(), text)


def crowded_picture(rng):
    """Has true labels, braces that touch a bar or share a line, and totals that pass bars by."""
    places = sorted(rng.sample(range(rng.choice([10, 30, 300])), 8))
    bars = [sorted(rng.sample(range(8), rng.randint(2, 4))) for _ in range(rng.randint(1, 3))]
    edges = sorted({slot for bar in bars for slot in bar})

    def inside(left, right, is_brace):
        size = places[right] - places[left]
        label = str(size) if is_brace or rng.random() < 0.6 else ""
        fill = "-" if is_brace else rng.choice([" ", {1: "#", 2: "=", 3: "x"}.get(size, " ")])
        return label.center((right - left) * 7 - 1, fill)

    def pieces(slots, is_brace):
        return "|".join(inside(left, right, is_brace) for left, right in zip(slots, slots[1:]))

    def with_brace(line, first_slot):
        free = [slot for slot in edges if slot >= first_slot]
        if len(free) < 2 or rng.random() < 0.5:
            return line
        slots = sorted(rng.sample(free, rng.randint(2, min(len(free), 3))))
        touches = len(line) > slots[0] * 7
        return line.ljust(slots[0] * 7) + "<" + pieces(slots, True)[touches:] + ">"

    rows = []
    for bar in bars:
        line = " " * (bar[0] * 7) + "[" + pieces(bar, False) + "]"
        rows.append((with_brace(line, bar[-1]), places[bar[-1]] - places[bar[0]]))
        if rng.random() < 0.4:
            rows.append((with_brace("", 0), 0))
    lines = [line.ljust(52) for line, _ in rows]
    for _ in range(rng.randint(1, 3)):
        marks = ["}"] + [rng.choice("}:") for _ in rows[1 : rng.randint(1, len(rows))]]
        marks[0] += f" {sum(size for (_, size), mark in zip(rows, marks) if mark == '}')}"
        lines = [a + b.ljust(8) for a, b in itertools.zip_longest(lines, marks, fillvalue="")]
    text = "\n".join(lines)
    asked = rng.choice(list(re.finditer(r"\d+", text)))
    return text[: asked.start()] + "?".ljust(len(asked[0])) + text[asked.end() :]


def check(text):
    run = subprocess.run([os.environ["PROGRAM"]], input=text, capture_output=True, encoding="utf-8")
    if answered := re.match(r"One answer: \? = (\S+)", run.stdout):
        assert run.returncode == 0 and is_only_answer(text, answered[1])
        scaled, *variants = run.stdout.split("Closer to scale\n")[1].split("\nVariant ")
        assert is_only_answer(scaled, answered[1]) and len(variants) == 3
        assert is_same_problem(text, scaled, keeps_numbers=True)
        for variant in variants:
            heading, drawing = variant.split("\n", 1)
            assert is_only_answer(drawing, re.fullmatch(r"\d \(\? = ([1-9]\d*)\)", heading)[1])
            assert is_same_problem(text, drawing, keeps_numbers=False)
        return "one answer"
    assert run.returncode == 1, run.stderr
    if both := re.search(r"Both \? = (\S+) and \? = (\S+) fit", run.stdout):
        assert both[1] != both[2] and can_be(text, 0, both[1]) and can_be(text, 0, both[2])
        return "too little"
    assert not can_be(text)
    return "impossible"


if __name__ == "__main__":
    counts = {"one answer": 0, "too little": 0, "impossible": 0}
    for seed in range(int(sys.argv[1]) if len(sys.argv) > 1 else 1000):
        for picture in random_picture(random.Random(seed)), crowded_picture(random.Random(seed)):
            try:
                counts[check(picture)] += 1
            except Exception:
                print(picture)
                raise
    print(counts)
    assert min(counts.values()) >= 100
