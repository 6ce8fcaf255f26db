#!/usr/bin/env python3
"""Gives random pictures to the built program with and without --even. It judges the even drawings by
oracle.py's reader and solver, and by a search of every narrower way to draw them."""
import functools
import os
import random
import re
import subprocess
import sys

sys.dont_write_bytecode = True
from oracle import crowded_picture, is_only_answer, is_same_problem, must_meet, random_picture
from oracle import read, read_apart


def run(text, *args):
    command = [os.environ["PROGRAM"], *args]
    return subprocess.run(command, input=text, capture_output=True, encoding="utf-8")


PIECES = r"\[.*\]|<.*?>|\{.*?\}"


def stretches(text, drawing):
    """Returns (left, right, is_part, least width, drawn width, fill) for each part and brace, and the
    edges at which an arrow touches a bar. Edges go by their columns in `text`."""
    found, arrow_ends = [], set()
    openers = [drawn[0][0] for drawn in re.finditer(PIECES, text) for _ in drawn[0].split("|")]
    touching = [
        at == 0 and line[drawn.start() - 1] == "]"
        for line in drawing.split("\n")
        for drawn in re.finditer(PIECES, line)
        for at, _ in enumerate(drawn[0].split("|"))
    ]
    pieces = zip(read_apart(text)[0], read_apart(drawing)[0], openers, touching)
    for ((right, left), _, _), ((end, start), fill, label), opener, touches in pieces:
        spaced = len(f"| {label or ''} ")
        least = max(8, spaced + 2 * bool(fill)) if opener == "[" else spaced + 2 + touches
        found.append((left, right, opener == "[", least, end - start, fill))
        if touches:
            arrow_ends.add(left)
    return found, arrow_ends


def spreads(parts):
    """Takes (fill, width) pairs, and returns the most that each fill's widths differ."""
    widths = {}
    for fill, width in parts:
        widths.setdefault(fill, []).append(width)
    return {fill: max(found) - min(found) for fill, found in widths.items() if fill}


def joined_edges(found):
    """Returns the edges that parts lead to from the first, in the order that they're reached."""
    edges = [found[0][0]]
    for edge in edges:
        for left, right, is_part, *_ in found:
            if is_part and edge in (left, right):
                edges += [other for other in (left, right) if other not in edges]
    return edges


def can_be_narrower(text, found, arrow_ends, edges):
    """Could some part be narrower, with none wider, no fill less even, and nothing new lined up, even
    with an arrow?"""
    drawn_spreads = spreads((fill, drawn) for *_, drawn, fill in found)
    amounts = read(text)
    may_share = functools.cache(lambda a, b: must_meet(amounts, a, b) and must_meet(amounts, b, a))

    def search(columns):
        if any(columns[end] + 1 in columns.values() for end in arrow_ends if end in columns):
            return False
        narrower, widths = False, []
        for left, right, is_part, least, drawn, fill in found:
            if left in columns and right in columns:
                width = columns[right] - columns[left]
                if width < least or (is_part and width > drawn):
                    return False
                narrower = narrower or (is_part and width < drawn)
                widths.append((fill, width))
        if any(spread > drawn_spreads[fill] for fill, spread in spreads(widths).items()):
            return False
        if len(columns) == len(edges):
            return narrower

        edge = edges[len(columns)]
        choices = next(
            [columns[near] + sign * width for width in range(least, drawn + 1)]
            for left, right, is_part, least, drawn, _ in found
            for near, far, sign in ((left, right, 1), (right, left, -1))
            if is_part and far == edge and near in columns
        )
        return any(
            all(column != at or may_share(edge, other) for other, at in columns.items())
            and search({**columns, edge: column})
            for column in choices
        )

    return search({edges[0]: 0})


def labels_of(drawing):
    """Totals may be drawn in another order."""
    pieces, totals = read_apart(drawing)
    return [label for _, _, label in pieces], sorted(label for _, _, label in totals)


def tangled_picture(rng):
    """Has bars of one length that are mostly filled, some with their inner edges out of line."""
    sizes, length, lines = dict(zip("#=x", rng.sample(range(1, 7), 3))), rng.choice([6, 8, 12]), []
    for _ in range(rng.randint(2, 4)):
        line, at, usual, shift = "[", 0, rng.choice("#=x"), rng.choice([0, 0, 1, 2])
        while at < length:
            fill = usual if rng.random() < 0.75 else rng.choice("#=x ")
            size = sizes.get(fill) or rng.randint(1, 4)
            if at + size > length:
                fill, size = " ", length - at
            at += size
            label = str(size * 500) if rng.random() < 0.2 else ""
            line += label.center(at * 12 + shift * (at < length) - len(line), fill) + "|"
        lines.append(line[:-1] + "]")
    brace = "<" + str(length * 500).center(length * 12 - 1, "-") + ">"
    return "\n".join([lines[0] + " } ?", *lines[1:], brace])


def check(text, is_tangled):
    scaled, even = (run(text, "--variants", "6", *option) for option in ([], ["--even"]))
    assert (even.returncode, even.stderr) == (scaled.returncode, scaled.stderr)
    solved, *variants = even.stdout.split("\nVariant ")
    expected, *others = scaled.stdout.split("\nVariant ")
    assert solved == expected and len(variants) == len(others)
    if not variants:
        return "no answer"

    shapes = {}
    for variant, other in zip(variants, others):
        heading, drawing = variant.split("\n", 1)
        other_heading, other_drawing = other.split("\n", 1)
        assert heading == other_heading and labels_of(drawing) == labels_of(other_drawing)
        assert is_only_answer(drawing, re.fullmatch(r"\d \(\? = (\d+)\)", heading)[1])
        assert is_same_problem(text, drawing, keeps_numbers=False)

        # Where labels are equally long, only their digits differ.
        lengths = tuple(len(label or "") for _, _, label in read(drawing))
        shape = re.sub(r"\d", "0", drawing)
        assert shapes.setdefault(lengths, shape) == shape

        found, arrow_ends = stretches(text, drawing)
        assert all(drawn >= least for *_, least, drawn, _ in found)
        assert max(spreads((fill, drawn) for *_, drawn, fill in found).values(), default=0) <= 1
        edges = joined_edges(found)
        is_joined = all(left in edges for left, *_ in found)
        assert is_tangled or not (is_joined and can_be_narrower(text, found, arrow_ends, edges))
    return "tangled" if is_tangled else "joined" if is_joined else "apart"


counts = {"no answer": 0, "joined": 0, "apart": 0, "tangled": 0}
for seed in range(int(sys.argv[1]) if len(sys.argv) > 1 else 600):
    # The second solver is slow on a tangled picture, so there are fewer of those.
    for make in [random_picture, crowded_picture] + [tangled_picture] * (seed % 5 == 0):
        picture = make(random.Random(seed))
        try:
            counts[check(picture, is_tangled=make is tangled_picture)] += 1
        except Exception:
            print(f"seed {seed}:\n{picture}")
            raise
print(counts)
assert min(counts.values()) >= 20
