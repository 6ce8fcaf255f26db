#!/usr/bin/env python3
"""Gives random pictures to the built program with and without --even. It judges the even drawings by
oracle.py's reader and solver, and by a search of every narrower way to draw them."""
import functools
import os
import random
import re
import subprocess
import sys

sys.dont_write_bytecode = True
from oracle import crowded_picture, is_only_answer, is_same_problem, must_meet, random_picture
from oracle import read, read_apart


def run(text, *args):
    command = [os.environ["PROGRAM"], *args]
    return subprocess.run(command, input=text, capture_output=True, encoding="utf-8")


PIECES = r"\[.*\]|<.*?>|\{.*?\}"


def stretches(text, drawing):
    """Returns (left, right, is_part, least width, drawn width) for each part and brace, and the edges
    at which an arrow touches a bar. Edges go by their columns in `text`."""
    found, arrow_ends = [], set()
    openers = [drawn[0][0] for drawn in re.finditer(PIECES, text) for _ in drawn[0].split("|")]
    touching = [
        at == 0 and line[drawn.start() - 1] == "]"
        for line in drawing.split("\n")
        for drawn in re.finditer(PIECES, line)
        for at, _ in enumerate(drawn[0].split("|"))
    ]
    pieces = zip(read_apart(text)[0], read_apart(drawing)[0], openers, touching)
    for ((right, left), _, _), ((end, start), fill, label), opener, touches in pieces:
        spaced = len(f"| {label or ''} ")
        least = max(8, spaced + 2 * bool(fill)) if opener == "[" else spaced + 2 + touches
        found.append((left, right, opener == "[", least, end - start))
        if touches:
            arrow_ends.add(left)
    return found, arrow_ends


def fill_widths(drawing):
    widths = {}
    for (end, start), fill, _ in read_apart(drawing)[0]:
        if fill:
            widths.setdefault(fill, []).append(end - start)
    return widths


def joined_edges(found):
    """Returns the edges that parts lead to from the first, in the order that they're reached."""
    edges = [found[0][0]]
    for edge in edges:
        for left, right, is_part, _, _ in found:
            if is_part and edge in (left, right):
                edges += [other for other in (left, right) if other not in edges]
    return edges


def can_be_narrower(text, found, arrow_ends, edges):
    """Could some part be narrower, with none wider and nothing new lined up, even with an arrow?"""
    amounts = read(text)
    may_share = functools.cache(lambda a, b: must_meet(amounts, a, b) and must_meet(amounts, b, a))

    def search(columns):
        if any(columns[end] + 1 in columns.values() for end in arrow_ends if end in columns):
            return False
        narrower = False
        for left, right, is_part, least, drawn in found:
            if left in columns and right in columns:
                width = columns[right] - columns[left]
                if width < least or (is_part and width > drawn):
                    return False
                narrower = narrower or (is_part and width < drawn)
        if len(columns) == len(edges):
            return narrower

        edge = edges[len(columns)]
        choices = next(
            [columns[near] + sign * width for width in range(least, drawn + 1)]
            for left, right, is_part, least, drawn in found
            for near, far, sign in ((left, right, 1), (right, left, -1))
            if is_part and far == edge and near in columns
        )
        return any(
            all(column != at or may_share(edge, other) for other, at in columns.items())
            and search({**columns, edge: column})
            for column in choices
        )

    return search({edges[0]: 0})


def labels_of(drawing):
    """Totals may be drawn in another order."""
    pieces, totals = read_apart(drawing)
    return [label for _, _, label in pieces], sorted(label for _, _, label in totals)


def check(text):
    scaled, even = (run(text, "--variants", "6", *option) for option in ([], ["--even"]))
    assert (even.returncode, even.stderr) == (scaled.returncode, scaled.stderr)
    solved, *variants = even.stdout.split("\nVariant ")
    expected, *others = scaled.stdout.split("\nVariant ")
    assert solved == expected and len(variants) == len(others)
    if not variants:
        return "no answer"

    shapes = {}
    for variant, other in zip(variants, others):
        heading, drawing = variant.split("\n", 1)
        other_heading, other_drawing = other.split("\n", 1)
        assert heading == other_heading and labels_of(drawing) == labels_of(other_drawing)
        assert is_only_answer(drawing, re.fullmatch(r"\d \(\? = (\d+)\)", heading)[1])
        assert is_same_problem(text, drawing, keeps_numbers=False)

        # Where labels are equally long, only their digits differ.
        lengths = tuple(len(label or "") for _, _, label in read(drawing))
        shape = re.sub(r"\d", "0", drawing)
        assert shapes.setdefault(lengths, shape) == shape

        for widths in fill_widths(drawing).values():
            assert max(widths) - min(widths) <= 1

        found, arrow_ends = stretches(text, drawing)
        assert all(drawn >= least for _, _, _, least, drawn in found)
        edges = joined_edges(found)
        is_joined = all(left in edges for left, *_ in found)
        assert not (is_joined and can_be_narrower(text, found, arrow_ends, edges))
    return "joined" if is_joined else "apart"


counts = {"no answer": 0, "joined": 0, "apart": 0}
for seed in range(int(sys.argv[1]) if len(sys.argv) > 1 else 600):
    for picture in random_picture(random.Random(seed)), crowded_picture(random.Random(seed)):
        try:
            counts[check(picture)] += 1
        except Exception:
            print(f"seed {seed}:\n{picture}")
            raise
print(counts)
assert min(counts.values()) >= 20
