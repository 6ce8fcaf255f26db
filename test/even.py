#!/usr/bin/env python3
"""Gives random pictures to the built program with and without --even. It judges the even drawings by
oracle.py's reader and solver, and by a search of every narrower way to draw them."""
import functools
import re
import sys
from dataclasses import dataclass

sys.dont_write_bytecode = True
from harness import check_pictures, run, seeds
from oracle import is_only_answer, is_same_problem, must_meet, read, read_apart
from pictures import crowded_picture, random_picture, tangled_picture

PIECES = r"\[.*\]|<.*?>|\{.*?\}"


@dataclass
class Stretch:
    """A part or a brace. Its edges go by their columns in the picture that was typed."""

    left: int
    right: int
    is_part: bool
    fill: str
    least_width: int
    drawn_width: int


def stretches(text, drawing):
    """Returns each part and brace, and the edges at which an arrow touches a bar."""
    found, arrow_ends = [], set()
    openers = [drawn[0][0] for drawn in re.finditer(PIECES, text) for _ in drawn[0].split("|")]
    touching = [
        at == 0 and line[drawn.start() - 1] == "]"
        for line in drawing.split("\n")
        for drawn in re.finditer(PIECES, line)
        for at, _ in enumerate(drawn[0].split("|"))
    ]
    pieces = zip(read_apart(text)[0], read_apart(drawing)[0], openers, touching)
    for ((right, left), _, _), ((end, start), fill, label), opener, touches in pieces:
        is_part, spaced = opener == "[", len(f"| {label or ''} ")
        least = max(8, spaced + 2 * bool(fill)) if is_part else spaced + 2 + touches
        found.append(Stretch(left, right, is_part, fill, least, drawn_width=end - start))
        if touches:
            arrow_ends.add(left)
    return found, arrow_ends


def spreads(parts):
    """Takes (fill, width) pairs, and returns the most that each fill's widths differ."""
    widths = {}
    for fill, width in parts:
        widths.setdefault(fill, []).append(width)
    return {fill: max(found) - min(found) for fill, found in widths.items() if fill}


def drawn_spreads(found):
    return spreads((stretch.fill, stretch.drawn_width) for stretch in found)


def joined_edges(found):
    """Returns the edges that parts lead to from the first, in the order that they're reached."""
    edges = [found[0].left]
    for edge in edges:
        for stretch in found:
            ends = stretch.left, stretch.right
            if stretch.is_part and edge in ends:
                edges += [other for other in ends if other not in edges]
    return edges


def can_be_narrower(text, found, arrow_ends, edges):
    """Could some part be narrower, with none wider, no fill less even, and nothing new lined up, even
    with an arrow?"""
    most_spreads = drawn_spreads(found)
    amounts = read(text)
    may_share = functools.cache(lambda a, b: must_meet(amounts, a, b) and must_meet(amounts, b, a))

    def search(columns):
        if any(columns[end] + 1 in columns.values() for end in arrow_ends if end in columns):
            return False
        narrower, widths = False, []
        for stretch in found:
            if stretch.left in columns and stretch.right in columns:
                width = columns[stretch.right] - columns[stretch.left]
                if width < stretch.least_width or (stretch.is_part and width > stretch.drawn_width):
                    return False
                narrower = narrower or (stretch.is_part and width < stretch.drawn_width)
                widths.append((stretch.fill, width))
        if any(spread > most_spreads[fill] for fill, spread in spreads(widths).items()):
            return False
        if len(columns) == len(edges):
            return narrower

        edge = edges[len(columns)]
        choices = next(
            [columns[near] + sign * width for width in range(it.least_width, it.drawn_width + 1)]
            for it in found
            for near, far, sign in ((it.left, it.right, 1), (it.right, it.left, -1))
            if it.is_part and far == edge and near in columns
        )
        return any(
            all(column != at or may_share(edge, other) for other, at in columns.items())
            and search({**columns, edge: column})
            for column in choices
        )

    return search({edges[0]: 0})


def labels_of(drawing):
    """Totals may be drawn in another order."""
    pieces, totals = read_apart(drawing)
    return [label for _, _, label in pieces], sorted(label for _, _, label in totals)


def check(text, make, _seed):
    is_tangled = make is tangled_picture
    scaled, even = (run(text, "--variants", "6", *option) for option in ([], ["--even"]))
    assert (even.returncode, even.stderr) == (scaled.returncode, scaled.stderr)
    solved, *variants = even.stdout.split("\nVariant ")
    expected, *others = scaled.stdout.split("\nVariant ")
    assert solved == expected and len(variants) == len(others)
    if not variants:
        return "no answer"

    shapes = {}
    for variant, other in zip(variants, others):
        heading, drawing = variant.split("\n", 1)
        other_heading, other_drawing = other.split("\n", 1)
        assert heading == other_heading and labels_of(drawing) == labels_of(other_drawing)
        assert is_only_answer(drawing, re.fullmatch(r"\d \(\? = (\d+)\)", heading)[1])
        assert is_same_problem(text, drawing, keeps_numbers=False)

        # Where labels are equally long, only their digits differ.
        lengths = tuple(len(label or "") for _, _, label in read(drawing))
        shape = re.sub(r"\d", "0", drawing)
        assert shapes.setdefault(lengths, shape) == shape

        found, arrow_ends = stretches(text, drawing)
        assert all(stretch.drawn_width >= stretch.least_width for stretch in found)
        assert max(drawn_spreads(found).values(), default=0) <= 1
        edges = joined_edges(found)
        is_joined = all(stretch.left in edges for stretch in found)
        assert is_tangled or not (is_joined and can_be_narrower(text, found, arrow_ends, edges))
    return "tangled" if is_tangled else "joined" if is_joined else "apart"


trials = [(make, seed) for seed in seeds(600) for make in (random_picture, crowded_picture)]
trials += [(tangled_picture, seed) for seed in seeds(600)[::5]]  # The second solver is slow on these.
check_pictures(check, trials, ["no answer", "joined", "apart", "tangled"], least=20)
